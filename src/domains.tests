fn saved_as(text: Str) -> Text? { Domain.read(text)?.name }

test "a domain is lowercased, and loses any leading www" {
  expect saved_as(each("acme.com", "ACME.Com", "WWW.Acme.com", "www.wWw.acme.com")) == "acme.com"
  kept = each("wwwacme.com", "www2.acme.com", "eu.www.acme.com", "acme.www", "-.0", "xn--4ca.de")
  expect saved_as(kept) == kept
}

test "it has to be two or more labels of ASCII letters, digits and hyphens" {
  expect saved_as(each("", ".", "acme", "www.com", "www.", "acme.", ".acme.com", "acme..com"))
    is none
  expect saved_as(each("kim@acme.com", "http://acme.com", "acme.com/", " acme.com")) is none
  expect saved_as(each("a_b.com", "acme.com\n", "müller.de", "\u{212a}aito.jp")) is none
}

test "it has at most 253 characters, not counting a leading www" {
  (prefix, longest) = (each("", "www."), "a".repeat(249) + ".com")
  expect saved_as(prefix + longest) == longest and saved_as("{prefix}a{longest}") is none
}

type Piece = www | dot | letter | capital | hyphen

test "a saved domain reads back as itself" (pieces: List<Piece>) {
  typed = pieces.map(it => Text(["wWw.", ".", "w", "A", "-"][Int(it)])).join("")
  if saved_as(typed) is some(name) { expect saved_as(name) == name }
}
