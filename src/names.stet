import unicode

// The name of a person, a company, a territory or a deal.
pub type Name = Text
  where it.size <= 200 and not unicode.trim(it).is_empty(), "must have 1 to 200 bytes"

// Returns the form in which company names are compared: lower-case words with single spaces, and no
// punctuation. A name that's all punctuation keeps it.
pub fn key(name: Str) -> Text {
  lowered = unicode.name_key(unicode.nfkc(name))
  var spaced = ""
  for char in lowered.chars {
    if char is '.' | '\'' | '’' or unicode.is_default_ignorable(char) { continue }
    spaced.push_char(
      if char.is_space() or unicode.is_punctuation_or_symbol(char) { ' ' } else { char }
    )
  }

  if spaced.is_blank() { lowered } else { spaced.words().list().join(" ") }
}

// Returns the word that a company's branches are likely to share, such as "acme".
pub fn brand(name: Str) -> Text { key(name).trim_prefix("the ").cut(' ').0 }

expect key(each("Acme, Inc.", "  ACME   inc", "acme-inc", "Ａcme I.N.C.")) == "acme inc"
expect key("Müller") != key("Muller") and key("+++") != key("&")
expect brand(each("Acme", "Acme Lyon", "The ACME Group")) == "acme"
