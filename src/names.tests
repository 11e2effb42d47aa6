import random

// Returns every character in a Unicode category, such as P for punctuation.
fn all_of(category: Str) -> List<Char> {
  all_in(unicode.category_ranges(category) else panic("that's a category"))
}

fn all_in(ranges: [Int]) -> List<Char> {
  var found = List<Char>()
  for range in ranges.chunks(2) {
    for code in range[0]..=range[1] { found.push(Char.of(u32(code)) else panic("that's a Char")) }
  }

  found
}

test "no punctuation, space, loose accent or trademark sign makes a name another one" {
  for char in all_of("P") + all_of("Z") + all_of("Sk") + "™℠®©ʼ+".char_list() {
    for name in ["{char}Walmart", "Wal{char}Mart", "Wal {char} mart", "WALMART{char}"] {
      expect (name, key(name)) == (name, key("Walmart"))
    }
  }
}

test "a name with another letter, digit or accent is another one" {
  names = ["Acme", "Acmé", "Acme 1", "Acme 2", "Acme A", "AcmeTM", "Acme 東", "Acme कि", "Acme कु"]
  expect Set.of(names.map(name => key(name))).size == names.size
}

test "no accent on a Latin letter changes how a name begins, though it makes another name" {
  for letter in all_of("L").filter(it => unicode.script(it) is :latin) {
    split = unicode.nfd("{letter}")
    if split.char_count() == 1 { continue }
    bare = "{split.char_list()[0]}"
    for accented in ["{letter}", split] {
      (name, plain) = ("{accented}b c{accented}", "{bare}b c{bare}")
      expect (name, brand(name), beginnings(name)) == (name, brand(plain), beginnings(plain))
      expect key(name) != key(plain)
    }
  }
}

test "other letters, and the marks of other scripts, aren't guessed at" {
  (a, b) = each(
    ("Ørsted", "Orsted"),
    ("Łodz", "Lodz"),
    ("Müller", "Mueller"),
    ("Aй", "Aи"),
    ("ガス", "カス"),
    ("άλφα", "αλφα"),
    ("कु", "क"),
  )
  expect brand(a) != brand(b) and beginnings(a) != beginnings(b)
}

test "every name has a first word" (name: Name) { expect brand(name) == beginnings(name)[0] }

test "so has one that's only control characters and a dot" {
  for char in all_of("Cc") { expect beginnings(".{char}").size == 1 }
}

test "no punctuation or space but an apostrophe or an ellipsis hides a name's first word" {
  for char in all_of("P") + all_of("Z") {
    joins = unicode.nfkc("{char}") is "'" | "’" | "‘" | ".." | "..."
    expect (char, brand("Acme{char}com")) == (char, if joins { "acmecom" } else { "acme" })
  }
}

// Letters and digits as they may be typed. Each counts as one, whatever comes with it.
const letters: List<Text> = [
  "a",
  "Z",
  "7",
  "é",
  "x\u{303}",
  "ß",
  "İ",
  "Ａ",
  "ト",
  "टा",
  "한",
  "b\u{ad}",
  "\u{200b}c",
]

test "a dot is a hyphen between two letters or digits on each side, and otherwise nothing" (
  seed: Int,
) {
  var rng = random.new(seed), dotted = "", meant = "", undotted = ""
  sizes = List.filled_by(2 + rng.below(5), _ => rng.below(4))
  for index, size in sizes {
    if index > 0 {
      gap = [".", ".", "．", " ", "'"][rng.below(5)]
      is_dot = gap is "." | "．"
      dotted.add(gap)
      undotted.add(if is_dot { "" } else { gap })
      meant.add(if not is_dot { gap } else if min(sizes[index - 1], size) >= 2 { "-" } else { "" })
    }

    run = List.filled_by(size, _ => letters[rng.below(letters.size)]).join("")
    dotted.add(run)
    meant.add(run)
    undotted.add(run)
  }

  // A name that's all punctuation keeps it, so each of these gets a last word.
  expect (dotted, words_after_the("{dotted} Ltd")) == (dotted, words_after_the("{meant} Ltd"))
  expect key("{dotted} Ltd") == key("{undotted} Ltd")
}

test "a name is visible just when it has more than spaces and default ignorables" {
  ranges = unicode.property_ranges("Default_Ignorable_Code_Point") else panic("that's a property")
  for char in all_in(ranges) + all_of("Z") + "\t\n\u{85}".char_list() {
    expect not is_visible("{char}") and not is_visible("\u{200b}{char} ")
    expect is_visible("{char}+") and is_visible("東{char}")
  }
}
