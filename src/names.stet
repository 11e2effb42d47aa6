import unicode

// The name of a person, a company, a territory or a deal.
pub type Name = Text
  where it.size <= 200 and not unicode.trim(it).is_empty(), "must have 1 to 200 bytes"

// A `Name` needn't be visible, since older builds saved some that aren't. `State.rules` lets no
// more arise.
pub fn is_visible(name: Str) -> Bool {
  name.char_list().any(char => not char.is_space() and not unicode.is_default_ignorable(char))
}

// For a field of a request that's always saved as something new. fields.stet checks the others.
pub type NewName = Name where is_visible(it), "must have a visible character"

// Returns a name's words in lower case, without punctuation. A name that's all punctuation keeps
// it, as one word.
fn words(name: Str, splits_at_dots: Bool) -> List<Text> {
  // Normalizing would turn these signs into letters, and split a word at this apostrophe.
  var plain = unicode.nfkc(name.replace("™", " ").replace("℠", " ").replace("´", "'"))
  if splits_at_dots and plain.contains(".") { plain = with_hyphens_for_dots(plain) }
  var spaced = ""
  for char in unicode.name_key(plain).chars {
    if char is '.' | '\'' | '’' | '‘' | '`' | 'ʼ' or unicode.is_default_ignorable(char) { continue }
    is_loose_accent =
      (spaced.is_empty() or spaced.ends_with(" ")) and unicode.category(char) is :nonspacing_mark
    is_gap = char.is_space() or unicode.is_punctuation_or_symbol(char) or is_loose_accent
    spaced.push_char(if is_gap { ' ' } else { char })
  }

  if spaced.is_blank() { return [unicode.name_key(unicode.nfkc(name))] }
  spaced.words().map(word => Text(word))
}

// A dot with two letters or digits on each side separates words, as in Salesforce.com. Any other
// dot, as in E.ON, stays for `words` to drop.
fn with_hyphens_for_dots(name: Str) -> Text {
  parts = name.split('.').list()
  var text = Text(parts[0])
  for index in 1..parts.size {
    (left, right) = (counted_chars(parts[index - 1]), counted_chars(parts[index]))
    around = left.last_items(2) + right.first_items(2)
    text.add(if around.count(char => is_letter_or_digit(char)) == 4 { "-" } else { "." })
    text.add(parts[index])
  }

  text
}

// Leaves out what can't be seen, and marks, which are part of their letter.
fn counted_chars(text: Str) -> List<Char> {
  text.char_list().filter(char => {
    is_mark = unicode.category(char) is :nonspacing_mark | :spacing_mark | :enclosing_mark
    not is_mark and not unicode.is_default_ignorable(char)
  })
}

// Unicode counts this apostrophe as a letter.
fn is_letter_or_digit(char: Char) -> Bool {
  (unicode.is_letter(char) and char != 'ʼ') or unicode.is_digit(char)
}

// Returns the form in which company names are compared. Spaces don't count, since Wal-Mart is
// written as both Wal Mart and Walmart.
pub fn key(name: Str) -> Text { words(name, splits_at_dots: false).join("") }

// Drops the marks on Latin letters. Those of other scripts stay, since they can be whole vowels.
fn without_accents(word: Str) -> Text {
  if word.is_ascii() { return word }
  var bare = "", is_on_latin = false
  for char in unicode.nfd(word).chars {
    is_mark = unicode.category(char) is :nonspacing_mark
    if not is_mark { is_on_latin = unicode.script(char) is :latin }
    if not (is_mark and is_on_latin) { bare.push_char(char) }
  }

  bare
}

// This and the functions below ignore accents, so they're for finding companies, and not for
// telling them apart.
pub fn search_key(name: Str) -> Text { without_accents(key(name)) }

pub fn words_after_the(name: Str) -> List<Text> {
  all = words(name, splits_at_dots: true).map(word => without_accents(word))
  if all.size > 1 and all[0] == "the" { copy all[1..] } else { all }
}

// Returns the word that a company's branches are likely to share, such as "acme".
pub fn brand(name: Str) -> Text { words_after_the(name)[0] }

// Returns the ways that a name begins, from its first word to its first five, each without spaces.
pub fn beginnings(name: Str) -> List<Text> {
  all = words_after_the(name)
  List.filled_by(min(all.size, 5), last => all[..=last].join(""))
}

expect key(each("Acme, Inc.", "  ACME   inc", "acme-inc", "Ａcme I.N.C.")) == "acmeinc"
expect key("Müller") != key("Muller") and key("+++") != key("&")
expect brand(each("Acme", "Acme Lyon", "The ACME Group", "Acme™ Lyon")) == "acme"
expect beginnings("The Wal-Mart Stores") == ["wal", "walmart", "walmartstores"]
expect search_key("Crédit-Agricole") == "creditagricole" and brand("Thé Vert") == brand("The Vert")
