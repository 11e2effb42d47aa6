import unicode

// The name of a person, a company, a territory or a deal.
pub type Name = Text
  where it.size <= 200 and not unicode.trim(it).is_empty(), "must have 1 to 200 bytes"
