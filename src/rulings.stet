// Managers' rulings that two companies are unrelated. A ruling only bears on who counts as a rival.
import server/store

// A ruling is only its key, which is the two companies' ids.
pub data Ruling {}

pub fn key(one: Str, other: Str) -> (Text, Text) {
  if one < other { (one, other) } else { (other, one) }
}

pub data RulingIndexes { company: store.Index<Text> }

pub RulingIndexes is store.Indexes<(Text, Text), Ruling> {
  fn add_keys(edit self, pair: (Text, Text), _ruling: Ruling) {
    @company.add(pair.0)
    @company.add(pair.1)
  }
}

pub type Rulings = store.Table<(Text, Text), Ruling, store.InMemory, RulingIndexes>

// Returns the ids of the other companies in this one's own rulings, oldest first.
pub fn unrelated_to(rulings: Rulings, id: Str) -> List<Text> {
  pairs = rulings.all_with_key(it => it.company, id).keys()
  pairs.map(((older, newer)) => if older == id { newer } else { older })
}
