import json { Json }

// A role includes those of lower rank. The server library stores the rank.
pub table Role | rank: Int {
  assistant    | 0
  manager      | 1
  admin        | 2
}

pub Role is Json
