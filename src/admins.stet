// The order in which admins were added. They all have one rank, and a member's id follows the
// clock, which may have been set back.
import server/members { Member }
import server/store
import ./roles { Role }

// Each admin's place by their id, from 1. Those whom an older build added have none.
pub type Places = store.Table<Text, Int>

pub fn record(edit places: Places, id: Str) { places.insert(id, places.size() + 1) }

// Returns whether both are admins, and the first was added later. Those without a place come before
// the rest, in the order of their ids.
pub fn is_later(places: Places, one: Member, other: Member) -> Bool {
  one.role == Role.admin.rank
    and other.role == Role.admin.rank
    and (places.get(one.id) else 0, one.id) > (places.get(other.id) else 0, other.id)
}

test "admins whom an older build added come first, oldest first" {
  var places = Places.new()
  for id in ["m4", "m1"] { record(edit places, id) }
  in_order = ["m2", "m3", "m4", "m1"].map(id => Member { id, name: id, role: Role.admin.rank })
  (one, other) = (each(0..4), each(0..4))
  expect is_later(places, in_order[one], in_order[other]) == (one > other)
}
