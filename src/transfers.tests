import random
import ./samples { slot_at }

fn pass(from: Str, to: Str, start: Str, is_possible: Bool = true) -> Transfer {
  Transfer { from, to, slot: slot_at("03-02T{start}"), is_possible }
}

test "people can swap meetings at the same time" {
  expect settle([pass("ann", "bo", "10:00"), pass("bo", "ann", "10:30")]) == [true, true]
}

test "of two meetings that want the same time, the first goes" {
  expect settle([pass("ann", "cy", "10:00"), pass("bo", "cy", "10:30")]) == [true, false]
}

test "a meeting that can't go holds up the chain behind it" {
  chain = [pass("ann", "bo", "10:00"), pass("bo", "cy", "10:00"), pass("cy", "di", "10:00", false)]
  expect settle(chain) == [false, false, false]
}

test "a meeting that's turned back leaves room for another" {
  wanted = [pass("ann", "bo", "10:30"), pass("cy", "bo", "11:00"), pass("bo", "di", "10:00", false)]
  expect settle(wanted) == [false, true, false]
}

test "the room that's left goes to the first meeting that wants it" {
  wanted = [
    pass("ann", "bo", "10:30"),
    pass("cy", "bo", "11:00"),
    pass("di", "bo", "11:30"),
    pass("bo", "di", "10:00", false),
  ]

  expect settle(wanted) == [false, true, false, false]
}

test "a chain of 10,000 meetings is settled, whatever is at its end" {
  // Each meeting overlaps the next, whose host it has to pass to.
  people = ["ann", "bo", "cy"]
  var chain = List.filled_by(10_000, index => Transfer {
    from: people[index % 3],
    to: people[(index + 1) % 3],
    slot: Slot { start: slots.start_of(index), minutes: 30 },
    is_possible: true,
  })

  expect settle(chain).all(goes => goes)
  if each(true, false) {
    chain[9_999].is_possible = false
    expect settle(chain).all(goes => not goes)
  } else {
    // Ann swaps the last meeting for one of Di's, which leaves her no room for the one before.
    chain[9_999].to = "di"
    chain.push(Transfer { ..chain[9_999], from: "di", to: "ann" })
    expect settle(chain) == List.filled(9_999, false) + [true, true]
  }
}

type Person = ann | bo | cy | di
type Few = Int where 1 <= it <= 4

fn overlap(a: Slot, b: Slot) -> Bool { a.start < b.end() and b.start < a.end() }

test "nobody ends up booked twice, and a meeting stays only if it can't go" (
  wishes: List<(Person, Person, Few, Few, Few)>,
) {
  var transfers = List<Transfer>()
  for (from, to, start, length, luck) in wishes {
    slot = Slot { start: slots.start_of(start * 2), minutes: length * 15 }
    if from == to or transfers.any(it => it.from == from.name and overlap(it.slot, slot)) {
      continue
    }

    transfers.push(Transfer { from: from.name, to: to.name, slot, is_possible: luck != 4 })
  }

  goes = settle(transfers)
  var placed = List<(Text, Slot)>()
  for index, it in transfers {
    placed.push((if goes[index] { it.to } else { it.from }, it.slot))
  }

  for index, transfer in transfers {
    hosts_then = placed.filter(it => overlap(it.1, transfer.slot)).map(it => it.0)
    expect hosts_then.count(host => host == placed[index].0) == 1
    if goes[index] {
      expect transfer.is_possible
    } else {
      expect not transfer.is_possible or hosts_then.has(transfer.to)
    }
  }
}

// Whether everyone could attend what they'd be left with.
fn is_workable(transfers: [Transfer], goes: [Bool]) -> Bool {
  var placed = List<(Text, Slot)>()
  for index, Transfer { from, to, slot, is_possible } in transfers {
    host = if goes[index] { to } else { from }
    if goes[index] and not is_possible { return false }
    if placed.any(it => it.0 == host and overlap(it.1, slot)) { return false }
    placed.push((host, slot))
  }

  true
}

// Tries every way to decide the remaining transfers, each going before it stays.
fn best_outcome(transfers: [Transfer], decided: [Bool]) -> List<Bool>? {
  if not is_workable(transfers[..decided.size], decided) { return none }
  if decided.size == transfers.size { return copy decided }
  best_outcome(transfers, decided + [true]) else best_outcome(transfers, decided + [false])
}

test "of all workable outcomes, the one that best serves the earliest bookings is chosen" (
  seed: Int,
) {
  var rng = random.new(seed)
  for _ in 0..20 {
    var transfers = List<Transfer>()
    for _ in 0..12 {
      (from, to) = (Person.all[rng.below(4)].name, Person.all[rng.below(4)].name)
      slot = Slot { start: slots.start_of(rng.below(6)), minutes: 15 * (1 + rng.below(3)) }
      if from != to and not transfers.any(it => it.from == from and overlap(it.slot, slot)) {
        transfers.push(Transfer { from, to, slot, is_possible: rng.below(8) > 0 })
      }
    }

    expect best_outcome(transfers, []) == settle(transfers)
  }
}
