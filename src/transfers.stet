// Works out which meetings can pass to new hosts at their promised times, when many pass at once. A
// meeting that passes on makes room for another, so two people can swap meetings at the same hour.
import ./slots { Quarter, Slot }

// `is_possible` says whether `to` would be free if none of the meetings to be transferred existed.
pub data Transfer { from: Text, to: Text, slot: Slot, is_possible: Bool }

// Says which transfer holds each quarter of each person's time.
type Diary { holders: Map<(Text, Quarter), Int> = Map() }

// Returns the transfers that hold any of this time.
fn Diary.holders_of(self, host: Str, slot: Slot) -> List<Int> {
  slot.quarters().filter_map(quarter => @holders.get((host, quarter)))
}

fn Diary.hold(edit self, host: Str, slot: Slot, index: Int) {
  for quarter in slot.quarters() { @holders[(host, quarter)] = index }
}

fn Diary.release(edit self, host: Str, slot: Slot) {
  for quarter in slot.quarters() { _ = @holders.swap_remove((host, quarter)) }
}

type Fate = undecided | goes | stays

// `hosted` is everyone's time before any transfer, and `taken` is what the transfers have claimed.
type Settlement { fates: List<Fate>, hosted: Diary = Diary {}, taken: Diary = Diary {} }

// Returns whether each transfer goes ahead. They're taken in order, and each goes if it can do so
// without undoing an earlier one.
pub fn settle(transfers: [Transfer]) -> List<Bool> {
  var settlement = Settlement { fates: List.filled(transfers.size, Fate.undecided) }
  for index, transfer in transfers { settlement.hosted.hold(transfer.from, transfer.slot, index) }
  for index in 0..transfers.size {
    if settlement.fates[index] is :undecided { settlement.decide(transfers, index) }
  }

  settlement.fates.map(fate => fate is :goes)
}

// A transfer needs the meetings in its way to go too, and those in theirs. They all go, or it
// stays.
fn Settlement.decide(edit self, transfers: [Transfer], first: Int) {
  var group: List<Int> = [first], needed_by = Map.of_pairs([(first, first)]), placed = 0
  while placed < group.size {
    index = group[placed]
    Transfer { to, slot, is_possible, .. } = transfers[index]
    competitor = @taken.holders_of(to, slot).first()
    if not is_possible or @fates[index] is :stays or competitor is not none {
      for other in group[..placed] { @taken.release(transfers[other].to, transfers[other].slot) }
      for other in held_up(needed_by, index, competitor) { @fates[other] = :stays }
      return
    }

    @taken.hold(to, slot, index)
    placed += 1
    for other in @hosted.holders_of(to, slot) {
      if @fates[other] is :goes or needed_by.has(other) { continue }
      needed_by[other] = index
      group.push(other)
    }
  }

  for index in group { @fates[index] = :goes }
}

// Returns the transfers in a group that can't go, now that `blocked` has found no room. Settling
// them all at once saves following a long chain again from each of its links.
fn held_up(needed_by: Map<Int, Int>, blocked: Int, competitor: Int?) -> Set<Int> {
  behind = chain_to(needed_by, blocked)

  // Either of two competitors in the group may yet go, so they only hold up those that need both.
  if competitor is some(other) and needed_by.has(other) {
    return behind.intersection(chain_to(needed_by, other))
  }

  behind
}

// Returns a transfer, the one that needs it to go, and so on back to the first of the group.
fn chain_to(needed_by: Map<Int, Int>, last: Int) -> Set<Int> {
  var chain = Set<Int>(), index = last
  while chain.add(index) {
    index = needed_by.get(index) else panic("that's in the group")
  }

  chain
}
