// Works out which meetings can pass to new hosts at their promised times, when many pass at once. A
// meeting that passes on makes room for another, so two people can swap meetings at the same hour.
import ./slots { Quarter, Slot }

// `is_possible` says whether `to` would be free if none of the meetings to be transferred existed.
pub data Transfer { from: Text, to: Text, slot: Slot, is_possible: Bool }

// Says which transfer holds each quarter of each person's time.
type Diary { holders: Map<(Text, Quarter), Int> = Map() }

fn Diary.clashes(self, host: Str, slot: Slot) -> List<Int> {
  slot.quarters().filter_map(quarter => @holders.get((host, quarter)))
}

fn Diary.hold(edit self, host: Str, slot: Slot, index: Int) {
  for quarter in slot.quarters() { @holders[(host, quarter)] = index }
}

fn Diary.release(edit self, host: Str, slot: Slot) {
  for quarter in slot.quarters() { _ = @holders.swap_remove((host, quarter)) }
}

fn Diary.has_room_for(self, transfer: Transfer) -> Bool {
  transfer.is_possible and @clashes(transfer.to, transfer.slot).is_empty()
}

// Returns whether each transfer goes ahead. Of two that want the same time, the first is preferred.
pub fn settle(transfers: [Transfer]) -> List<Bool> {
  var diary = Diary {}, goes = List.filled(transfers.size, false), staying = List<Int>()

  // Begin by supposing that every meeting leaves its present host.
  for index, transfer in transfers {
    goes[index] = diary.has_room_for(transfer)
    if goes[index] { diary.hold(transfer.to, transfer.slot, index) } else { staying.push(index) }
  }

  // One that can't leave keeps its time, so any that counted on that time has to stay too.
  while staying.pop() is some(index) {
    Transfer { from, slot, .. } = transfers[index]
    while diary.clashes(from, slot).first() is some(other) {
      diary.release(from, transfers[other].slot)
      goes[other] = false
      staying.push(other)
    }

    diary.hold(from, slot, index)
  }

  // Those that were turned back may have left room for others.
  var has_changed = true
  while has_changed {
    has_changed = false
    for index, transfer in transfers {
      if goes[index] or not diary.has_room_for(transfer) { continue }
      diary.release(transfer.from, transfer.slot)
      diary.hold(transfer.to, transfer.slot, index)
      goes[index] = true
      has_changed = true
    }
  }

  goes
}
