// Finds the reports that have read a row, so that a change takes no time for the others.
// A report goes by its slot, which is its position among the store's open reports.
import sorted { SortedMap }

// A report has read the rows before `position` that it covers. Unless that's all of them, `named`
// has those that it covers among the first `rows_known`.
pub data Reach {
  covers_all: Bool = false,
  position: Size = 0,
  named: List<Size> = [],
  rows_known: Size = 0,
}

// Returns the named rows that it has yet to read.
pub fn Reach.unread(self) -> [Size] { @named[@named.partition_point(at => at < @position)..] }

pub spec fn Reach.has_read(self, at: Int) -> Bool {
  at < @position and (@covers_all or @named.has(at))
}

// Reports on the whole store are in `by_position`, and the others are in `by_row`, under the rows
// that they name. A change takes a report out from under a row that it hasn't read, and `unlisted`
// has those rows until it moves. So one that often starts over isn't listed afresh each time.
pub type ReadIndex {
  pub readonly reaches: List<Reach> = [],
  by_position: SortedMap<(Int, Size), ()> = SortedMap.new(),
  by_row: Map<Size, Set<Size>> = Map(),
  unlisted: List<List<Size>> = [],
}
  claim @by_position.is_valid() and @unlisted.size == @reaches.size
  claim every slot, reach in @reaches {
    if reach.covers_all {
      reach.named.is_empty() and @by_position.has((reach.position, slot))
    }
  }

  claim every entry in @by_position.entries() {
    (position, slot) = entry.key
    slot < @reaches.size and @reaches[slot].covers_all and @reaches[slot].position == position
  }

  claim every slot, reach in @reaches {
    every at in reach.named {
      is_listed(@by_row, at, slot) or (at >= reach.position and @unlisted[slot].has(at))
    }
  }

  claim every at: Size, slot: Size {
    if is_listed(@by_row, at, slot) { slot < @reaches.size and @reaches[slot].named.has(at) }
  }

  claim every slot, reach in @reaches {
    every at in @unlisted[slot] { reach.named.has(at) }
  }

pub fn ReadIndex.new() -> ReadIndex { ReadIndex {} }

// Returns the slots of all the reports that have read the row, and maybe others that name it.
pub fn ReadIndex.readers_of(self, at: Size) -> List<Size> {
  claim has_no_repeats(result) and every slot in result { slot < @reaches.size }
  claim every slot, reach in @reaches {
    if reach.has_read(at) { result.has(slot) }
  }

  var slots = if @by_row.get(at) is some(listed) { listed.keys() } else { List<Size>() }
  spec listed_slots = slots
  spec past = @by_position.iter().at_least((at + 1, 0)).entries()
  prove every passed in past {
    passed.key.1 < @reaches.size
      and @reaches[passed.key.1].covers_all
      and @reaches[passed.key.1].position == passed.key.0
  }

  prove every j in 0..past.size {
    every i in 0..j { past[i].key != past[j].key }
  }

  for entry in @by_position.iter().at_least((at + 1, 0)) {
    spec done = past.size - _rest.entries().size

    invariant done >= 0 and _rest.entries() == past[done..]
    invariant slots == listed_slots + past[..done].map(passed => passed.key.1)

    slots.push(entry.key.1)
  }

  slots
}

// Stops listing the reports that name the row but haven't read it.
pub fn ReadIndex.prune(edit self, at: Size) {
  edit listed = @by_row.get(at) else return
  for slot in listed.filter(slot => @reaches[slot].position <= at) {
    listed.swap_remove(slot)
    @unlisted[slot].push(at)
  }
}

// Gives a new report the last slot.
pub fn ReadIndex.open(edit self, covers_all: Bool) {
  claim @reaches == old @reaches + [Reach { covers_all }]

  @reaches.push(Reach {})
  @unlisted.push([])
  @fill(@reaches.size - 1, Reach { covers_all })
}

// The last report moves into the gap, as it does in a Map.
pub fn ReadIndex.close(edit self, slot: Size) {
  claim @reaches.size == (old @reaches).size - 1
  claim every other, reach in @reaches {
    reach == (old @reaches)[if other == slot { @reaches.size } else { other }]
  }

  _ = @vacate(slot)
  last = @vacate(@reaches.size - 1)
  _ = @reaches.pop()
  _ = @unlisted.pop()
  if slot < @reaches.size { @fill(slot, last) }
}

// Adds the rows that the report names among those that are new to it.
pub fn ReadIndex.name_rows(edit self, slot: Size, named: [Size], rows_known: Size) {
  proved require slot < @reaches.size and not @reaches[slot].covers_all
  proved require every at in named { at >= @reaches[slot].position }
  spec before = (old @reaches)[slot]
  claim @reaches == (old @reaches).with_item_at(slot, @reaches[slot])
  claim @reaches[slot] == Reach { ..before, named: @reaches[slot].named, rows_known }
  claim @reaches[slot].named == before.named + named

  @reaches[slot].named.extend(named)
  @reaches[slot].rows_known = rows_known
  @unlisted[slot].extend(named)
}

pub fn ReadIndex.move_to(edit self, slot: Size, position: Size) {
  claim @reaches == (old @reaches).with_item_at(slot, Reach { ..(old @reaches)[slot], position })

  if @reaches[slot].covers_all {
    _ = @by_position.remove((@reaches[slot].position, slot))
    _ = @by_position.put((position, slot), ())
  }

  list_under(edit @by_row, replace(edit @unlisted[slot], []), slot)
  @reaches[slot].position = position
}

// Takes the slot's report out of the index, and leaves one that covers nothing.
fn ReadIndex.vacate(edit self, slot: Size) -> Reach {
  claim result == (old @reaches)[slot] and @reaches == (old @reaches).with_item_at(slot, Reach {})

  reach = replace(edit @reaches[slot], Reach {})
  _ = @by_position.remove((reach.position, slot))
  unlist(edit @by_row, reach.named, slot)
  @unlisted[slot].clear()
  reach
}

fn ReadIndex.fill(edit self, slot: Size, take reach: Reach) {
  proved require @reaches.get(slot) == Reach {} and (reach.named.is_empty() or not reach.covers_all)
  claim @reaches == (old @reaches).with_item_at(slot, old reach)

  if reach.covers_all { _ = @by_position.put((reach.position, slot), ()) }
  list_under(edit @by_row, reach.named, slot)
  @reaches[slot] = reach
}

fn list_under(edit by_row: Map<Size, Set<Size>>, named: [Size], slot: Size) {
  claim every at: Size, other: Size {
    is_listed(by_row, at, other)
      == (is_listed(old by_row, at, other) or (other == slot and named.has(at)))
  }

  for at in named { by_row.get_or_insert(at, Set()).add(slot) }
}

fn unlist(edit by_row: Map<Size, Set<Size>>, named: [Size], slot: Size) {
  claim every at: Size, other: Size {
    is_listed(by_row, at, other)
      == (is_listed(old by_row, at, other) and not (other == slot and named.has(at)))
  }

  for at in named {
    if edit by_row.get(at) is some(listed) { listed.swap_remove(slot) }
  }
}

spec fn is_listed(by_row: Map<Size, Set<Size>>, at: Size, slot: Size) -> Bool {
  by_row.get(at) is some(listed) and listed.has(slot)
}

pub spec fn has_no_repeats(slots: [Size]) -> Bool {
  every j in 0..slots.size {
    every i in 0..j { slots[i] != slots[j] }
  }
}
