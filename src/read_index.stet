// Finds the reports that have read a row, so that a change takes no time for the others, and the
// rows that a report names, so that a read takes no time for the rest.
//
// A report goes by its slot, which is its place in the store's Map of open reports.
import sorted { SortedMap }
import ./reads { are_rows_of }
import ./reports { Report }
import ./rows { Row }

// The rows whose items a report names, in order, among the store's first `rows_searched`. A report
// on the whole store names none.
//
// A change takes the report off the list of a row that it hasn't read, and `unlisted` has those
// rows until it next moves. So one that often starts over isn't listed afresh under all the others.
data NamedRows { rows: List<Size> = [], rows_searched: Size = 0, unlisted: List<Size> = [] }

pub type ReadIndex {
  // For each slot.
  named: List<NamedRows> = [],

  // The position and the slot of each report on the whole store.
  by_position: SortedMap<(Int, Size), ()> = SortedMap.new(),

  // The slots of the other reports, listed under the rows that they name.
  by_row: Map<Size, Set<Size>> = Map(),
}
  claim @by_position.is_valid()

  // No slot is in `by_position` twice, or in both that and `by_row`.
  claim every slot: Size, position: Int {
    if @by_position.has((position, slot)) { slot < @named.size and @named[slot].rows.is_empty() }
  }

  claim every slot: Size, one: Int, other: Int {
    if @by_position.has((one, slot)) and @by_position.has((other, slot)) { one == other }
  }

  // A report is listed under just the rows that it names, apart from those that are unlisted.
  claim every slot, named in @named {
    (every at in named.rows { is_listed(@by_row, at, slot) or named.unlisted.has(at) })
      and every at in named.unlisted { named.rows.has(at) }
  }

  claim every at: Size, slot: Size {
    if is_listed(@by_row, at, slot) { slot < @named.size and @named[slot].rows.has(at) }
  }

pub fn ReadIndex.new() -> ReadIndex { ReadIndex {} }

// Returns the slots of all the reports that have read the row, and maybe others that name it.
pub fn ReadIndex.readers_of(self, at: Size) -> List<Size> {
  claim has_no_repeats(result) and every slot in result { slot < @named.size }
  claim every slot: Size {
    if is_listed(@by_row, at, slot) { result.has(slot) }
  }

  claim every slot: Size, position: Int {
    if position > at and @by_position.has((position, slot)) { result.has(slot) }
  }

  var slots = if @by_row.get(at) is some(listed) { listed.keys() } else { List<Size>() }
  spec listed_slots = slots
  spec past = @by_position.iter().at_least((at + 1, 0)).entries()
  prove every passed in past { @by_position.has(passed.key) }
  prove every j in 0..past.size {
    every i in 0..j { past[i].key != past[j].key }
  }

  for entry in @by_position.iter().at_least((at + 1, 0)) {
    spec done = past.size - _rest.entries().size

    invariant done >= 0 and _rest.entries() == past[done..]
    invariant slots == listed_slots + past[..done].map(passed => passed.key.1)

    slots.push(entry.key.1)
  }

  slots
}

// Returns the rows that the report names from `position` on, among those that have been searched.
pub fn ReadIndex.unread(self, slot: Size, position: Size) -> [Size] {
  rows = @named[slot].rows
  rows[rows.partition_point(at => at < position)..]
}

// Returns the rows that the report names, among those that haven't been searched.
pub fn ReadIndex.new_rows(
  self,
  slot: Size,
  report: Report,
  rows: [Row],
  positions: Map<Text, Size>,
) -> List<Size> {
  proved require are_positions_of(positions, rows)

  rows_of(report.question.items, @named[slot].rows_searched, rows, positions)
}

// Returns the items' rows from `start` on, in order. It goes by the items or the rows, whichever
// are fewer.
fn rows_of(items: Set<Text>, start: Size, rows: [Row], positions: Map<Text, Size>) -> List<Size> {
  proved require are_positions_of(positions, rows)
  claim are_rows_of(items, result, rows, start)

  var found = List<Size>()
  if items.size < rows.size - start {
    for item in items {
      invariant has_no_repeats(found)
      invariant every at in found {
        start <= at < rows.size and items.has(rows[at].item) and not _rest.has(rows[at].item)
      }

      invariant every at in start..rows.size {
        if items.has(rows[at].item) and not _rest.has(rows[at].item) { found.has(at) }
      }

      if positions.get(item) is some(at) and at >= start { found.push(at) }
    }

    found.sort()
  } else {
    for at in start..rows.size {
      if items.has(rows[at].item) { found.push(at) }
    }
  }

  found
}

// Searches the rows that the store has gained, so that `unread` leaves none out.
pub fn ReadIndex.catch_up(
  edit self,
  slot: Size,
  report: Report,
  rows: [Row],
  positions: Map<Text, Size>,
) {
  proved require are_positions_of(positions, rows)
  proved require not report.question.items.is_empty() and @is_right_about(slot, report, rows)
  claim @is_right_about(slot, report, rows) and @named[slot].rows_searched == rows.size

  if @named[slot].rows_searched == rows.size { return }
  found = @new_rows(slot, report, rows, positions)
  @named[slot].rows.extend(found)
  @named[slot].unlisted.extend(found)
  @named[slot].rows_searched = rows.size
}

// Gives a new report the last slot.
pub fn ReadIndex.open(edit self, report: Report) {
  @named.push(NamedRows {})
  @fill(@named.size - 1, report, NamedRows {})
}

// Follows a report that has read on, or started over, since it was at `from`.
pub fn ReadIndex.note_move(edit self, slot: Size, from: Size, report: Report) {
  proved require not report.question.items.is_empty() or @by_position.has((from, slot))

  if report.question.covers_all() {
    _ = @by_position.remove((from, slot))
    _ = @by_position.put((report.position, slot), ())
  } else {
    add_to_lists(edit @by_row, replace(edit @named[slot].unlisted, []), slot)
  }
}

// Takes the reports that haven't read the row off its list, so that its changes skip them.
pub fn ReadIndex.unlist_unread(edit self, at: Size, open: Map<Text, Report>) {
  claim every row: Size, slot: Size {
    if is_listed(old @by_row, row, slot)
        and slot < open.size
        and row < open.value_at(slot).position {
      is_listed(@by_row, row, slot)
    }
  }

  edit listed = @by_row.get(at) else return
  for slot in listed.filter(slot => open.value_at(slot).position <= at) {
    listed.swap_remove(slot)
    @named[slot].unlisted.push(at)
  }
}

// Drops a report that's about to be removed from `open`. The last one moves into its slot, as it
// will in that Map.
pub fn ReadIndex.close(edit self, slot: Size, open: Map<Text, Report>, rows: ProofOnly<List<Row>>) {
  proved require @is_right_for(open, rows)
  claim @named.size == open.size - 1
  claim every other in 0..@named.size {
    @is_right_about(other, open.value_at(if other == slot { @named.size } else { other }), rows)
  }

  last_slot = Size(open.size - 1)
  _ = @vacate(slot, open.value_at(slot))
  moved = @vacate(last_slot, open.value_at(last_slot))
  _ = @named.pop()
  if slot < last_slot { @fill(slot, open.value_at(last_slot), moved) }
}

// Takes the report out of the index, and leaves its slot empty.
fn ReadIndex.vacate(edit self, slot: Size, report: Report) -> NamedRows {
  claim result == (old @named)[slot] and @named == (old @named).with_item_at(slot, NamedRows {})
  claim every at: Size, other: Size {
    is_listed(@by_row, at, other) == (other != slot and is_listed(old @by_row, at, other))
  }

  claim every other: Size, position: Int {
    is_removed = other == slot and position == report.position
    @by_position.has((position, other))
      == (not is_removed and (old @by_position).has((position, other)))
  }

  named = replace(edit @named[slot], NamedRows {})
  _ = @by_position.remove((report.position, slot))
  remove_from_lists(edit @by_row, named.rows, slot)
  named
}

// Puts the report in an empty slot.
fn ReadIndex.fill(edit self, slot: Size, report: Report, take named: NamedRows) {
  proved require @is_vacant(slot)
    and (named.rows.is_empty() or not report.question.items.is_empty())

  if report.question.covers_all() { _ = @by_position.put((report.position, slot), ()) }
  add_to_lists(edit @by_row, named.rows, slot)
  named.unlisted.clear()
  @named[slot] = named
}

fn add_to_lists(edit by_row: Map<Size, Set<Size>>, named: [Size], slot: Size) {
  claim every at: Size, other: Size {
    is_listed(by_row, at, other)
      == (is_listed(old by_row, at, other) or (other == slot and named.has(at)))
  }

  for at in named { by_row.get_or_insert(at, Set()).add(slot) }
}

fn remove_from_lists(edit by_row: Map<Size, Set<Size>>, named: [Size], slot: Size) {
  claim every at: Size, other: Size {
    is_listed(by_row, at, other)
      == (is_listed(old by_row, at, other) and not (other == slot and named.has(at)))
  }

  for at in named {
    if edit by_row.get(at) is some(listed) { listed.swap_remove(slot) }
  }
}

// Nothing in the index is out of date.
pub spec fn ReadIndex.is_right_for(self, open: Map<Text, Report>, rows: [Row]) -> Bool {
  @named.size == open.size
    and every slot, entry in open.entry_list() { @is_right_about(slot, entry.value, rows) }
}

spec fn ReadIndex.is_right_about(self, slot: Size, report: Report, rows: [Row]) -> Bool {
  named = @named.get(slot) else return false
  if report.question.items.is_empty() { return @by_position.has((report.position, slot)) }

  report.position <= named.rows_searched <= rows.size
    and are_rows_of(report.question.items, named.rows, rows[..named.rows_searched], 0)
    and (every at in named.rows { at >= report.position or is_listed(@by_row, at, slot) })
    and every position: Int { not @by_position.has((position, slot)) }
}

spec fn ReadIndex.is_vacant(self, slot: Size) -> Bool {
  @named.get(slot) == NamedRows {}
    and every position: Int { not @by_position.has((position, slot)) }
}

// Each item has one row, and `positions` says which.
spec fn are_positions_of(positions: Map<Text, Size>, rows: [Row]) -> Bool {
  (every item, at in positions { at < rows.size and rows[at].item == item })
    and every at, row in rows { positions.get(row.item) == at }
}

spec fn is_listed(by_row: Map<Size, Set<Size>>, at: Size, slot: Size) -> Bool {
  by_row.get(at) is some(listed) and listed.has(slot)
}

pub spec fn has_no_repeats(slots: [Size]) -> Bool {
  every j in 0..slots.size {
    every i in 0..j { slots[i] != slots[j] }
  }
}
