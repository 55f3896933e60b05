// Finds the reports that have read a row, so that a change takes no time for the others.
// A report goes by its slot, which is its position among the store's open reports.
import sorted { SortedMap }

// A report has read the rows before `position` that it covers. Unless that's all of them, `named`
// has those that it covers among the first `rows_known`.
pub data Reach {
  covers_all: Bool = false,
  position: Size = 0,
  named: List<Size> = [],
  rows_known: Size = 0,
}

// Returns the named rows that it has yet to read.
pub fn Reach.unread(self) -> [Size] { @named[@named.partition_point(at => at < @position)..] }

pub spec fn Reach.has_read(self, at: Int) -> Bool {
  at < @position and (@covers_all or @named.has(at))
}

// Reports on the whole store are in `by_position`, and the others are in `by_row`, under the rows
// that they name. A change takes a report out from under a row that it hasn't read, and `unlisted`
// has those rows until it moves. So one that often starts over isn't listed afresh each time.
pub type ReadIndex {
  pub readonly reaches: List<Reach> = [],
  by_position: SortedMap<(Size, Size), ()> = SortedMap.new(),
  by_row: Map<Size, Set<Size>> = Map(),
  unlisted: List<List<Size>> = [],
}

pub fn ReadIndex.new() -> ReadIndex { ReadIndex {} }

// Returns the slots of all the reports that have read the row, and maybe others that name it.
pub fn ReadIndex.readers_of(self, at: Size) -> List<Size> {
  var slots = if @by_row.get(at) is some(listed) { listed.keys() } else { List<Size>() }
  for entry in @by_position.iter().at_least((at + 1, 0)) { slots.push(entry.key.1) }
  slots
}

// Stops listing the reports that name the row but haven't read it.
pub fn ReadIndex.prune(edit self, at: Size) {
  edit listed = @by_row.get(at) else return
  for slot in listed.filter(slot => @reaches[slot].position <= at) {
    listed.swap_remove(slot)
    @unlisted[slot].push(at)
  }
}

// Gives a new report the last slot.
pub fn ReadIndex.open(edit self, covers_all: Bool) {
  @reaches.push(Reach {})
  @unlisted.push([])
  @fill(@reaches.size - 1, Reach { covers_all })
}

// The last report moves into the gap, as it does in a Map.
pub fn ReadIndex.close(edit self, slot: Size) {
  _ = @vacate(slot)
  last = @vacate(@reaches.size - 1)
  _ = @reaches.pop()
  _ = @unlisted.pop()
  if slot < @reaches.size { @fill(slot, last) }
}

// Adds the rows that the report names among those that are new to it.
pub fn ReadIndex.name_rows(edit self, slot: Size, named: [Size], rows_known: Size) {
  @reaches[slot].named.extend(named)
  @reaches[slot].rows_known = rows_known
  @unlisted[slot].extend(named)
}

pub fn ReadIndex.move_to(edit self, slot: Size, position: Size) {
  if @reaches[slot].covers_all {
    _ = @by_position.remove((@reaches[slot].position, slot))
    _ = @by_position.put((position, slot), ())
  }

  list_under(edit @by_row, replace(edit @unlisted[slot], []), slot)
  @reaches[slot].position = position
}

// Takes the slot's report out of the index, and leaves one that covers nothing.
fn ReadIndex.vacate(edit self, slot: Size) -> Reach {
  reach = replace(edit @reaches[slot], Reach {})
  _ = @by_position.remove((reach.position, slot))
  for at in reach.named {
    if edit @by_row.get(at) is some(listed) { listed.swap_remove(slot) }
  }

  @unlisted[slot].clear()
  reach
}

fn ReadIndex.fill(edit self, slot: Size, take reach: Reach) {
  if reach.covers_all { _ = @by_position.put((reach.position, slot), ()) }
  list_under(edit @by_row, reach.named, slot)
  @reaches[slot] = reach
}

fn list_under(edit by_row: Map<Size, Set<Size>>, named: [Size], slot: Size) {
  for at in named { by_row.get_or_insert(at, Set()).add(slot) }
}
