// Keeps the waiting reports by what they wait for, so that a basket's step takes no time for those
// that it can't help.
import sorted { SortedSet }
import ./amounts { Measure, Quantity }
import ./rows { Row }

// A report can't go on until the row at `at` costs no more than `room` to read. Later charges may
// leave it less room, in which case it's due too soon, and has to be added again.
pub data Need { at: Size, measure: Measure, room: Quantity }

pub type Waitlist {
  needs: Map<Text, Need> = Map(),
  by_room: Map<(Size, Measure), SortedSet<(Quantity, Text)>> = Map(),
  cheaper_rows: List<Size> = [],
  due: List<Text> = [],
}

pub fn Waitlist.new() -> Waitlist { Waitlist {} }

pub fn Waitlist.add(edit self, name: Str, need: Need) {
  require not @needs.has(name)

  @needs[name] = need
  edit waiting = @by_room.get_or_insert_by((need.at, need.measure), () => SortedSet.new())
  _ = waiting.add((need.room, name))
}

// This is for a report that may have more room than it had. It does nothing unless that one is
// waiting.
pub fn Waitlist.make_due(edit self, name: Str) {
  need = @needs.swap_remove(name) else return
  key = (need.at, need.measure)
  _ = @by_room[key].remove((need.room, name))
  if @by_room[key].is_empty() { @by_room.swap_remove(key) }
  @due.push(name)
}

pub fn Waitlist.note_cheaper_row(edit self, at: Size) {
  if not @needs.is_empty() { @cheaper_rows.push(at) }
}

// Takes off the list, and returns, the reports that may be able to go on after what has been noted.
pub fn Waitlist.take_due(edit self, rows: [Row]) -> List<Text> {
  while @cheaper_rows.pop() is some(at) {
    for measure in Measure.all {
      cost = rows[at].reading(measure).cost()
      while @roomiest(at, measure, cost) is some(name) { @make_due(name) }
    }
  }

  replace(edit @due, [])
}

fn Waitlist.roomiest(self, at: Size, measure: Measure, at_least: Quantity) -> Text? {
  waiting = try @by_room.get((at, measure))
  (room, name) = try waiting.last()
  if room >= at_least { name } else { none }
}
