// The names that have a report open or queued, and which of those reports are waiting.
//
// A report is waiting just when its Reader has `waits_for`, which only this module can set. It also
// keeps two private indexes of the waiting reports, so that a basket's step takes no time for those
// that it has nothing to do with.
//
// When several reports could go next, they go in order of rank, which is a reader's place in
// `by_name`. A name keeps its rank from one queued report to the next, so this isn't the order of
// the store's slots, where each report gets a new one.
import sorted { SortedMap, SortedSet }
import ./amounts { Measure, Quantity }
import ./rows { Row }
import ./steps { Priority, ReportStep }

// A report can't go on until the row at `at` costs no more than `room` to read.
pub data Need { at: Size, measure: Measure, room: Quantity }

// How far a report has been asked to read.
pub type Goal = up_to(Size) | finish

// The open report of one name, and the name's steps that are queued behind it.
pub type Reader {
  // Reports are numbered from 1, in the order that they open.
  pub readonly number: Size = 0,
  pub readonly priority: Priority = :lanes_first,
  pub goal: Goal = :up_to(0),
  pub queue: Deque<ReportStep> = Deque(),
  pub readonly waits_for: Need? = none,

  // The lanes whose changes the report can't afford. It has none while it's waiting itself.
  pub waiting_to_change: List<Text> = [],

  // The lanes that the report holds back, because it's urgent and is waiting itself.
  pub waiting_to_start: List<Text> = [],

  // The lanes that have said that they wait to start for this report, which has had no break since.
  // Each read that it gets through gives them a new turn, and another report may then hold them
  // back, so these aren't always those in `waiting_to_start`.
  pub announced_lanes: Set<Text> = Set(),
}

pub fn Reader.is_waiting(self) -> Bool { @waits_for is not none }

pub type Readers {
  pub readonly by_name: Map<Text, Reader> = Map(),
  pub readonly reports_opened: Size = 0,

  // The ranks of the urgent reports that are waiting.
  urgent_ranks: SortedMap<Size, ()> = SortedMap.new(),

  // Each waiting report is under its row and its measure here, until it's `due` for another look.
  by_room: Map<(Size, Measure), SortedSet<(Quantity, Text)>> = Map(),
  due: List<Text> = [],
  cheaper_rows: List<Size> = [],
}
  claim @urgent_ranks.is_valid()
  claim every entry in @urgent_ranks.entries() { entry.key < @by_name.size }
  claim every rank, entry in @by_name.entry_list() {
    @urgent_ranks.has(rank)
      == (entry.value.priority is :urgent and entry.value.waits_for is not none)
  }

pub fn Readers.new() -> Readers { Readers {} }

pub fn Readers.named(self, name: Str) -> edit Reader { @by_name[name] }

// A name that has no reader gets one, with the last rank.
pub fn Readers.enqueue(edit self, name: Str, take step: ReportStep) {
  @by_name.get_or_insert_by(name, () => Reader {}).queue.push_back(step)
}

// Notes that the name's next report has opened.
pub fn Readers.open(edit self, name: Str, priority: Priority) {
  proved require @is_free(name)

  @reports_opened += 1
  edit reader = @by_name[name]
  reader.number = @reports_opened
  reader.priority = priority
}

// The last reader takes over its rank.
pub fn Readers.remove(edit self, name: Str) {
  proved require @is_free(name) and @by_name[name].queue.is_empty()

  if @urgent_ranks.remove(Size(@by_name.size - 1)) is not none {
    _ = @urgent_ranks.put(rank_of(name, @by_name), ())
  }

  @by_name.swap_remove(name)
}

// Makes a report wait, or go on waiting if it was due.
pub fn Readers.wait(edit self, name: Str, need: Need) {
  rank = rank_of(name, @by_name)
  edit reader = @by_name.value_at(rank)
  reader.waits_for = need
  if reader.priority is :urgent { _ = @urgent_ranks.put(rank, ()) }

  edit waiting = @by_room.get_or_insert_by((need.at, need.measure), () => SortedSet.new())
  if not waiting.add((need.room, name)) { panic("only a report that was due waits again") }
}

// Ends the wait of a report that was due.
pub fn Readers.wake(edit self, name: Str) {
  rank = rank_of(name, @by_name)
  @by_name.value_at(rank).waits_for = none
  _ = @urgent_ranks.remove(rank)
}

// This is for a report that may have more room than it had. It does nothing unless that one is
// waiting, and isn't due yet.
pub fn Readers.make_due(edit self, name: Str) {
  need = @by_name[name].waits_for else return
  key = (need.at, need.measure)
  edit waiting = @by_room.get(key) else return
  if not waiting.remove((need.room, name)) { return }
  if waiting.is_empty() { @by_room.swap_remove(key) }
  @due.push(name)
}

pub fn Readers.note_cheaper_row(edit self, at: Size) {
  if not @by_room.is_empty() { @cheaper_rows.push(at) }
}

// Returns, by rank, the reports that may be able to go on after what has been noted. Charges may
// have left one less room than its Need says, so each has to be woken or else told to wait again.
pub fn Readers.take_due(edit self, rows: [Row]) -> List<Text> {
  while @cheaper_rows.pop() is some(at) {
    for measure in Measure.all {
      cost = rows[at].reading(measure).cost()
      while @roomiest(at, measure, cost) is some(name) { @make_due(name) }
    }
  }

  var due = replace(edit @due, [])
  due.sort_by_int(name => rank_of(name, @by_name))
  due
}

fn Readers.roomiest(self, at: Size, measure: Measure, at_least: Quantity) -> Text? {
  waiting = try @by_room.get((at, measure))
  (room, name) = try waiting.last()
  if room >= at_least { name } else { none }
}

// Returns the urgent reports that are waiting, by rank.
pub fn Readers.waiting_urgent(self) -> List<Text> {
  @urgent_ranks.iter().map((rank, _) => copy @by_name.key_at(rank))
}

pub fn Readers.first_waiting_urgent(self) -> Text? {
  first = try @urgent_ranks.first()
  copy @by_name.key_at(first.key)
}

// Returns whether the lane has said that it waits for an urgent report that's still waiting.
pub fn Readers.is_announced(self, lane: Str) -> Bool {
  @urgent_ranks.iter().any((rank, _) => @by_name.value_at(rank).announced_lanes.has(lane))
}

fn rank_of(name: Str, by_name: Map<Text, Reader>) -> Size {
  by_name.position(name) else panic("it has a reader")
}

// The name has a reader, which isn't waiting.
pub spec fn Readers.is_free(self, name: Str) -> Bool {
  @by_name.get(name) is some(reader) and reader.waits_for is none
}

pub spec fn Reader.with_no_change_waiting(self) -> Reader {
  Reader { ..self, waiting_to_change: [] }
}

pub spec fn differ_only_in_announcements(before: Readers, after: Readers) -> Bool {
  every name, was in before.by_name {
    after.by_name.get(name) is some(now)
      and identical(now, Reader { ..was, announced_lanes: now.announced_lanes })
  }
}
