// Holds new baskets back while an urgent report is waiting, and has each announce that just once
// (rule 9 of NOTES.md).
part of engine

// Makes the lane wait if its basket has yet to start, and an urgent report is waiting.
fn Engine.try_start(edit self, lane: Str) -> Progress {
  claim (result is :waits) == must_wait_to_start(old self, lane)
  claim result is :waits or identical(self, old self)

  if @lanes[lane].has_started { return :goes_ahead }
  name = @readers.first_waiting_urgent() else return :goes_ahead
  @readers.named(name).waiting_to_start.push(lane)
  if not @readers.is_announced(lane) {
    @readers.named(name).announced_lanes.add(lane)
    @events.push(:basket_waits_to_start(lane, name))
  }

  :waits
}

// Ends the wait that lanes have announced for this report. Those that another report holds back
// say so now, since they get no turn in which to do it.
fn Engine.end_announced_waits(edit self, report: Str) {
  claim differ_only_in_announcements(old @readers, @readers)

  if @readers.named(report).announced_lanes.is_empty() { return }

  ended = replace(edit @readers.named(report).announced_lanes, Set())
  for name in @readers.waiting_urgent() {
    invariant differ_only_in_announcements(old @readers, @readers)
    invariant tells_of_each_sale(old self, self)
    invariant keeps_questions(old self, self)

    for lane in @readers.named(name).waiting_to_start.filter(lane => ended.has(lane)) {
      invariant differ_only_in_announcements(old @readers, @readers)
      invariant tells_of_each_sale(old self, self)
      invariant keeps_questions(old self, self)

      @readers.named(name).announced_lanes.add(lane)
      @events.push(:basket_waits_to_start(lane, name))
    }
  }
}
