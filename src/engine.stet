// Runs steps on the store, and makes a basket or a report wait when an allowance runs out.
//
// Each name takes its steps in order, so those after a step that waits are queued behind it.
// A report waits for the baskets in a row, and a basket waits for a report, but never for one
// that's waiting itself. That report starts over instead, so there can't be a deadlock. The
// exception is a basket that has yet to start, which waits for an urgent report. It holds nothing,
// so no report waits for it.
//
// A report that opened after a lane began to wait starts over too. Otherwise reports that overlap
// each other could keep the lane waiting for good.
import ./amounts { Amount, Measure, Quantity, Tally }
import ./events { Event, count_sales, questions_answered, total_sold }
import ./readers { Goal, Need, Reader, Readers, differ_only_in_announcements }
import ./reads { is_blocked }
import ./reports {
  Change, ChangeKind, Figure, Question, Report, committed_total, figure_of, fits_within, is_right,
  with_allowance,
}
import ./steps { BasketStep, Priority, ReportStep, Scan, Step }
import ./store { Basket, Store, is_in_the_way }

// The open basket of one name. The first of its queued steps is the one that's waiting.
// `reports_before` is how many reports had been opened when that queue formed. A basket that a
// refused refund has started holds nothing.
type Lane {
  basket: Basket = Basket(),
  has_started: Bool = false,
  queue: Deque<BasketStep> = Deque(),
  reports_before: Size = 0,
}

// What came of trying a step, or a part of one.
type Progress = goes_ahead | waits

// A lane only waits for a report that isn't waiting itself, and opened before the lane began to.
fn Lane.gives_way_to(self, reader: Reader) -> Bool {
  not reader.is_waiting() and reader.number <= @reports_before
}

pub type Engine {
  pub readonly store: Store = Store(),
  pub readonly sale_count: Size = 0,
  lanes: Map<Text, Lane> = Map(),
  readers: Readers = Readers(),
  ready_lanes: Deque<Text> = Deque(),
  events: List<Event> = [],
}
  // A row's unfinished part is exactly what the open baskets hold of it.
  claim every at, row in @store.rows {
    row.unfinished.sold.units == open_adds(at, :units, @lanes)
      and row.unfinished.sold.cents == open_adds(at, :cents, @lanes)
      and row.unfinished.refunded.units == open_refunds(at, :units, @lanes)
      and row.unfinished.refunded.cents == open_refunds(at, :cents, @lanes)
  }

  claim every _, lane in @lanes { lane.has_started or lane.basket.held.is_empty() }

  claim every _, lane in @lanes {
    every at, _ in lane.basket.held { at < @store.rows.size }
  }

  // A report that's waiting holds up no change, so the two never wait for each other.
  claim every _, reader in @readers.by_name {
    reader.waits_for is none or reader.waiting_to_change.is_empty()
  }

  // Each answer is right for the sales that came before it.
  claim every at, event in @events {
    if event is :answered(_, question, answer, _) {
      is_right(
        question,
        answer,
        total_before(question, @store, @events, :net) + total_sold(question, @events[..at], :net),
      )
    }
  }

  // Sales only change by an event that tells of it.
  claim every method except [restore_item, restore_sale_count, submit] {
    tells_of_each_sale(old self, self)
  }

  // No question is dropped or answered out of turn, and only an `allow` changes one.
  claim every method except [submit, allow] { keeps_questions(old self, self) }

pub fn Engine.new() -> Engine { Engine {} }

// Adds what an earlier run sold and refunded of the item, before this run's first step. Returns
// false if that refunds more than was ever sold.
pub fn Engine.restore_item(edit self, item: Str, tally: Tally) -> Bool {
  require @is_idle()
  claim if tally.sold.includes(tally.refunded) { result }
  claim if result {
    every question: Question, figure: Figure {
      committed_total(question, @store.rows, figure)
        == committed_total(question, old @store.rows, figure)
          + figure_of(question, item, tally, figure)
    }
  }

  @store.restore(item, tally)
}

// Counts that many sales of an earlier run, before this run's first step.
pub fn Engine.restore_sale_count(edit self, count: Size) {
  require @is_idle()
  claim @sale_count == old @sale_count + count and identical(@store, old @store)

  @sale_count += count
}

fn Engine.is_idle(self) -> Bool {
  @lanes.is_empty() and @events.is_empty() and @store.reports.is_empty()
}

// Takes a step that a Script has accepted, runs all that can run, and returns what happened.
pub fn Engine.submit(edit self, take step: Step) -> List<Event> {
  require @events.is_empty()

  // The sales among the events are all that has been committed meanwhile.
  claim @sale_count == old @sale_count + count_sales(result)
  claim every question: Question, figure: Figure {
    committed_total(question, @store.rows, figure)
      == committed_total(question, old @store.rows, figure) + total_sold(question, result, figure)
  }

  // Each answer is right for what was committed at its own moment, though more sales may follow it.
  claim every at, event in result {
    if event is :answered(_, question, answer, _) {
      earlier = committed_total(question, old @store.rows, :net)
      is_right(question, answer, earlier + total_sold(question, result[..at], :net))
    }
  }

  // A name's answers are to the questions that it asked, in order, with their latest allowances.
  claim every name: Text {
    identical(
      questions_answered(name, result) + @unanswered(name),
      questions_after(name, old self, old step),
    )
  }

  match take step {
    :basket(name, action) => {
      edit lane = @lanes.get_or_insert_by(name, () => Lane {})
      lane.queue.push_back(action)
      if lane.queue.size == 1 {
        lane.reports_before = @readers.reports_opened
        @ready_lanes.push_back(name)
      }
    }
    :report(name, action) => {
      @readers.enqueue(name, action)
      if not @readers.named(name).is_waiting() { @run_reader(name) }
    }
    :allow(name, allowance) => if @allow(name, allowance) { @wake_readers() }
  }

  prove every name: Text {
    identical(
      questions_answered(name, @events) + @unanswered(name),
      questions_after(name, old self, old step),
    )
  }

  @run_ready_lanes()
  replace(edit @events, [])
}

fn Engine.run_ready_lanes(edit self) {
  while @ready_lanes.pop_front() is some(name) {
    invariant tells_of_each_sale(old self, self)

    @run_next_step(name)
    @wake_readers()
  }
}

// Gives the name's open report the allowance, and a turn to the lanes that wait to change its rows.
// Returns false if there's no such report, or its bounds are already wider than that.
fn Engine.allow(edit self, name: Str, allowance: Quantity) -> Bool {
  claim result == ((old @store.reports).get(name) is some(open) and fits_within(open, allowance))
  claim every other: Text {
    identical(
      questions_answered(other, @events) + @unanswered(other),
      questions_answered(other, old @events)
        + questions_after(other, old self, :allow(name, allowance)),
    )
  }

  // Nothing changes but that one allowance, and whose turn it is.
  claim identical(@store.rows, old @store.rows) and identical(@lanes, old @lanes)
  claim every other, report in old @store.reports {
    is_changed = result and other == name
    identical(
      @store.reports[other],
      if is_changed { with_allowance(report, allowance) } else { report },
    )
  }

  claim every other, reader in old @readers.by_name {
    is_changed = result and other == name
    identical(
      @readers.named(other),
      if is_changed { reader.with_no_change_waiting() } else { reader },
    )
  }

  claim @ready_lanes.items()
    == (old @ready_lanes).items()
      + if result { (old @readers).named(name).waiting_to_change[..] } else { [] }

  if not @store.reports.has(name) {
    @events.push(:no_open_report(name))
    return false
  }

  if not @store.allow(name, allowance) {
    @events.push(:allowance_refused(name, allowance, @store.reports[name].answer))
    return false
  }

  @events.push(:allowance_changed(name, allowance))
  @readers.make_due(name)
  release(edit @readers.named(name).waiting_to_change, edit @ready_lanes)
  true
}

// Runs the lane's first queued step, unless it has to wait.
fn Engine.run_next_step(edit self, name: Str) {
  spec lane = (old @lanes)[name]

  // Only a commit sells anything, and it sells just this basket.
  claim @sale_count == old @sale_count + if lane.queue[0] is :commit { 1 } else { 0 }
  claim every at, row in old @store.rows {
    sold = if lane.queue[0] is :commit { lane.basket.part_of(at) } else { Tally {} }
    @store.rows[at].committed() == row.committed().plus(sold)
  }

  // The step is taken, once, unless it's a change that has a reason to wait.
  claim queued_steps(name, @lanes)
    == lane.queue.items()[if has_reason_to_wait(old self, name) { 0 } else { 1 }..]

  // A refund that's refused starts its basket, and changes nothing else.
  claim if lane.queue[0] is :change(kind, scan)
      and not must_wait_to_start(old self, name)
      and is_refused(old self, kind, scan) {
    @lanes[name].has_started and identical(@store, old @store) and identical(@readers, old @readers)
  }

  step = @lanes[name].queue[0]
  match step {
    :change(kind, scan) => {
      if @try_start(name) is :waits { return }

      if @too_little_left(kind, scan) is some(left) {
        @refuse(name, scan, left)
      } else if @try_change(name, kind, scan) is :waits {
        return
      }

      prove every at, row in old @store.rows { @store.rows[at].committed() == row.committed() }
    }
    :commit => @commit(name)
    :abort => @roll_back(name)
  }

  @move_on(name)
}

// Drops the step that the lane has taken, and the lane too if it has no more and no open basket.
fn Engine.move_on(edit self, name: Str) {
  proved require @lanes.get(name) is some(taken) and not taken.queue.is_empty()
  claim queued_steps(name, @lanes) == (old @lanes)[name].queue.items()[1..]

  edit lane = @lanes[name]
  lane.queue.pop_front()
  if not lane.queue.is_empty() {
    @ready_lanes.push_front(name)
  } else if not lane.has_started {
    _ = @lanes.swap_remove(name)
  }
}

// Returns what's left of the item, if the change is a refund of more than that.
fn Engine.too_little_left(self, kind: ChangeKind, scan: Scan) -> Amount? {
  claim (result is not none) == is_refused(self, kind, scan)

  if kind is not :refund { return none }
  left = @store.refundable(scan.item)
  if left.includes(scan.amount()) { none } else { left }
}

fn Engine.refuse(edit self, lane: Str, refund: Scan, left: Amount) {
  claim identical(@store, old @store)

  @lanes[lane].has_started = true
  @events.push(:refund_refused(lane, refund, left))
}

// Makes the change, unless the lane has to wait for a report.
fn Engine.try_change(edit self, lane: Str, kind: ChangeKind, scan: Scan) -> Progress {
  proved require @lanes.has(lane) and not is_refused(self, kind, scan)

  claim (result is :waits) == scan_must_wait(old self, lane, kind, scan)
  claim every at, row in old @store.rows { @store.rows[at].committed() == row.committed() }

  // The scan goes into this lane's basket, once, and under its own item.
  spec units = if result is :waits { 0 } else if kind is :void { -scan.units } else { scan.units }
  claim @lanes[lane].has_started == (result is :goes_ahead or (old @lanes)[lane].has_started)
  claim any row in @store.rows { row.item == scan.item }
  claim every at, row in @store.rows {
    before = (old @lanes)[lane].basket.part_of(at)
    after = @lanes[lane].basket.part_of(at)
    scanned = if row.item == scan.item { units } else { 0 }
    if kind is :refund {
      grows_by(before.refunded, after.refunded, scanned, scan.price) and after.sold == before.sold
    } else {
      grows_by(before.sold, after.sold, scanned, scan.price) and after.refunded == before.refunded
    }
  }

  change = Change { kind, at: @store.row_for(scan.item), amount: scan.amount() }
  if @clear_the_way(lane, change) is :waits { return :waits }
  edit scanning = @lanes[lane]
  scanning.has_started = true
  @store.apply(edit scanning.basket, change)
  if kind is :void { @readers.note_cheaper_row(change.at) }
  :goes_ahead
}

fn Engine.commit(edit self, lane: Str) {
  claim identical(@store.reports, old @store.reports)
  claim @lanes[lane].basket.held.is_empty() and not @lanes[lane].has_started
  claim every at, row in old @store.rows {
    @store.rows[at].committed() == row.committed().plus((old @lanes)[lane].basket.part_of(at))
  }

  for at, _ in @lanes[lane].basket.held { @readers.note_cheaper_row(at) }
  sold = @store.commit(replace(edit @lanes[lane].basket, Basket()))
  @lanes[lane].has_started = false
  @sale_count += 1
  @events.push(:committed(lane, @sale_count, sold))
}

fn Engine.roll_back(edit self, lane: Str) {
  claim identical(@store.reports, old @store.reports)
  claim @lanes[lane].basket.held.is_empty() and not @lanes[lane].has_started
  claim @sale_count == old @sale_count
  claim every question: Question, figure: Figure {
    committed_total(question, @store.rows, figure)
      == committed_total(question, old @store.rows, figure)
  }

  for at, _ in @lanes[lane].basket.held { @readers.note_cheaper_row(at) }
  @store.roll_back(replace(edit @lanes[lane].basket, Basket()))
  @lanes[lane].has_started = false
  @events.push(:rolled_back(lane))
}

// Makes the lane wait if its basket has yet to start, and an urgent report is waiting.
fn Engine.try_start(edit self, lane: Str) -> Progress {
  claim (result is :waits) == must_wait_to_start(old self, lane)
  claim result is :waits or identical(self, old self)

  if @lanes[lane].has_started { return :goes_ahead }
  name = @readers.first_waiting_urgent() else return :goes_ahead
  @readers.named(name).waiting_to_start.push(lane)
  if not @readers.is_announced(lane) {
    @readers.named(name).announced_lanes.add(lane)
    @events.push(:basket_waits_to_start(lane, name))
  }

  :waits
}

// Ends the wait that lanes have announced for this report. Those that another report holds back
// say so now, since they get no turn in which to do it.
fn Engine.end_announced_waits(edit self, report: Str) {
  claim differ_only_in_announcements(old @readers, @readers)

  if @readers.named(report).announced_lanes.is_empty() { return }

  ended = replace(edit @readers.named(report).announced_lanes, Set())
  for name in @readers.waiting_urgent() {
    invariant differ_only_in_announcements(old @readers, @readers)
    invariant tells_of_each_sale(old self, self)
    invariant keeps_questions(old self, self)

    for lane in @readers.named(name).waiting_to_start.filter(lane => ended.has(lane)) {
      invariant differ_only_in_announcements(old @readers, @readers)
      invariant tells_of_each_sale(old self, self)
      invariant keeps_questions(old self, self)

      @readers.named(name).announced_lanes.add(lane)
      @events.push(:basket_waits_to_start(lane, name))
    }
  }
}

// Starts over the reports that are in the way of the change, unless the lane has to wait for one.
fn Engine.clear_the_way(edit self, lane: Str, change: Change) -> Progress {
  proved require @lanes.has(lane)
  claim (result is :waits) == must_wait_to_change(old self, lane, change)

  // Only those that are in the way start over, and only if the change then goes ahead.
  claim every name, report in old @store.reports {
    starts_over = result is :goes_ahead and is_in_the_way(report, change, @store.rows)
    identical(@store.reports[name], if starts_over { Report(report.question) } else { report })
  }

  in_the_way = @store.reports_in_the_way(change)
  if in_the_way.first_where(report => @lanes[lane].gives_way_to(@readers.named(report)))
      is some(report) {
    @readers.named(report).waiting_to_change.push(lane)
    @events.push(:basket_waits(lane, report, @store.rows[change.at].item))
    return :waits
  }

  for done, report in in_the_way {
    invariant every name, was in old @store.reports {
      identical(
        @store.reports[name],
        if in_the_way[..done].has(name) { Report(was.question) } else { was },
      )
    }

    // One that isn't waiting reads its rows again at its next step.
    @store.start_report_over(report)
    @readers.make_due(report)
    release(edit @readers.named(report).waiting_to_change, edit @ready_lanes)
    @events.push(:report_starts_over(report, lane))
  }

  :goes_ahead
}

// A report that has started over also waits until it can afford the row that stopped it. Reading
// the rows before that any sooner would only put it in the lanes' way again.
fn Engine.wake_readers(edit self) {
  for name in @readers.take_due(@store.rows) {
    invariant tells_of_each_sale(old self, self)
    invariant keeps_questions(old self, self)

    need = @readers.named(name).waits_for else panic("it was waiting")
    if @store.reports[name].can_read(@store.rows[need.at]) {
      @readers.wake(name)
      @run_reader(name)
    } else {
      @wait_at(name, need.at)
    }
  }
}

// A report that waits holds up no change, so the lanes that were waiting for it get a turn.
fn Engine.wait_at(edit self, name: Str, at: Size) {
  report = @store.reports[name]
  @readers.wait(name, Need { at, measure: report.question.measure, room: report.room() })
  release(edit @readers.named(name).waiting_to_change, edit @ready_lanes)
}

// Runs the reader's steps until it has none left, or has to wait.
fn Engine.run_reader(edit self, name: Str) {
  proved require @readers.is_free(name)

  first_number = @readers.named(name).number
  while not @store.reports.has(name) or @reach_goal(name) is :goes_ahead {
    invariant tells_of_each_sale(old self, self)
    invariant keeps_questions(old self, self)
    invariant @readers.is_free(name)

    if @readers.named(name).queue.is_empty() { break }
    @set_next_goal(name)
  }

  // A report that waits again at once has had no break, but the name's next one is another
  // report.
  if not @readers.named(name).is_waiting() or @readers.named(name).number != first_number {
    @end_announced_waits(name)
  }

  if not @store.reports.has(name) { @readers.remove(name) }
}

// Takes the reader's first queued step, which may open a report.
fn Engine.set_next_goal(edit self, name: Str) {
  proved require @readers.is_free(name)
  claim @readers.is_free(name)

  step = @readers.named(name).queue.pop_front() else panic("it has a step")
  spec opened = opened_by(step)
  goal: Goal = match take step {
    :open(question, priority) => {
      @readers.open(name, priority)
      @store.open_report(name, question)
      :up_to(0)
    }
    :read_items(count) => :up_to(@store.end_of_next_items(name, count))
    :finish => :finish
  }

  @readers.named(name).goal = goal

  prove identical(queued_questions(name, old @readers), opened + queued_questions(name, @readers))
  prove identical(open_question(name, @store), open_question(name, old @store) + opened)
  prove identical(@unanswered(name), (old self).unanswered(name))
  prove every other: Text {
    other == name or identical(open_question(other, @store), open_question(other, old @store))
  }

  prove every other: Text {
    other == name
      or identical(queued_questions(other, @readers), queued_questions(other, old @readers))
  }
}

// Reads as far as the report has been asked to, unless it has to wait on the way.
fn Engine.reach_goal(edit self, name: Str) -> Progress {
  claim result is :goes_ahead
    or (@store.reports.has(name) and is_blocked(@store.reports[name], @store.rows))
  claim if result is :goes_ahead {
    @readers.named(name).waits_for == (old @readers).named(name).waits_for
  } else {
    @readers.named(name).waits_for?.at == @store.reports[name].position
  }

  goal = @readers.named(name).goal
  end = if goal is :up_to(position) { position } else { @store.rows.size }
  @store.read_up_to(name, end)

  at = @store.reports[name].position
  if at < end {
    @wait_at(name, at)
    @events.push(:report_waits(name, @store.rows[at].item))
    return :waits
  }

  release(edit @readers.named(name).waiting_to_start, edit @ready_lanes)
  if goal is :finish {
    question = @store.reports[name].question
    unmet_items = @store.unmet_items(question)
    @events.push(:answered(name, question, @store.finish_report(name), unmet_items))
    release(edit @readers.named(name).waiting_to_change, edit @ready_lanes)
  }

  :goes_ahead
}

fn release(edit waiting: List<Text>, edit ready: Deque<Text>) {
  for lane in take replace(edit waiting, []) { ready.push_back(lane) }
}

spec fn queued_steps(name: Str, lanes: Map<Text, Lane>) -> [BasketStep] {
  if lanes.get(name) is some(lane) { lane.queue.items() } else { [] }
}

spec fn has_reason_to_wait(engine: Engine, lane: Str) -> Bool {
  queued_steps(lane, engine.lanes).first() is some(:change(kind, scan))
    and (must_wait_to_start(engine, lane)
      or (not is_refused(engine, kind, scan) and scan_must_wait(engine, lane, kind, scan)))
}

// It's a refund, and the item has too few units or cents left once every open refund is taken off.
spec fn is_refused(engine: Engine, kind: ChangeKind, scan: Scan) -> Bool {
  kind is :refund and not any at, row in engine.store.rows {
    row.item == scan.item
      and scan.units <= row.committed().net(:units) - open_refunds(at, :units, engine.lanes)
      and scan.units * scan.price
        <= row.committed().net(:cents) - open_refunds(at, :cents, engine.lanes)
  }
}

// The lane's basket has yet to start, and an urgent report is waiting.
spec fn must_wait_to_start(engine: Engine, lane: Str) -> Bool {
  engine.lanes.get(lane) is some(starting)
    and not starting.has_started
    and any _, reader in engine.readers.by_name {
      reader.priority is :urgent and reader.waits_for is not none
    }
}

spec fn scan_must_wait(engine: Engine, lane: Str, kind: ChangeKind, scan: Scan) -> Bool {
  any at, row in engine.store.rows {
    row.item == scan.item
      and must_wait_to_change(engine, lane, Change { kind, at, amount: scan.amount() })
  }
}

// Some report that can't afford the change isn't waiting, and opened before the lane began to.
spec fn must_wait_to_change(engine: Engine, lane: Str, change: Change) -> Bool {
  waiting = engine.lanes.get(lane) else return false
  any name, report in engine.store.reports {
    is_in_the_way(report, change, engine.store.rows)
      and engine.readers.by_name.get(name) is some(reader)
      and reader.waits_for is none
      and reader.number <= waiting.reports_before
  }
}

spec fn grows_by(before: Amount, after: Amount, units: Int, price: Int) -> Bool {
  after.units - before.units == units and after.cents - before.cents == units * price
}

// How much the open baskets have added to the row at `at`.
spec fn open_adds(at: Int, measure: Measure, lanes: Map<Text, Lane>) -> Int {
  lanes.entry_list().sum(lane => lane.value.basket.part_of(at).sold.counted_in(measure))
}

spec fn open_refunds(at: Int, measure: Measure, lanes: Map<Text, Lane>) -> Int {
  lanes.entry_list().sum(lane => lane.value.basket.part_of(at).refunded.counted_in(measure))
}

// What the true answer was before these events, which are the store's latest.
spec fn total_before(question: Question, store: Store, latest: [Event], figure: Figure) -> Int {
  committed_total(question, store.rows, figure) - total_sold(question, latest, figure)
}

spec fn tells_of_each_sale(before: Engine, after: Engine) -> Bool {
  after.sale_count - count_sales(after.events) == before.sale_count - count_sales(before.events)
    and every question: Question, figure: Figure {
      total_before(question, after.store, after.events, figure)
        == total_before(question, before.store, before.events, figure)
    }
}

// The question of the name's open report, and then those that are queued behind it.
pub spec fn Engine.unanswered(self, name: Str) -> [Question] {
  open_question(name, @store) + queued_questions(name, @readers)
}

spec fn open_question(name: Str, store: Store) -> [Question] {
  if store.question_of(name) is some(question) { [question] } else { [] }
}

spec fn queued_questions(name: Str, readers: Readers) -> [Question] {
  reader = readers.by_name.get(name) else return []
  reader.queue.items().flat_map(step => opened_by(step))
}

spec fn opened_by(step: ReportStep) -> [Question] {
  if step is :open(question, _) { [question] } else { [] }
}

pub spec fn questions_in(name: Str, step: Step) -> [Question] {
  if step is :report(asker, action) and asker == name { opened_by(action) } else { [] }
}

// What the name has to be answered once it's been given the step. An `allow` changes just the
// allowance of its open report.
spec fn questions_after(name: Str, engine: Engine, step: Step) -> [Question] {
  if step is :allow(asker, allowance)
      and asker == name
      and engine.store.reports.get(name) is some(report)
      and fits_within(report, allowance) {
    return [Question { ..report.question, allowance }] + queued_questions(name, engine.readers)
  }

  engine.unanswered(name) + questions_in(name, step)
}

spec fn keeps_questions(before: Engine, after: Engine) -> Bool {
  every name: Text {
    identical(
      questions_answered(name, after.events) + after.unanswered(name),
      questions_answered(name, before.events) + before.unanswered(name),
    )
  }
}
