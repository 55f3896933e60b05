// Runs the steps of baskets. A change goes ahead once its basket may start, and no report is in its
// way. A commit or an abort always does.
part of engine

// The open basket of one name. The first of its queued steps is the one that's waiting.
// `reports_before` is how many reports had been opened when that queue formed. A basket that a
// refused refund has started holds nothing.
type Lane {
  basket: Basket = Basket(),
  has_started: Bool = false,
  queue: Deque<BasketStep> = Deque(),
  reports_before: Size = 0,
}

// A lane only waits for a report that isn't waiting itself, and opened before the lane began to.
fn Lane.gives_way_to(self, reader: Reader) -> Bool {
  not reader.is_waiting() and reader.number <= @reports_before
}

fn Engine.run_ready_lanes(edit self) {
  while @ready_lanes.pop_front() is some(name) {
    invariant tells_of_each_sale(old self, self)

    @run_next_step(name)
    @wake_readers()
  }
}

// Runs the lane's first queued step, unless it has to wait.
fn Engine.run_next_step(edit self, name: Str) {
  spec lane = (old @lanes)[name]

  // Only a commit sells anything, and it sells just this basket.
  claim @sale_count == old @sale_count + if lane.queue[0] is :commit { 1 } else { 0 }
  claim every at, row in old @store.rows {
    sold = if lane.queue[0] is :commit { lane.basket.part_of(at) } else { Tally {} }
    @store.rows[at].committed() == row.committed().plus(sold)
  }

  // The step is taken, once, unless it's a change that has a reason to wait.
  claim queued_steps(name, @lanes)
    == lane.queue.items()[if has_reason_to_wait(old self, name) { 0 } else { 1 }..]

  // A refund that's refused starts its basket, and changes nothing else.
  claim if lane.queue[0] is :change(kind, scan)
      and not must_wait_to_start(old self, name)
      and is_refused(old self, kind, scan) {
    @lanes[name].has_started and identical(@store, old @store) and identical(@readers, old @readers)
  }

  step = @lanes[name].queue[0]
  match step {
    :change(kind, scan) => {
      if @try_start(name) is :waits { return }

      if @too_little_left(kind, scan) is some(left) {
        @refuse(name, scan, left)
      } else if @try_change(name, kind, scan) is :waits {
        return
      }

      prove every at, row in old @store.rows { @store.rows[at].committed() == row.committed() }
    }
    :commit => @commit(name)
    :abort => @roll_back(name)
  }

  @move_on(name)
}

// Drops the step that the lane has taken, and the lane too if it has no more and no open basket.
fn Engine.move_on(edit self, name: Str) {
  proved require @lanes.get(name) is some(taken) and not taken.queue.is_empty()
  claim queued_steps(name, @lanes) == (old @lanes)[name].queue.items()[1..]

  edit lane = @lanes[name]
  lane.queue.pop_front()
  if not lane.queue.is_empty() {
    @ready_lanes.push_front(name)
  } else if not lane.has_started {
    _ = @lanes.swap_remove(name)
  }
}

// Returns what's left of the item, if the change is a refund of more than that.
fn Engine.too_little_left(self, kind: ChangeKind, scan: Scan) -> Amount? {
  claim (result is not none) == is_refused(self, kind, scan)

  if kind is not :refund { return none }
  left = @store.refundable(scan.item)
  if left.includes(scan.amount()) { none } else { left }
}

fn Engine.refuse(edit self, lane: Str, refund: Scan, left: Amount) {
  claim identical(@store, old @store)

  @lanes[lane].has_started = true
  @events.push(:refund_refused(lane, refund, left))
}

// Makes the change, unless the lane has to wait for a report.
fn Engine.try_change(edit self, lane: Str, kind: ChangeKind, scan: Scan) -> Progress {
  proved require @lanes.has(lane) and not is_refused(self, kind, scan)

  claim (result is :waits) == scan_must_wait(old self, lane, kind, scan)
  claim every at, row in old @store.rows { @store.rows[at].committed() == row.committed() }

  // The scan goes into this lane's basket, once, and under its own item.
  spec units = if result is :waits { 0 } else if kind is :void { -scan.units } else { scan.units }
  claim @lanes[lane].has_started == (result is :goes_ahead or (old @lanes)[lane].has_started)
  claim any row in @store.rows { row.item == scan.item }
  claim every at, row in @store.rows {
    before = (old @lanes)[lane].basket.part_of(at)
    after = @lanes[lane].basket.part_of(at)
    scanned = if row.item == scan.item { units } else { 0 }
    if kind is :refund {
      grows_by(before.refunded, after.refunded, scanned, scan.price) and after.sold == before.sold
    } else {
      grows_by(before.sold, after.sold, scanned, scan.price) and after.refunded == before.refunded
    }
  }

  change = Change { kind, at: @store.row_for(scan.item), amount: scan.amount() }
  if @clear_the_way(lane, change) is :waits { return :waits }
  edit scanning = @lanes[lane]
  scanning.has_started = true
  @store.apply(edit scanning.basket, change)
  if kind is :void { @readers.note_cheaper_row(change.at) }
  :goes_ahead
}

// Starts over the reports that are in the way of the change, unless the lane has to wait for one.
fn Engine.clear_the_way(edit self, lane: Str, change: Change) -> Progress {
  proved require @lanes.has(lane)
  claim (result is :waits) == must_wait_to_change(old self, lane, change)

  // Only those that are in the way start over, and only if the change then goes ahead.
  claim every name, report in old @store.reports {
    starts_over = result is :goes_ahead and is_in_the_way(report, change, @store.rows)
    identical(@store.reports[name], if starts_over { Report(report.question) } else { report })
  }

  in_the_way = @store.reports_in_the_way(change)
  if in_the_way.first_where(report => @lanes[lane].gives_way_to(@readers.named(report)))
      is some(report) {
    @readers.named(report).waiting_to_change.push(lane)
    @events.push(:basket_waits(lane, report, @store.rows[change.at].item))
    return :waits
  }

  for done, report in in_the_way {
    invariant every name, was in old @store.reports {
      identical(
        @store.reports[name],
        if in_the_way[..done].has(name) { Report(was.question) } else { was },
      )
    }

    // One that isn't waiting reads its rows again at its next step.
    @store.start_report_over(report)
    @readers.make_due(report)
    release(edit @readers.named(report).waiting_to_change, edit @ready_lanes)
    @events.push(:report_starts_over(report, lane))
  }

  :goes_ahead
}

fn Engine.commit(edit self, lane: Str) {
  claim identical(@store.reports, old @store.reports)
  claim @lanes[lane].basket.held.is_empty() and not @lanes[lane].has_started
  claim every at, row in old @store.rows {
    @store.rows[at].committed() == row.committed().plus((old @lanes)[lane].basket.part_of(at))
  }

  for at, _ in @lanes[lane].basket.held { @readers.note_cheaper_row(at) }
  sold = @store.commit(replace(edit @lanes[lane].basket, Basket()))
  @lanes[lane].has_started = false
  @sale_count += 1
  @events.push(:committed(lane, @sale_count, sold))
}

fn Engine.roll_back(edit self, lane: Str) {
  claim identical(@store.reports, old @store.reports)
  claim @lanes[lane].basket.held.is_empty() and not @lanes[lane].has_started
  claim @sale_count == old @sale_count
  claim every question: Question, figure: Figure {
    committed_total(question, @store.rows, figure)
      == committed_total(question, old @store.rows, figure)
  }

  for at, _ in @lanes[lane].basket.held { @readers.note_cheaper_row(at) }
  @store.roll_back(replace(edit @lanes[lane].basket, Basket()))
  @lanes[lane].has_started = false
  @events.push(:rolled_back(lane))
}

fn release(edit waiting: List<Text>, edit ready: Deque<Text>) {
  for lane in take replace(edit waiting, []) { ready.push_back(lane) }
}
