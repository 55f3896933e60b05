// A slow, plain version of README.md's rules for charges and waits, which the engine is tested
// against. It has no rows or running totals: it keeps every scan, and adds them up each time. Where
// README.md leaves open who goes first, it takes turns in the order that the engine does.
import ./entries { Entry, entry_for, worth }
import ./reports { Question }
import ./steps { BasketStep, ReportStep, Step }

// `ahead` are the reports that have been open since before the oldest step of `todo` came. `named`
// is the report that its basket has said it waits to start for, until that one has a break.
data Lane {
  scans: List<Entry> = [],
  was_refused: Bool = false,
  todo: List<BasketStep> = [],
  ahead: List<Text> = [],
  named: Text? = none,
}

// `passed` are the items that it has gone by since it opened or started over. It has been asked to
// go by `goal` of them, or with none, to finish.
data Report {
  question: Question,
  is_urgent: Bool,
  goal: Int? = 0,
  passed: List<Text> = [],
  total: Int = 0,
  low: Int = 0,
  high: Int = 0,
  charged: Int = 0,
  waits_for: Text? = none,
}

fn Report.can_afford(self, cost: Int) -> Bool { cost <= max(@question.allowance - @charged, 0) }

fn Report.cost_of(self, scan: Entry) -> Int {
  if @passed.has(scan.item) { worth([scan], @question).abs() } else { 0 }
}

data Wait { lane: Text, report: Text, is_to_start: Bool }

pub type Model {
  items: List<Text> = [],
  sold: List<Entry> = [],
  sale_count: Int = 0,
  lanes: Map<Text, Lane> = Map(),
  report_steps: Map<Text, List<ReportStep>> = Map(),
  open: Map<Text, Report> = Map(),
  waits: List<Wait> = [],
  turns: List<Text> = [],
  printed: List<Text> = [],
  pub readonly unmet: List<(Text, Text)> = [],  // Each warning so far, as a report and an item.
}

pub fn Model.new() -> Model { Model {} }

// Returns the lines that are printed.
pub fn Model.submit(edit self, step: Step) -> List<Text> {
  match step {
    :basket(name, action) => {
      if @lanes.get_or_insert(name, Lane {}).todo.is_empty() {
        @lanes[name].ahead = @open.keys()
        @turns.push(name)
      }

      @lanes[name].todo.push(action)
    }
    :report(name, action) => {
      @report_steps.get_or_insert(name, []).push(action)
      if not @is_waiting(name) { @run_report(name) }
    }
    :allow(name, allowance) => @allow(name, Int(allowance))
  }

  while not @turns.is_empty() {
    lane = @turns.remove(0)
    while not @lanes[lane].todo.is_empty() and @try_step(lane) {
      @lanes[lane].todo.remove(0)
      @wake_reports()
    }
  }

  replace(edit @printed, [])
}

fn Model.allow(edit self, name: Str, allowance: Int) {
  report = @open.get(name) else {
    @printed.push("{name} has no open report")
    return
  }

  width = report.high - report.low
  if width > allowance {
    @printed.push("{name} can't allow {allowance}: its bounds are already {width} apart")
    return
  }

  @open[name].question.allowance = allowance
  @printed.push("{name} now allows {allowance}")
  @end_waits(name, is_to_start: false)
  @wake_reports()
}

fn Model.is_waiting(self, report: Str) -> Bool { @open.get(report)?.waits_for is not none }

fn Model.unfinished(self, item: Str) -> List<Entry> {
  @lanes.values().flat_map(lane => lane.scans.filter(scan => scan.item == item))
}

// The worth of the item's open adds, and of its open refunds.
fn Model.open_parts(self, item: Str, question: Question) -> (Int, Int) {
  adds = @unfinished(item).filter(scan => not scan.is_refund)
  refunds = @unfinished(item).filter(scan => scan.is_refund)
  (worth(adds, question), -worth(refunds, question))
}

// Returns false if the lane has to wait.
fn Model.try_step(edit self, lane: Str) -> Bool {
  match @lanes[lane].todo[0] {
    :change(kind, scan) => return @try_scan(lane, entry_for(kind, scan))
    :commit => {
      @sale_count += 1
      @printed.push("{lane} commits sale {@sale_count}: {entries.describe(@lanes[lane].scans)}")
      @sold.extend(@lanes[lane].scans)
    }
    :abort => @printed.push("{lane} rolls back")
  }

  @lanes[lane].scans.clear()
  @lanes[lane].was_refused = false
  true
}

fn Model.try_scan(edit self, lane: Str, scan: Entry) -> Bool {
  urgent = @report_steps.keys().filter(name => @is_waiting(name) and @open[name].is_urgent)
  is_new = @lanes[lane].scans.is_empty() and not @lanes[lane].was_refused
  if is_new and urgent.first() is some(report) {
    @waits.push(Wait { lane, report, is_to_start: true })
    @say_who_waits_to_start()
    return false
  }

  left = (@sold + @unfinished(scan.item).filter(other => other.is_refund)).filter(
    other => other.item == scan.item
  )
  if scan.is_refund and (entries.units(left + [scan]) < 0 or entries.cents(left + [scan]) < 0) {
    step = "{scan.item} {-scan.units} {scan.price}"
    @printed.push(
      "{lane} can't refund {step}: units {entries.units(left)}, cents {entries.cents(left)} left"
    )
    @lanes[lane].was_refused = true
    return true
  }

  @items.push_unique(scan.item)
  short = @open.keys().filter(name => not @open[name].can_afford(@open[name].cost_of(scan)))
  ahead = short.filter(name => @lanes[lane].ahead.has(name))
  if ahead.first_where(name => not @is_waiting(name)) is some(report) {
    @waits.push(Wait { lane, report, is_to_start: false })
    @printed.push("{lane} waits for {report}, which has read {scan.item}")
    return false
  }

  for name in short {
    Report { question, is_urgent, goal, waits_for, .. } = @open[name]
    @open[name] = Report { question, is_urgent, goal, waits_for }
    @printed.push("{name} starts over to let {lane} through")
    @end_waits(name, is_to_start: false)
  }

  for _, edit report in @open {
    cost = report.cost_of(scan)
    report.charged += cost
    if scan.units > 0 { report.high += cost }
    if scan.is_refund { report.low -= min(cost, report.low) }
  }

  @lanes[lane].scans.push(scan)
  true
}

fn Model.wake_reports(edit self) {
  for name in @report_steps.keys() {
    item = @open.get(name)?.waits_for else continue
    (adds, refunds) = @open_parts(item, @open[name].question)
    if @open[name].can_afford(adds + refunds) {
      @open[name].waits_for = none
      @run_report(name)
      if not @is_waiting(name) { @note_break(name) }
      @say_who_waits_to_start()
    }
  }
}

fn Model.note_break(edit self, report: Str) {
  for _, edit lane in @lanes {
    if lane.named == report { lane.named = none }
  }
}

fn Model.say_who_waits_to_start(edit self) {
  for report in @report_steps.keys() {
    for wait in @waits.filter(wait => wait.is_to_start and wait.report == report) {
      if @lanes[wait.lane].named is not none { continue }
      @lanes[wait.lane].named = report
      @printed.push("{wait.lane} waits to start, as {report} is urgent")
    }
  }
}

fn Model.run_report(edit self, name: Str) {
  loop {
    if @open.has(name) and not @try_reading(name) { return }
    if @report_steps[name].is_empty() { break }
    match @report_steps[name].remove(0) {
      :open(question, priority) => @open[name] = Report { question, is_urgent: priority is :urgent }
      :read_items(count) => {
        asked_for = @open[name].question.items
        unread = @items[@open[name].passed.size..]
        last = unread.filter(item => asked_for.is_empty() or asked_for.has(item)).get(count - 1)
        @open[name].goal =
          @items.find_where(item => last == item).map(at => at + 1) else @items.size
      }
      :finish => @open[name].goal = none
    }
  }

  if not @open.has(name) { @report_steps.swap_remove(name) }
}

// Returns false if the report has to wait.
fn Model.try_reading(edit self, name: Str) -> Bool {
  var report = @open[name]
  for item in copy @items[report.passed.size..(report.goal else @items.size)] {
    (adds, refunds) = @open_parts(item, report.question)
    if not report.can_afford(adds + refunds) {
      @open[name] = Report { ..report, waits_for: item }
      @printed.push("{name} waits to read {item}")
      @end_waits(name, is_to_start: false)
      return false
    }

    net = worth(@sold.filter(scan => scan.item == item), report.question)
    report.total += net + adds - refunds
    report.low += net - refunds
    report.high += net + adds
    report.charged += adds + refunds
    report.passed.push(item)
  }

  @open[name] = report
  @end_waits(name, is_to_start: true)
  if report.goal is none {
    @printed.push("{name} reports {report.describe()}")
    for item in report.question.items {
      if not @items.has(item) { @unmet.push((name, item)) }
    }

    @open.swap_remove(name)
    @note_break(name)
    for _, edit lane in @lanes { lane.ahead.retain(other => other != name) }
    @end_waits(name, is_to_start: false)
  }

  true
}

fn Report.describe(self) -> Text {
  bounds = "between {@low} and {@high}"
  "{@question.measure.name} {@total}, {bounds}, charged {@charged} of {@question.allowance}"
}

fn Model.end_waits(edit self, report: Str, is_to_start: Bool) {
  ended = @waits.filter(wait => wait.report == report and wait.is_to_start == is_to_start)
  @turns.append(ended.map(wait => wait.lane))
  @waits.retain(wait => not ended.has(wait))
}
