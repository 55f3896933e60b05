// A report's running total, and what has been charged against its allowance.
import ./amounts { Amount, ItemTally, Measure, Quantity, Tally }
import ./rows { Reading, Row }

// What a report asks for. With no items, it covers the whole store.
pub data Question { measure: Measure, allowance: Quantity, items: Set<Text> = Set() }

pub fn Question.covers_all(self) -> Bool { @items.is_empty() }

pub fn Question.covers(self, item: Str) -> Bool { @covers_all() or @items.has(item) }

// How much an amount of the item adds to the total that was asked for.
pub fn Question.share(self, item: Str, amount: Amount) -> Quantity {
  if @covers(item) { amount.counted_in(@measure) } else { 0 }
}

// `total` is the sum of the net values that were read, unfinished changes and all. The committed
// total is at least `low` and at most `high`.
pub data Answer {
  total: Quantity = 0,
  low: Quantity = 0,
  high: Quantity = 0,
  charged: Quantity = 0,
}

pub fn Answer.width(self) -> i128 { @high - @low }

// A report reads the rows in order, and has read those before `position`.
pub type Report {
  pub readonly question: Question,
  pub readonly position: Size = 0,
  pub readonly answer: Answer = Answer {},
}
  claim @answer.low <= @answer.total <= @answer.high
  claim @answer.high - @answer.low <= min(@answer.charged, @question.allowance)

  // Nothing is charged past the allowance, though `allow` can lower that below the charges so far.
  claim every method except [allow] {
    @question.allowance == (old self).question.allowance
      and @answer.charged <= max((old self).answer.charged, @question.allowance)
  }

pub fn Report.new(take question: Question) -> Report { Report { question } }

// Returns false, and changes nothing, if the bounds are already wider than that.
pub fn Report.allow(edit self, allowance: Quantity) -> Bool {
  claim result == fits_within(old self, allowance)
  claim identical(self, if result { with_allowance(old self, allowance) } else { old self })

  if @answer.width() > allowance { return false }
  @question.allowance = allowance
  true
}

// What's free always fits, or a report whose charges are over its allowance could never finish.
pub fn Report.room(self) -> Quantity { max(@question.allowance - @answer.charged, 0) }

pub fn Report.can_read(self, row: Row) -> Bool {
  not @question.covers(row.item) or row.reading(@question.measure).cost() <= @room()
}

// Reads the rows from its position up to `end`, given what those that it covers add up to.
pub fn Report.read_to(edit self, end: Size, found: Reading) {
  require found.cost() <= @room()

  @position = end
  @answer = Answer {
    total: @answer.total + (found.low + found.adds),
    low: @answer.low + found.low,
    high: @answer.high + (found.low + found.cost()),
    charged: @answer.charged + found.cost(),
  }
}

// A basket's change to the row at `at`.
pub data Change { kind: ChangeKind, at: Size, amount: Amount }

pub type ChangeKind = add | void | refund

// What the change puts in its basket, or for a void, takes out.
pub fn Change.tally(self) -> Tally {
  if @kind is :refund { Tally { refunded: @amount } } else { Tally { sold: @amount } }
}

// A change to a row that's still to be read costs nothing yet. It's charged when the row is read,
// if it's unfinished then.
fn Report.charge_for(self, change: Change, item: Str) -> Quantity {
  if change.at < @position { @question.share(item, change.amount) } else { 0 }
}

pub fn Report.can_tolerate(self, change: Change, item: Str) -> Bool {
  @charge_for(change, item) <= @room()
}

pub fn Report.tolerate(edit self, change: Change, item: Str) {
  require @can_tolerate(change, item)
  claim is_charged(old self, self, change, item)

  charge = @charge_for(change, item)
  @answer.charged += charge
  match change.kind {
    :add => @answer.high += charge

    // The bounds already allow for its basket to roll back.
    :void => {}

    // No total is below 0. A bound can get there first, as a rollback doesn't raise it again.
    :refund => @answer.low = max(@answer.low - charge, 0)
  }
}

// Forgets every read, which frees the whole allowance.
pub fn Report.start_over(edit self) {
  @position = 0
  @answer = Answer {}
}

// The terms that claims are stated in. They're written apart from `Question.share`, to check it.

pub spec fn worth(question: Question, item: Str, amount: Amount) -> Int {
  if question.items.size > 0 and not question.items.has(item) { return 0 }
  if question.measure is :units { amount.units } else { amount.cents }
}

pub spec fn net_worth(question: Question, item: Str, tally: Tally) -> Int {
  worth(question, item, tally.sold) - worth(question, item, tally.refunded)
}

// Reports give the net. What's committed and saved has to have the right refunds as well.
pub type Figure = net | refunds

pub spec fn figure_of(question: Question, item: Str, tally: Tally, figure: Figure) -> Int {
  if figure is :net {
    net_worth(question, item, tally)
  } else {
    worth(question, item, tally.refunded)
  }
}

// The total that was asked for, if every open basket were to commit.
pub spec fn current_total(question: Question, rows: [Row]) -> Int {
  rows.sum(row => net_worth(question, row.item, row.value))
}

// The true answer to the question.
pub spec fn committed_total(question: Question, rows: [Row], figure: Figure) -> Int {
  rows.sum(
    row => figure_of(question, row.item, row.value, figure)
      - figure_of(question, row.item, row.unfinished, figure)
  )
}

// The least that the true answer can become, if the open baskets make no more changes.
pub spec fn lowest_total(question: Question, rows: [Row]) -> Int {
  rows.sum(
    row => net_worth(question, row.item, row.value) - worth(question, row.item, row.unfinished.sold)
  )
}

// The most that it can become.
pub spec fn highest_total(question: Question, rows: [Row]) -> Int {
  rows.sum(
    row => net_worth(question, row.item, row.value)
      + worth(question, row.item, row.unfinished.refunded)
  )
}

// What a read has to be charged.
pub spec fn cost_of_reading(question: Question, row: Row) -> Int {
  worth(question, row.item, row.unfinished.sold)
    + worth(question, row.item, row.unfinished.refunded)
}

// What the tallies add to the true answer, once they're sold.
pub spec fn total_of(question: Question, sold: [ItemTally], figure: Figure) -> Int {
  sold.sum(part => figure_of(question, part.item, part.tally, figure))
}

// Rules 1 and 2 of NOTES.md, for an answer whose true total is `truth`.
pub spec fn is_right(question: Question, answer: Answer, truth: Int) -> Bool {
  answer.low <= truth <= answer.high
    and answer.low <= answer.total <= answer.high
    and answer.high - answer.low <= min(answer.charged, question.allowance)
    and if question.allowance == 0 { answer.total == truth }
}

// The bounds hold for the rows that have been read, whichever of the open baskets go on to commit.
pub spec fn has_firm_bounds(report: Report, rows: [Row]) -> Bool {
  report.position <= rows.size
    and report.answer.low <= lowest_total(report.question, rows[..report.position])
    and highest_total(report.question, rows[..report.position]) <= report.answer.high
}

// The total counts all that's read. The upper bound leaves out open refunds, and the lower one open
// adds.
pub spec fn has_counted(before: Report, after: Report, passed: [Row]) -> Bool {
  after.answer.total == before.answer.total + current_total(before.question, passed)
    and after.answer.high == before.answer.high + highest_total(before.question, passed)
    and after.answer.low == before.answer.low + lowest_total(before.question, passed)
}

// What a change has to be charged: all of its worth, if the report has already read its row.
pub spec fn overlap(report: Report, change: Change, item: Str) -> Int {
  if change.at < report.position { worth(report.question, item, change.amount) } else { 0 }
}

pub spec fn can_afford(report: Report, cost: Int) -> Bool {
  cost == 0 or report.answer.charged + cost <= report.question.allowance
}

pub spec fn fits_within(report: Report, allowance: Quantity) -> Bool {
  report.answer.high <= report.answer.low + allowance
}

pub spec fn with_allowance(report: Report, allowance: Quantity) -> Report {
  Report { ..report, question: Question { ..report.question, allowance } }
}

pub spec fn is_charged(before: Report, after: Report, change: Change, item: Str) -> Bool {
  cost = overlap(before, change, item)
  identical(after.question, before.question)
    and after.position == before.position
    and after.answer.charged == before.answer.charged + cost
    and after.answer.total == before.answer.total
    and after.answer.low
      == max(before.answer.low - (if change.kind is :refund { cost } else { 0 }), 0)
    and after.answer.high == before.answer.high + if change.kind is :add { cost } else { 0 }
}
