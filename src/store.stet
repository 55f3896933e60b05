// The store in memory: a row for each item, the baskets that change the rows, and the reports
// that read them. It says what may happen now, and leaves any waiting to its caller.
//
// A report goes through the rows in order. Its result is as if it had visited each one, but three
// modules save it the time:
// - reads.stet moves it on, and stops at the first row that it can't afford. A report on the whole
//   store goes by spans of rows, and one that names items goes straight from one to the next.
// - subtotals.stet keeps the sums of those spans. It's told of each row that changes.
// - read_index.stet keeps the rows of those items. It also finds the reports that have passed a
//   row, which a change is charged to. It's told of each report that opens, moves or closes.
//
// The subtotals and the index hold nothing that couldn't be worked out from `rows` and `reports`.
import ./amounts { Amount, ItemTally, Quantity, Tally }
import ./read_index { ReadIndex, has_no_repeats }
import ./reads { is_blocked, read_every_row, read_named_rows }
import ./reports {
  Answer, Change, Figure, Question, Report, can_afford, committed_total, cost_of_reading,
  current_total, figure_of, fits_within, has_counted, has_firm_bounds, highest_total, is_charged,
  lowest_total, overlap, total_of, with_allowance, worth,
}
import ./rows { Row }
import ./subtotals { Subtotals }

// A checkout transaction. `held` is what it has in each row, which a rollback has to take out.
// Adds commute, and so do refunds that fit together, so baskets share rows and never wait for each
// other.
pub unique type Basket { pub readonly held: Map<Size, Tally> }

pub fn Basket.new() -> Basket { Basket { held: Map() } }

pub spec fn Basket.part_of(self, at: Int) -> Tally { @held.get(at) else Tally {} }

// A row keeps its position for as long as the store is open.
pub type Store {
  pub readonly rows: List<Row>,
  positions: Map<Text, Size>,
  pub readonly reports: Map<Text, Report>,
  index: ReadIndex = ReadIndex(),
  subtotals: Subtotals = Subtotals(),
}
  claim every _, report in @reports { has_firm_bounds(report, @rows) }

  // Each item has one row.
  claim every item, at in @positions { at < @rows.size and @rows[at].item == item }
  claim every at, row in @rows { @positions.get(row.item) == at }

  // The subtotals and the index are never out of date.
  claim @subtotals.are_right_for(@rows)
  claim @index.is_right_for(@reports, @rows)

  // An open report stays open, on the same question, until it's finished or given a new allowance.
  claim every method except [open_report, allow, finish_report] {
    every name: Text { identical(@question_of(name), (old self).question_of(name)) }
  }

pub fn Store.new() -> Store { Store { rows: [], positions: Map(), reports: Map() } }

// Returns the position of the item's row, which is put at the end if the item is new.
pub fn Store.row_for(edit self, item: Str) -> Size {
  claim result < @rows.size and @rows[result].item == item
  claim @rows == old @rows or @rows == old @rows + [Row(item)]
  claim every question: Question, figure: Figure {
    committed_total(question, @rows, figure) == committed_total(question, old @rows, figure)
      and current_total(question, @rows) == current_total(question, old @rows)
  }

  if @positions.get(item) is some(at) { return at }
  at = @rows.size
  @rows.push(Row(item))
  @positions[item] = at
  at
}

// Adds what an earlier run committed. Returns false if that refunds more than was ever sold.
pub fn Store.restore(edit self, item: Str, tally: Tally) -> Bool {
  require @reports.is_empty()
  claim if tally.sold.includes(tally.refunded) { result }
  claim if result {
    every question: Question, figure: Figure {
      committed_total(question, @rows, figure)
        == committed_total(question, old @rows, figure) + figure_of(question, item, tally, figure)
    }
  }

  at = @row_for(item)
  @subtotals.forget(at)
  @rows[at].restore(tally)
}

// Returns what's left of the item to refund. One that the store hasn't met gets no row by this.
pub fn Store.refundable(self, item: Str) -> Amount {
  if @positions.get(item) is some(at) { @rows[at].refundable() } else { Amount {} }
}

// Returns the items that the question names and that have no row, in the order named.
pub fn Store.unmet_items(self, question: Question) -> List<Text> {
  question.items.filter_map(item => if @positions.has(item) { none } else { item })
}

// Returns the names of the reports that have too little allowance left for the change.
pub fn Store.reports_in_the_way(self, change: Change) -> List<Text> {
  claim every name: Text {
    result.has(name) == (@reports.has(name) and is_in_the_way(@reports[name], change, @rows))
  }

  item = @rows[change.at].item
  var slots = @index.readers_of(change.at)
  prove every slot, entry in @reports.entry_list() {
    slots.has(slot) or overlap(entry.value, change, item) == 0
  }

  slots.retain(slot => not @reports.value_at(slot).can_tolerate(change, item))

  // The order decides which report a basket waits for, and which starts over first. It mustn't
  // depend on how the index happens to list them.
  slots.sort()
  prove every slot, entry in @reports.entry_list() {
    slots.has(slot) == is_in_the_way(entry.value, change, @rows)
  }

  slots.map(slot => copy @reports.key_at(slot))
}

// Makes the change, and charges it to each report that it overlaps. No report may be in its way,
// and a basket can only void what it has added, and refund what's left.
pub fn Store.apply(edit self, edit basket: Basket, change: Change) {
  proved require change.kind is not :refund
    or (change.at < @rows.size and @rows[change.at].refundable().includes(change.amount))
  spec held_before = (old basket).held.get(change.at) else Tally {}
  claim has_same_sales(@rows, old @rows)
  claim every question: Question, figure: Figure {
    committed_total(question, @rows, figure) == committed_total(question, old @rows, figure)
  }

  claim match change.kind {
    :add => basket.held[change.at] == held_before.plus(Tally { sold: change.amount })
    :void => basket.held[change.at].plus(Tally { sold: change.amount }) == held_before
    :refund => basket.held[change.at] == held_before.plus(Tally { refunded: change.amount })
  }

  claim every at: Size {
    at == change.at or basket.held.get(at) == (old basket).held.get(at)
  }

  claim every at, row in old @rows {
    follows_basket(row, @rows[at], (old basket).part_of(at), basket.part_of(at))
  }

  claim every question: Question {
    added = worth(question, @rows[change.at].item, change.amount)
    current_total(question, @rows)
      == current_total(question, old @rows) + if change.kind is :add { added } else { -added }
  }

  claim every name, report in old @reports {
    @reports.has(name) and is_charged(report, @reports[name], change, @rows[change.at].item)
  }

  @charge_readers(change)

  @subtotals.forget(change.at)
  edit held = basket.held.get_or_insert(change.at, Tally {})
  match change.kind {
    :add | :refund => {
      held = held.plus(change.tally())
      @rows[change.at].add(change.tally())
    }
    :void => {
      held = held.minus(change.tally())
      @rows[change.at].take_back(change.tally())
    }
  }

  // The change moves just one end of the range that a report's true answer can end up in.
  prove every _, report in old @reports {
    cost = overlap(report, change, @rows[change.at].item)
    highest_total(report.question, @rows[..report.position])
      <= highest_total(report.question, (old @rows)[..report.position])
        + if change.kind is :add { cost } else { 0 }
  }

  prove every _, report in old @reports {
    cost = overlap(report, change, @rows[change.at].item)
    lowest_total(report.question, @rows[..report.position])
      >= lowest_total(report.question, (old @rows)[..report.position])
        - if change.kind is :refund { cost } else { 0 }
  }

  prove every _, report in old @reports {
    lowest_total(report.question, @rows[..report.position]) >= 0
  }
}

fn Store.charge_readers(edit self, change: Change) {
  claim identical(@rows, old @rows)
  claim every name: Text { @reports.has(name) == (old @reports).has(name) }
  claim every name, report in @reports {
    is_charged((old @reports)[name], report, change, @rows[change.at].item)
  }

  @index.unlist_unread(change.at, @reports)
  charge_all(edit @reports, @index.readers_of(change.at), change, @rows[change.at].item)
}

fn charge_all(edit open: Map<Text, Report>, slots: [Size], change: Change, item: Str) {
  proved require has_no_repeats(slots)
  proved require every slot, entry in open.entry_list() {
    slots.has(slot) or overlap(entry.value, change, item) == 0
  }

  claim open.size == (old open).size and every slot, entry in (old open).entry_list() {
    open.key_at(slot) == entry.key and is_charged(entry.value, open.value_at(slot), change, item)
  }

  claim every name: Text { open.has(name) == (old open).has(name) }
  claim every name, report in open { is_charged((old open)[name], report, change, item) }

  for done, slot in slots {
    invariant open.size == (old open).size and every other, entry in (old open).entry_list() {
      open.key_at(other) == entry.key
        and if slots[..done].has(other) {
          is_charged(entry.value, open.value_at(other), change, item)
        } else {
          identical(entry.value, open.value_at(other))
        }
    }

    open.value_at(slot).tolerate(change, item)
  }
}

// Returns what was sold and refunded.
pub fn Store.commit(edit self, take basket: Basket) -> List<ItemTally> {
  claim identical(@reports, old @reports)
  claim @rows.size == (old @rows).size
  claim every at, row in old @rows {
    @rows[at].item == row.item
      and @rows[at].committed() == row.committed().plus((old basket).held.get(at) else Tally {})
  }

  claim every at, row in old @rows {
    follows_basket(row, @rows[at], (old basket).part_of(at), Tally {})
  }

  claim every question: Question, figure: Figure {
    committed_total(question, @rows, figure)
        == committed_total(question, old @rows, figure) + total_of(question, result, figure)
      and current_total(question, @rows) == current_total(question, old @rows)
  }

  var sold = List<ItemTally>()
  for at, tally in basket.held {
    invariant every question: Question, figure: Figure {
      committed_total(question, @rows, figure)
          == committed_total(question, old @rows, figure) + total_of(question, sold, figure)
        and current_total(question, @rows) == current_total(question, old @rows)
    }

    invariant @rows.size == (old @rows).size
    invariant every i, row in old @rows {
      done = if _rest.has(i) { Tally {} } else { basket.held.get(i) else Tally {} }
      @rows[i].item == row.item
        and @rows[i].committed() == row.committed().plus(done)
        and follows_basket(row, @rows[i], done, Tally {})
    }

    @subtotals.forget(at)
    @rows[at].commit(tally)
    if not tally.is_zero() { sold.push(ItemTally { item: @rows[at].item, tally }) }
  }

  sold
}

// This is never charged, because the changes that it takes out already were.
pub fn Store.roll_back(edit self, take basket: Basket) {
  claim identical(@reports, old @reports)
  claim has_same_sales(@rows, old @rows)
  claim every question: Question, figure: Figure {
    committed_total(question, @rows, figure) == committed_total(question, old @rows, figure)
  }

  claim every at, row in old @rows {
    follows_basket(row, @rows[at], (old basket).part_of(at), Tally {})
  }

  for at, tally in basket.held {
    invariant has_same_sales(@rows, old @rows)
    invariant every question: Question, figure: Figure {
      committed_total(question, @rows, figure) == committed_total(question, old @rows, figure)
    }

    invariant every i, row in old @rows {
      follows_basket(
        row,
        @rows[i],
        if _rest.has(i) { Tally {} } else { basket.part_of(i) },
        Tally {},
      )
    }

    @subtotals.forget(at)
    @rows[at].take_back(tally)
  }
}

// Returns all that has been sold and refunded, with no trace of any basket that's open or was
// rolled back.
pub fn Store.committed_tallies(self) -> List<ItemTally> {
  claim every part in result {
    not part.tally.is_zero()
      and any row in @rows { row.item == part.item and row.committed() == part.tally }
  }

  claim every row in @rows {
    row.committed().is_zero() or result.has(ItemTally { item: row.item, tally: row.committed() })
  }

  claim every question: Question, figure: Figure {
    total_of(question, result, figure) == committed_total(question, @rows, figure)
  }

  sold = @rows.map(row => ItemTally { item: row.item, tally: row.committed() })
  sold.filter(part => not part.tally.is_zero())
}

pub fn Store.open_report(edit self, name: Str, take question: Question) {
  require not @reports.has(name)
  claim identical(@reports[name].question, old question)

  report = Report(question)
  @index.open(report)
  @reports[name] = report
}

// Returns false, and changes nothing, if the report's bounds are already wider than that.
pub fn Store.allow(edit self, name: Str, allowance: Quantity) -> Bool {
  claim result == fits_within((old @reports)[name], allowance)
  claim identical(@rows, old @rows)
  claim every other: Text { @reports.has(other) == (old @reports).has(other) }
  claim every other, report in old @reports {
    is_changed = result and other == name
    identical(@reports[other], if is_changed { with_allowance(report, allowance) } else { report })
  }

  @reports[name].allow(allowance)
}

// Returns the position after the next `count` items that the report covers, or after the last row.
pub fn Store.end_of_next_items(self, name: Str, count: Int) -> Size {
  require count >= 1

  slot = @slot_of(name)
  report = @reports.value_at(slot)
  if report.question.covers_all() {
    return report.position + min(count, @rows.size - report.position)
  }

  known = @index.unread(slot, report.position)
  if count <= known.size { return known[count - 1] + 1 }

  newer = @index.new_rows(slot, report, @rows, @positions)
  if newer.get(count - 1 - known.size) is some(last) { last + 1 } else { @rows.size }
}

// Reads on until the report has read the rows before `end`, or gets to one that it can't afford.
pub fn Store.read_up_to(edit self, name: Str, end: Size) {
  require end <= @rows.size
  spec before = (old @reports)[name]
  claim identical(@reports[name].question, before.question)
  claim @reports[name].answer.charged
    == before.answer.charged + @rows[before.position..@reports[name].position].sum(
      row => cost_of_reading(before.question, row)
    )

  claim has_counted(before, @reports[name], @rows[before.position..@reports[name].position])
  claim @reports[name].position >= end or is_blocked(@reports[name], @rows)

  slot = @slot_of(name)
  edit report = @reports.value_at(slot)
  from = report.position
  if report.question.covers_all() {
    read_every_row(edit report, end, @rows, edit @subtotals)
  } else {
    @index.catch_up(slot, report, @rows, @positions)
    read_named_rows(edit report, end, @rows, @index.unread(slot, from))
  }

  @index.note_move(slot, from, report)
}

// The index knows a report by its place in `reports`.
fn Store.slot_of(self, name: Str) -> Size {
  @reports.position(name) else panic("the report is open")
}

pub fn Store.start_report_over(edit self, name: Str) {
  slot = @slot_of(name)
  edit report = @reports.value_at(slot)
  from = report.position
  report.start_over()
  @index.note_move(slot, from, report)
}

// The report has to have read every row, including any that were added after it opened.
pub fn Store.finish_report(edit self, name: Str) -> Answer {
  require @reports.has(name) and @reports[name].position == @rows.size
  spec question = (old @reports)[name].question
  claim result.low <= committed_total(question, @rows, :net) <= result.high
  claim result.high - result.low <= question.allowance
  claim if question.allowance == 0 { result.total == committed_total(question, @rows, :net) }

  answer = @reports[name].answer
  prove answer.low <= committed_total(question, @rows, :net) <= answer.high
  @index.close(@slot_of(name), @reports, proof_only(@rows))
  @reports.swap_remove(name)
  answer
}

pub spec fn Store.question_of(self, name: Str) -> Question? { @reports.get(name)?.question }

pub spec fn is_in_the_way(report: Report, change: Change, rows: [Row]) -> Bool {
  change.at < rows.size and not can_afford(report, overlap(report, change, rows[change.at].item))
}

spec fn has_same_sales(now: [Row], before: [Row]) -> Bool {
  now.size == before.size and every at, row in before {
    now[at].item == row.item and now[at].committed() == row.committed()
  }
}

// The row's unfinished part has changed by just as much as a basket's part of it has.
spec fn follows_basket(before: Row, after: Row, held_before: Tally, held_after: Tally) -> Bool {
  moves_with(before.unfinished.sold, after.unfinished.sold, held_before.sold, held_after.sold)
    and moves_with(
      before.unfinished.refunded, after.unfinished.refunded, held_before.refunded,
      held_after.refunded,
    )
}

spec fn moves_with(before: Amount, after: Amount, part_before: Amount, part_after: Amount) -> Bool {
  after.units - before.units == part_after.units - part_before.units
    and after.cents - before.cents == part_after.cents - part_before.cents
}
