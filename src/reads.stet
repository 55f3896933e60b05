// Moves a report on through the rows, as far as it can afford, without visiting each one.
import ./reports {
  Question, Report, can_afford, cost_of_reading, current_total, has_counted, highest_total,
  lowest_total,
}
import ./rows { Reading, Row }
import ./subtotals { Subtotals, Width, is_sum_of, span_at, widest_span }

// A report can afford each row of a span in turn just when it can afford their sum.
pub fn read_every_row(edit report: Report, end: Size, rows: [Row], edit sums: Subtotals) {
  proved require report.question.items.is_empty() and sums.are_right_for(rows)
  proved require max(report.position, end) <= rows.size
  claim has_read_on(old report, report, rows) and sums.are_right_for(rows)
  claim report.position >= end or is_blocked(report, rows)

  var widest: Width = widest_span
  while report.position < end {
    invariant has_read_on(old report, report, rows) and sums.are_right_for(rows)

    span = span_at(report.position, end, widest)
    found = sums.read(span, report.question.measure, rows)
    proof whole_store_reads_sums(report.question, found, rows[span.start..span.end()])
    if found.cost() <= report.room() {
      report.read_to(span.end(), found)
    } else {
      widest = span.part_width() else return
    }
  }
}

// `unread` has the rows ahead of the report that it covers, in order.
pub fn read_named_rows(edit report: Report, end: Size, rows: [Row], unread: [Size]) {
  proved require not report.question.items.is_empty() and max(report.position, end) <= rows.size
  proved require are_rows_of(report.question.items, unread, rows, report.position)
  claim has_read_on(old report, report, rows)
  claim report.position >= end or is_blocked(report, rows)

  for done, at in unread {
    invariant has_read_on(old report, report, rows)
    invariant are_rows_of(report.question.items, unread[done..], rows, report.position)

    if at >= end { break }
    skip_to(edit report, at, rows)
    found = rows[at].reading(report.question.measure)
    if found.cost() > report.room() { return }
    report.read_to(at + 1, found)
  }

  if report.position < end { skip_to(edit report, end, rows) }
}

// Passes rows that the report doesn't cover.
fn skip_to(edit report: Report, end: Size, rows: [Row]) {
  proved require report.position <= end <= rows.size
  proved require every at in report.position..end { not report.question.covers(rows[at].item) }
  claim has_read_on(old report, report, rows) and report.position == end

  report.read_to(end, Reading {})
}

// The report can't afford the next row.
pub spec fn is_blocked(report: Report, rows: [Row]) -> Bool {
  row = rows.get(report.position) else return false
  not can_afford(report, cost_of_reading(report.question, row))
}

// The report has counted, and been charged for, just the rows that it has passed.
spec fn has_read_on(before: Report, after: Report, rows: [Row]) -> Bool {
  if not (before.position <= after.position <= rows.size) { return false }

  passed = rows[before.position..after.position]
  identical(after.question, before.question)
    and has_counted(before, after, passed)
    and after.answer.charged
      == before.answer.charged + passed.sum(row => cost_of_reading(before.question, row))
}

proof fn whole_store_reads_sums(question: Question, found: Reading, rows: [Row]) {
  require question.items.is_empty() and is_sum_of(found, question.measure, rows)
  claim lowest_total(question, rows) == found.low
  claim current_total(question, rows) == found.low + found.adds
  claim highest_total(question, rows) == found.low + found.adds + found.refunds
  claim rows.sum(row => cost_of_reading(question, row)) == found.adds + found.refunds
}

// `found` has just the items' rows from `start` on, in order.
pub spec fn are_rows_of(items: Set<Text>, found: [Size], rows: [Row], start: Size) -> Bool {
  is_rising(found)
    and (every at in found { start <= at < rows.size and items.has(rows[at].item) })
    and every at in start..rows.size {
      if items.has(rows[at].item) { found.has(at) }
    }
}

spec fn is_rising(positions: [Size]) -> Bool {
  every j in 0..positions.size {
    every i in 0..j { positions[i] < positions[j] }
  }
}
