// Remembers what long spans of rows add up to, so that a report needn't visit those that haven't
// changed.
import ./amounts { Measure }
import ./rows { Reading, Row }

// A span is one row, or else is made of this many spans of the next width down.
const parts_per_span = 16

// Subtotals are kept for spans of four widths, but not for single rows.
const kept_widths = List.filled_by(4, level => parts_per_span.pow(level + 1))
pub const widest_span = kept_widths[kept_widths.size - 1]

pub type Width = Int where it == 1 or kept_widths.has(it)

// A span starts at a multiple of its width, so a row is in just one of each width.
pub data Span { start: Size, width: Width }

pub fn Span.end(self) -> Int { @start + @width }

// Returns the width of the span's parts, or none if it's just one row.
pub fn Span.part_width(self) -> Width? {
  if @width == 1 { none } else { @width / parts_per_span }
}

// Returns the widest span at `start` that stops by `end`, and is no wider than `widest`.
pub fn span_at(start: Size, end: Size, widest: Width) -> Span {
  require start < end
  claim result.start == start and is_within(result, end)

  var span = Span { start, width: widest }
  while (span.end() > end or start % span.width != 0) and span.part_width() is some(width) {
    span.width = width
  }

  span
}

pub type Subtotals { known: Map<(Span, Measure), Reading> = Map() }
  claim every key, _ in @known { key.0.width > 1 and key.0.start % key.0.width == 0 }

pub fn Subtotals.new() -> Subtotals { Subtotals {} }

pub fn Subtotals.read(edit self, span: Span, measure: Measure, rows: [Row]) -> Reading {
  proved require @are_right_for(rows) and is_within(span, rows.size)
  claim @are_right_for(rows) and is_sum_of(result, measure, rows[span.start..span.end()])

  width = span.part_width() else return rows[span.start].reading(measure)
  if @known.get((span, measure)) is some(reading) { return reading }

  var sum = Reading {}, start = span.start
  while start < span.end() {
    invariant span.start <= start <= span.end() and start % width == 0
    invariant @are_right_for(rows) and is_sum_of(sum, measure, rows[span.start..start])

    sum = sum.plus(@read(Span { start, width }, measure, rows))
    start += width
  }

  @known[(span, measure)] = sum
  sum
}

// This has to be called for each row that changes.
pub fn Subtotals.forget(edit self, at: Size) {
  claim every key, reading in @known {
    (old @known).get(key) == reading and not (key.0.start <= at < key.0.end())
  }

  if @known.is_empty() { return }

  for done, width in kept_widths {
    invariant every key, reading in @known {
      (old @known).get(key) == reading
        and not (kept_widths[..done].has(key.0.width) and key.0.start == at - at % key.0.width)
    }

    span = Span { start: at - at % width, width }
    @known.swap_remove((span, :units))
    @known.swap_remove((span, :cents))
  }
}

// No subtotal is out of date.
pub spec fn Subtotals.are_right_for(self, rows: [Row]) -> Bool {
  every key, reading in @known {
    (span, measure) = key
    is_within(span, rows.size) and is_sum_of(reading, measure, rows[span.start..span.end()])
  }
}

pub spec fn is_within(span: Span, end: Int) -> Bool {
  span.start % span.width == 0 and span.end() <= end
}

pub spec fn is_sum_of(reading: Reading, measure: Measure, rows: [Row]) -> Bool {
  reading.low == rows.sum(row => row.value.net(measure) - row.unfinished.sold.counted_in(measure))
    and reading.adds == rows.sum(row => row.unfinished.sold.counted_in(measure))
    and reading.refunds == rows.sum(row => row.unfinished.refunded.counted_in(measure))
}
