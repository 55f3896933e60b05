// Remembers what long spans of rows add up to, so that a report needn't visit those that haven't
// changed.
import ./amounts { Measure }
import ./rows { Reading, Row }

const parts_per_span = 16
pub const widest_span = 65536

pub type Width = Int where it is 1 | 16 | 256 | 4096 | 65536

// A span starts at a multiple of its width, so a row is in just one of each width.
pub data Span { start: Size, width: Width }

pub fn Span.end(self) -> Int { @start + @width }

// Returns the width of the span's parts, or none if it's just one row.
pub fn Span.part_width(self) -> Width? {
  if @width == 1 { none } else { @width / parts_per_span }
}

// Returns the widest span at `start` that stops by `end`, and is no wider than `widest`.
pub fn span_at(start: Size, end: Size, widest: Width) -> Span {
  var span = Span { start, width: widest }
  while (start % span.width != 0 or span.end() > end) and span.part_width() is some(width) {
    span.width = width
  }

  span
}

pub type Subtotals { known: Map<(Span, Measure), Reading> = Map() }

pub fn Subtotals.new() -> Subtotals { Subtotals {} }

pub fn Subtotals.read(edit self, span: Span, measure: Measure, rows: [Row]) -> Reading {
  width = span.part_width() else return rows[span.start].reading(measure)
  if @known.get((span, measure)) is some(reading) { return reading }

  var sum = Reading {}, start = span.start
  while start < span.end() {
    sum = sum.plus(@read(Span { start, width }, measure, rows))
    start += width
  }

  @known[(span, measure)] = sum
  sum
}

// This has to be called for each row that changes.
pub fn Subtotals.forget(edit self, at: Size) {
  if @known.is_empty() { return }

  for width in [16, 256, 4096, 65536] {
    span = Span { start: at - at % width, width }
    for measure in Measure.all { @known.swap_remove((span, measure)) }
  }
}
