import ./reports { Question }
import ./rows { Reading }

// Each item is named after its row.
const nine_rows = List.filled_by(9, at => Row("{at}"))

fn open_report(edit index: ReadIndex, edit open: Map<Text, Report>, items: [Text]) {
  slot = open.size
  report = Report(Question { measure: :units, allowance: 0, items: Set.of(items) })
  index.open(report)
  open["r{slot}"] = report
  if items.is_empty() { return }

  positions = Map.of_pairs(List.filled_by(9, at => ("{at}", Size(at))))
  index.catch_up(slot, report, nine_rows, positions)
}

fn read_to(edit index: ReadIndex, edit open: Map<Text, Report>, slot: Size, end: Size) {
  edit report = open.value_at(slot)
  from = report.position
  report.read_to(end, Reading {})
  index.note_move(slot, from, report)
}

test "a report on the whole store is found for just the rows that it has passed" {
  var index = ReadIndex(), open = Map<Text, Report>()
  for slot in 0..3 {
    open_report(edit index, edit open, items: [])
    read_to(edit index, edit open, slot, end: slot)
  }

  expect index.readers_of(0) == [1, 2] and index.readers_of(1) == [2]
  expect index.readers_of(2).is_empty()

  index.close(0, open, proof_only(nine_rows))
  expect index.readers_of(0) == [1, 0] and index.readers_of(1) == [0]
}

test "a report is unlisted from a row that it hasn't read, until it moves" {
  var index = ReadIndex(), open = Map<Text, Report>()
  for slot in 0..2 {
    open_report(edit index, edit open, items: ["{slot}", "5"])
    read_to(edit index, edit open, slot, end: 3)
  }

  for at in 0..9 { index.unlist_unread(at, open) }
  expect index.readers_of(1) == [1] and index.readers_of(each(2, 5)).is_empty()

  read_to(edit index, edit open, slot: 1, end: 9)
  expect index.readers_of(5) == [1]

  index.close(0, open, proof_only(nine_rows))
  expect index.readers_of(0).is_empty() and index.readers_of(each(1, 5)) == [0]
}
