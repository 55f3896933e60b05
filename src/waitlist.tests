import ./amounts { Amount, Tally }

test "a report is due once, when its own row is cheap enough in its own measure" {
  var tea = Row("tea"), waiting = Waitlist()
  tea.add(Tally { sold: Amount { units: 2, cents: 10 } })
  waiting.add("fits", Need { at: 0, measure: :cents, room: 10 })
  waiting.add("short", Need { at: 0, measure: :cents, room: 9 })
  waiting.add("units", Need { at: 0, measure: :units, room: 2 })
  waiting.add("other", Need { at: 1, measure: :cents, room: 10 })

  waiting.note_cheaper_row(0)
  expect waiting.take_due([tea]).sorted() == ["fits", "units"]

  waiting.note_cheaper_row(0)
  for name in ["short", "short", "fits"] { waiting.make_due(name) }
  expect waiting.take_due([tea]) == ["short"]
}
