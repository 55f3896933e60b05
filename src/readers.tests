import ./amounts { Amount, Tally }

fn Readers.add_waiting(edit self, name: Str, need: Need, priority: Priority = :lanes_first) {
  @enqueue(name, :finish)
  @open(name, priority)
  @wait(name, need)
}

test "a report is due once, when its own row is cheap enough in its own measure" {
  var tea = Row("tea"), readers = Readers()
  tea.add(Tally { sold: Amount { units: 2, cents: 10 } })
  readers.add_waiting("fits", Need { at: 0, measure: :cents, room: 10 })
  readers.add_waiting("short", Need { at: 0, measure: :cents, room: 9 })
  readers.add_waiting("units", Need { at: 0, measure: :units, room: 2 })
  readers.add_waiting("other", Need { at: 1, measure: :cents, room: 10 })

  readers.note_cheaper_row(0)
  expect readers.take_due([tea]) == ["fits", "units"]

  readers.note_cheaper_row(0)
  for name in ["short", "short", "fits"] { readers.make_due(name) }
  expect readers.take_due([tea]) == ["short"]
}

test "an urgent report that's waiting takes over the rank of a reader that's removed" {
  var readers = Readers()
  for name in ["u", "v", "w"] {
    readers.add_waiting(name, Need { at: 0, measure: :cents, room: 0 }, :urgent)
  }

  readers.make_due("u")
  expect readers.take_due([]) == ["u"] and readers.first_waiting_urgent() == "u"

  readers.wake("u")
  expect readers.waiting_urgent() == ["v", "w"]

  readers.remove("u")
  expect readers.waiting_urgent() == ["w", "v"]
}
