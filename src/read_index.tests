test "a report on the whole store is found for just the rows that it has passed" {
  var index = ReadIndex()
  for slot in 0..3 {
    index.open(covers_all: true)
    index.move_to(slot, slot)
  }

  expect index.readers_of(0) == [1, 2] and index.readers_of(1) == [2]
  expect index.readers_of(2).is_empty()

  index.close(0)
  expect index.readers_of(0) == [1, 0] and index.readers_of(1) == [0]
}

test "a report is pruned from a row that it hasn't read, until it moves" {
  var index = ReadIndex()
  for slot in 0..2 {
    index.open(covers_all: false)
    index.name_rows(slot, [slot, 5], rows_known: 9)
    index.move_to(slot, 3)
  }

  for at in 0..9 { index.prune(at) }
  expect index.readers_of(1) == [1] and index.readers_of(each(2, 5)).is_empty()

  index.move_to(1, 9)
  expect index.readers_of(5) == [1]

  index.close(0)
  expect index.readers_of(0).is_empty() and index.readers_of(each(1, 5)) == [0]
}
