fn bottles(count: u8) -> Amount { Amount { units: count, cents: Int(count) * 100 } }

fn milk(count: u8) -> Line { Line { item: "milk", amount: bottles(count) } }

test "a change is made in place, but only counts once it's committed" {
  var store = Store(), basket = Basket()
  at = store.row_for("milk")
  store.add(edit basket, at, bottles(3))
  store.void(edit basket, at, bottles(1))
  expect store.rows[at].value == bottles(2)
  expect store.committed_lines().is_empty()

  expect store.commit(basket) == [milk(2)]
  expect store.committed_lines() == [milk(2)]
}

test "a rollback leaves what another basket has in the same row" {
  var store = Store(), kept = Basket(), dropped = Basket()
  at = store.row_for("milk")
  store.add(edit dropped, at, bottles(5))
  store.add(edit kept, at, bottles(2))
  store.roll_back(dropped)
  expect store.rows[at].value == bottles(2)

  _ = store.commit(kept)
  expect store.committed_lines() == [milk(2)]
}

test "an item that was all voided isn't sold" {
  var store = Store(), basket = Basket()
  at = store.row_for("milk")
  store.add(edit basket, at, bottles(1))
  store.void(edit basket, at, bottles(1))
  expect store.commit(basket).is_empty()
  expect store.committed_lines().is_empty()
}
