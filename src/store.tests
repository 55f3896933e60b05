import random
import ./amounts { Measure }

fn bottles(count: u8) -> Amount { Amount { units: count, cents: Int(count) * 100 } }

fn milk(sold: u8, refunded: u8 = 0) -> ItemTally {
  ItemTally { item: "milk", tally: Tally { sold: bottles(sold), refunded: bottles(refunded) } }
}

fn add(at: Size, count: u8) -> Change { Change { kind: :add, at, amount: bottles(count) } }

fn void(at: Size, count: u8) -> Change { Change { kind: :void, at, amount: bottles(count) } }

fn refund(at: Size, count: u8) -> Change { Change { kind: :refund, at, amount: bottles(count) } }

fn store_with_milk(count: u8) -> Store {
  var store = Store()
  expect store.restore("milk", milk(count).tally)
  store
}

test "a change is made in place, but only counts once it's committed" {
  var store = Store(), basket = Basket()
  at = store.row_for("milk")
  store.apply(edit basket, add(at, 3))
  store.apply(edit basket, void(at, 1))
  expect store.rows[at].value == Tally { sold: bottles(2) }
  expect store.committed_tallies().is_empty()

  expect store.commit(basket) == [milk(2)]
  expect store.committed_tallies() == [milk(2)]
}

test "a rollback leaves what another basket has in the same row" {
  var store = Store(), kept = Basket(), dropped = Basket()
  at = store.row_for("milk")
  store.apply(edit dropped, add(at, 5))
  store.apply(edit kept, add(at, 2))
  store.roll_back(dropped)
  expect store.rows[at].value == Tally { sold: bottles(2) }

  _ = store.commit(kept)
  expect store.committed_tallies() == [milk(2)]
}

test "an item that was all voided isn't sold" {
  var store = Store(), basket = Basket()
  at = store.row_for("milk")
  store.apply(edit basket, add(at, 1))
  store.apply(edit basket, void(at, 1))
  expect store.commit(basket).is_empty()
  expect store.committed_tallies().is_empty()
}

test "a report reads through an open basket, and stays charged when that rolls back" {
  var store = Store(), basket = Basket()
  store.apply(edit basket, add(store.row_for("milk"), 2))
  store.open_report("sales", Question { measure: :cents, allowance: 200 })
  store.read_up_to("sales", 1)
  store.roll_back(basket)
  expect store.finish_report("sales") == Answer { total: 200, low: 0, high: 200, charged: 200 }
}

test "a read stops at the first row that the report can't afford" {
  var store = Store(), basket = Basket()
  for item in ["milk", "tea", "jam"] { store.apply(edit basket, add(store.row_for(item), 2)) }
  store.open_report("sales", Question { measure: :units, allowance: 5 })
  store.read_up_to("sales", 3)
  expect store.reports["sales"].position == 2
}

test "a change behind a report is charged to it, until its allowance runs out" {
  var store = Store(), basket = Basket()
  at = store.row_for("milk")
  store.open_report("sales", Question { measure: :units, allowance: 4 })
  store.read_up_to("sales", 1)
  store.apply(edit basket, add(at, 3))
  expect store.reports_in_the_way(void(at, 2)) == ["sales"]
  expect store.reports_in_the_way(void(at, 1)).is_empty()

  store.apply(edit basket, void(at, 1))
  _ = store.commit(basket)
  expect store.finish_report("sales") == Answer { total: 0, low: 0, high: 3, charged: 4 }
}

test "a report isn't charged for an item that it doesn't cover" {
  var store = Store(), basket = Basket()
  at = store.row_for("milk")
  store.apply(edit basket, add(at, 1))
  store.open_report("sales", Question { measure: :cents, allowance: 0, items: Set.of(["tea"]) })
  store.read_up_to("sales", 1)
  store.apply(edit basket, add(at, 1))
  expect store.finish_report("sales") == Answer {}
}

test "a report that starts over is in nobody's way" {
  var store = Store()
  at = store.row_for("milk")
  store.open_report("sales", Question { measure: :cents, allowance: 0 })
  store.read_up_to("sales", 1)
  expect store.reports_in_the_way(add(at, 1)) == ["sales"]

  store.start_report_over("sales")
  expect store.reports_in_the_way(add(at, 1)).is_empty()
}

test "an earlier run's refunds are kept apart, and a report is net of them" {
  var store = Store()
  expect store.restore("milk", Tally { sold: bottles(3) })
  expect store.restore("milk", Tally { refunded: bottles(1) })
  expect store.committed_tallies() == [milk(3, refunded: 1)]

  store.open_report("sales", Question { measure: :cents, allowance: 0 })
  store.read_up_to("sales", 1)
  expect store.finish_report("sales") == Answer { total: 200, low: 200, high: 200 }
}

test "what's left to refund counts every basket's open refunds, and no open add" {
  var store = store_with_milk(5), kept = Basket(), dropped = Basket()
  store.apply(edit kept, add(0, 4))
  store.apply(edit kept, refund(0, 1))
  store.apply(edit dropped, refund(0, 2))
  expect store.refundable("milk") == bottles(2)

  store.roll_back(dropped)
  expect store.refundable("milk") == bottles(4)

  expect store.commit(kept) == [milk(4, refunded: 1)]
  expect store.refundable("milk") == bottles(8)
  expect store.refundable("figs").is_zero() and store.rows.size == 1
}

test "a read is charged for a basket's add and its refund, which don't cancel" {
  var store = store_with_milk(5), basket = Basket()
  store.apply(edit basket, add(0, 2))
  store.apply(edit basket, refund(0, 2))
  for allowance in 3..=4 {
    store.open_report("{allowance}", Question { measure: :units, allowance })
    store.read_up_to("{allowance}", 1)
  }

  expect store.reports["3"].position == 0
  expect store.finish_report("4") == Answer { total: 5, low: 3, high: 7, charged: 4 }
}

test "a refund behind a report is charged in full, though the lower bound stops at 0" {
  var store = store_with_milk(3), dropped = Basket(), kept = Basket()
  store.open_report("sales", Question { measure: :units, allowance: 4 })
  store.read_up_to("sales", 1)
  store.apply(edit dropped, refund(0, 2))
  store.roll_back(dropped)
  expect store.reports["sales"].answer == Answer { total: 3, low: 1, high: 3, charged: 2 }
  expect store.reports_in_the_way(refund(0, 3)) == ["sales"]

  store.apply(edit kept, refund(0, 2))
  expect store.finish_report("sales") == Answer { total: 3, low: 0, high: 3, charged: 4 }
}

test "a report goes by its new allowance, unless its bounds are already wider" {
  var store = Store(), basket = Basket()
  store.apply(edit basket, add(store.row_for("milk"), 2))
  store.open_report("sales", Question { measure: :units, allowance: 3 })
  store.read_up_to("sales", 1)
  expect not store.allow("sales", each(0, 1))
  expect store.reports_in_the_way(add(0, 1)).is_empty()

  expect store.allow("sales", 2)
  expect store.reports_in_the_way(add(0, 1)) == ["sales"]

  expect store.allow("sales", 7)
  store.apply(edit basket, add(0, 5))
  expect store.finish_report("sales") == Answer { total: 2, low: 0, high: 7, charged: 7 }
}

test "a report whose charges are over its new allowance affords just what's free" {
  var store = Store(), basket = Basket()
  milk_at = store.row_for("milk")
  tea_at = store.row_for("tea")
  store.open_report("sales", Question { measure: :units, allowance: 9 })
  store.read_up_to("sales", 1)
  store.apply(edit basket, add(milk_at, 2))
  store.apply(edit basket, void(milk_at, 2))
  expect store.allow("sales", 3)
  expect store.reports_in_the_way(add(milk_at, 1)) == ["sales"]

  store.apply(edit basket, add(tea_at, 1))
  store.read_up_to("sales", 2)
  expect store.reports["sales"].position == 1

  _ = store.commit(basket)
  store.read_up_to("sales", 2)
  expect store.finish_report("sales") == Answer { total: 1, low: 1, high: 3, charged: 4 }
}

// What a report has found once it has read on towards `end`, a row at a time.
fn read_plainly(store: Store, report: Report, end: Size) -> (Int, Answer) {
  var answer = report.answer
  for at in report.position..end {
    row = store.rows[at]
    adds = report.question.share(row.item, row.unfinished.sold)
    refunds = report.question.share(row.item, row.unfinished.refunded)
    if answer.charged + adds + refunds > report.question.allowance { return (at, answer) }

    net = report.question.share(row.item, row.value.sold.minus(row.value.refunded))
    answer.total += net
    answer.low += net - adds
    answer.high += net + refunds
    answer.charged += adds + refunds
  }

  (end, answer)
}

test "on a large store that keeps changing, a read finds what it would a row at a time" {
  set_time_limit(120s)
  size = each(15, 16, 17, 300, 4096, 9000, 70_000)
  var store = Store(), basket = Basket(), rng = random.new(u64(size))
  for at in 0..size { expect store.restore("{at}", Tally { sold: bottles(200) }) }

  for round in 0..60 {
    items = Set.of(List.filled_by([0, 0, 3, 40][round % 4], _ => "{rng.below(size + 9)}"))
    measure = Measure.all[rng.below(2)]
    allowance = bottles(u8(rng.below(9))).counted_in(measure)
    store.open_report("r", Question { measure, allowance, items })
    for _ in 0..4 {
      at = store.row_for("{rng.below(size + 9)}")
      change = if at < size and rng.below(3) == 0 { refund(at, 1) } else { add(at, 2) }
      if not store.reports_in_the_way(change).is_empty() { store.start_report_over("r") }
      store.apply(edit basket, change)

      report = copy store.reports["r"]
      count = 1 + rng.below(if items.is_empty() { size } else { items.size })
      unread = List.filled_by(store.rows.size - report.position, i => report.position + i)
      last = unread.filter(i => report.question.covers(store.rows[i].item)).get(count - 1)
      end = store.end_of_next_items("r", count)
      expect end == (last.map(i => i + 1) else store.rows.size)

      expected = read_plainly(store, report, end)
      store.read_up_to("r", end)
      expect (store.reports["r"].position, store.reports["r"].answer) == expected
    }

    ended = replace(edit basket, Basket())
    if rng.below(2) == 0 { _ = store.commit(ended) } else { store.roll_back(ended) }
    (_, answer) = read_plainly(store, store.reports["r"], store.rows.size)
    store.read_up_to("r", store.rows.size)
    expect store.finish_report("r") == answer
  }
}
