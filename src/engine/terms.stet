// The terms that the engine's claims are stated in. They're written apart from its code, to check
// it.
part of engine

spec fn queued_steps(name: Str, lanes: Map<Text, Lane>) -> [BasketStep] {
  if lanes.get(name) is some(lane) { lane.queue.items() } else { [] }
}

spec fn has_reason_to_wait(engine: Engine, lane: Str) -> Bool {
  queued_steps(lane, engine.lanes).first() is some(:change(kind, scan))
    and (must_wait_to_start(engine, lane)
      or (not is_refused(engine, kind, scan) and scan_must_wait(engine, lane, kind, scan)))
}

// It's a refund, and the item has too few units or cents left once every open refund is taken off.
spec fn is_refused(engine: Engine, kind: ChangeKind, scan: Scan) -> Bool {
  kind is :refund and not any at, row in engine.store.rows {
    row.item == scan.item
      and scan.units <= row.committed().net(:units) - open_refunds(at, :units, engine.lanes)
      and scan.units * scan.price
        <= row.committed().net(:cents) - open_refunds(at, :cents, engine.lanes)
  }
}

// The lane's basket has yet to start, and an urgent report is waiting.
spec fn must_wait_to_start(engine: Engine, lane: Str) -> Bool {
  engine.lanes.get(lane) is some(starting)
    and not starting.has_started
    and any _, reader in engine.readers.by_name {
      reader.priority is :urgent and reader.waits_for is not none
    }
}

spec fn scan_must_wait(engine: Engine, lane: Str, kind: ChangeKind, scan: Scan) -> Bool {
  any at, row in engine.store.rows {
    row.item == scan.item
      and must_wait_to_change(engine, lane, Change { kind, at, amount: scan.amount() })
  }
}

// Some report that can't afford the change isn't waiting, and opened before the lane began to.
spec fn must_wait_to_change(engine: Engine, lane: Str, change: Change) -> Bool {
  waiting = engine.lanes.get(lane) else return false
  any name, report in engine.store.reports {
    is_in_the_way(report, change, engine.store.rows)
      and engine.readers.by_name.get(name) is some(reader)
      and reader.waits_for is none
      and reader.number <= waiting.reports_before
  }
}

spec fn grows_by(before: Amount, after: Amount, units: Int, price: Int) -> Bool {
  after.units - before.units == units and after.cents - before.cents == units * price
}

// How much the open baskets have added to the row at `at`.
spec fn open_adds(at: Int, measure: Measure, lanes: Map<Text, Lane>) -> Int {
  lanes.entry_list().sum(lane => lane.value.basket.part_of(at).sold.counted_in(measure))
}

spec fn open_refunds(at: Int, measure: Measure, lanes: Map<Text, Lane>) -> Int {
  lanes.entry_list().sum(lane => lane.value.basket.part_of(at).refunded.counted_in(measure))
}

// What the true answer was before these events, which are the store's latest.
spec fn total_before(question: Question, store: Store, latest: [Event], figure: Figure) -> Int {
  committed_total(question, store.rows, figure) - total_sold(question, latest, figure)
}

spec fn tells_of_each_sale(before: Engine, after: Engine) -> Bool {
  after.sale_count - count_sales(after.events) == before.sale_count - count_sales(before.events)
    and every question: Question, figure: Figure {
      total_before(question, after.store, after.events, figure)
        == total_before(question, before.store, before.events, figure)
    }
}

// The question of the name's open report, and then those that are queued behind it.
pub spec fn Engine.unanswered(self, name: Str) -> [Question] {
  open_question(name, @store) + queued_questions(name, @readers)
}

spec fn open_question(name: Str, store: Store) -> [Question] {
  if store.question_of(name) is some(question) { [question] } else { [] }
}

spec fn queued_questions(name: Str, readers: Readers) -> [Question] {
  reader = readers.by_name.get(name) else return []
  reader.queue.items().flat_map(step => opened_by(step))
}

spec fn opened_by(step: ReportStep) -> [Question] {
  if step is :open(question, _) { [question] } else { [] }
}

pub spec fn questions_in(name: Str, step: Step) -> [Question] {
  if step is :report(asker, action) and asker == name { opened_by(action) } else { [] }
}

// What the name has to be answered once it's been given the step. An `allow` changes just the
// allowance of its open report.
spec fn questions_after(name: Str, engine: Engine, step: Step) -> [Question] {
  if step is :allow(asker, allowance)
      and asker == name
      and engine.store.reports.get(name) is some(report)
      and fits_within(report, allowance) {
    return [Question { ..report.question, allowance }] + queued_questions(name, engine.readers)
  }

  engine.unanswered(name) + questions_in(name, step)
}

spec fn keeps_questions(before: Engine, after: Engine) -> Bool {
  every name: Text {
    identical(
      questions_answered(name, after.events) + after.unanswered(name),
      questions_answered(name, before.events) + before.unanswered(name),
    )
  }
}
