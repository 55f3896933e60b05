import ./drawn { Mix }
import ./entries { Entry, entry_for, worth }
import ./model { Model }
import ./reports
import ./scripts { Script }

// Runs the lines, without closing what they leave open, and returns what would be printed.
fn play(lines: [Str]) -> List<Text> {
  var script = Script(), engine = Engine(), printed = List<Text>()
  for line in lines {
    step = script.accept(line) else continue
    printed.append(engine.submit(step).map(event => events.describe(event)))
  }

  printed
}

test "nobody waits while the allowance has room, right up to its last cent" {
  expect play([
    "a add tea 1 60", "r report cents 100", "r read 1", "b add tea 1 40", "b commit", "r finish",
  ])
    == [
      "b commits sale 1: units 1, cents 40",
      "r reports cents 60, between 0 and 100, charged 100 of 100",
    ]
}

test "a report waits for a row that it can't afford, until a void makes it cheap enough" {
  expect play(["a add tea 3 50", "r report cents 100", "r finish", "a void tea 1 50"])
    == ["r waits to read tea", "r reports cents 100, between 0 and 100, charged 100 of 100"]
}

test "a basket waits for a report that can't afford its change, and its later steps queue up" {
  lines = [
    "a add tea 1 50", "a commit",
    "r report units 0", "r read 1",
    "a add tea 1 50", "a commit", "a add jam 1 70", "a abort",
    "b add jam 1 70", "b commit",
    "r finish",
  ]
  expect play(lines) == [
    "a commits sale 1: units 1, cents 50",
    "a waits for r, which has read tea",
    "b commits sale 2: units 1, cents 70",
    "r reports units 2, between 2 and 2, charged 0 of 0",
    "a commits sale 3: units 1, cents 50",
    "a rolls back",
  ]
}

test "a report and a basket that would wait for each other don't, whichever asks first" {
  start = ["a add tea 1 50", "a commit", "a add jam 1 70", "r report cents 0", "r read 1"]
  ending: List<Text> = [
    "r waits to read jam",
    "r starts over to let a through",
    "a commits sale 2: units 2, cents 120",
    "r reports cents 170, between 170 and 170, charged 0 of 0",
  ]
  expect play(start + ["r finish", "a add tea 1 50", "a commit"])[1..] == ending

  printed = play(start + ["a add tea 1 50", "a commit", "r finish"])
  expect printed[1] == "a waits for r, which has read tea" and printed[2..] == ending
}

test "a waiting report that isn't in a basket's way keeps what it has read, and its charges" {
  lines = [
    "a add tea 1 5", "b add jam 3 5",
    "r report units 2", "r finish",
    "s report units 1", "s finish",
    "a add tea 1 5", "a abort", "b abort",
  ]
  expect play(lines) == [
    "r waits to read jam",
    "s waits to read jam",
    "s starts over to let a through",
    "a rolls back",
    "b rolls back",
    "r reports units 1, between 0 and 2, charged 2 of 2",
    "s reports units 0, between 0 and 0, charged 0 of 1",
  ]
}

test "a rollback never waits, and wakes a report that was waiting for it" {
  lines = ["a add tea 1 5", "a add jam 1 5", "r report units 1", "r finish", "a abort"]
  expect play(lines)
    == ["r waits to read jam", "a rolls back", "r reports units 1, between 0 and 1, charged 1 of 1"]
}

test "a read only counts the items that the report covers" {
  lines = [
    "a add tea 1 5",
    "a add jam 1 5",
    "a add oil 1 5",
    "r report units 0 oil jam",
    "r read 1",
  ]
  expect play(lines) == ["r waits to read jam"]
}

test "the next report of a name queues behind one that's waiting" {
  lines = [
    "a add tea 1 5", "r report units 0", "r finish", "r report cents 9", "r finish", "a commit",
  ]
  expect play(lines)[2..] == [
    "r reports units 1, between 1 and 1, charged 0 of 0",
    "r reports cents 5, between 5 and 5, charged 0 of 9",
  ]
}

// Two lanes whose baskets overlap, so that there's always tea in an open one.
fn with_busy_lanes(opening: Str) -> List<Text> {
  var lines: List<Str> = ["a add tea 1 5", opening, "r finish"]
  for _ in 0..50 {
    lines.extend(["b add tea 1 5", "a commit", "a add tea 1 5", "b commit"])
  }

  play(lines)
}

test "busy lanes keep a report waiting, unless it's urgent" {
  printed = with_busy_lanes("r report units 0")
  expect printed[0] == "r waits to read tea" and printed[1..].all(line => line.contains("commits"))

  expect with_busy_lanes("r urgent units 0").first_items(5).join("\n")
    == [
      "r waits to read tea",
      "b waits to start, as r is urgent",
      "a commits sale 1: units 1, cents 5",
      "r reports units 1, between 1 and 1, charged 0 of 0",
      "b commits sale 2: units 1, cents 5",
    ].join("\n")
}

test "a basket says just once that it waits to start, however often the report has to wait" {
  lines = [
    "a add milk 1 100", "b add tea 1 200", "c add jam 1 300",
    "u urgent cents 0", "u read 1", "u read 1", "u read 1", "u finish",
    "m add bread 1 5", "m commit", "n add bread 2 5", "n commit",
    "a commit", "b commit", "c commit",
  ]
  expect play(lines) == [
    "u waits to read milk",
    "m waits to start, as u is urgent",
    "n waits to start, as u is urgent",
    "a commits sale 1: units 1, cents 100",
    "u waits to read tea",
    "b commits sale 2: units 1, cents 200",
    "u waits to read jam",
    "c commits sale 3: units 1, cents 300",
    "u reports cents 600, between 600 and 600, charged 0 of 0",
    "m commits sale 4: units 1, cents 5",
    "n commits sale 5: units 2, cents 10",
  ]
}

test "a basket says so again when it waits for the next report of the same name" {
  lines = [
    "a add milk 1 100",
    "b add tea 1 200",
    "u urgent cents 0 milk",
    "u finish",
    "u urgent cents 0 tea",
    "u finish",
    "n add bread 1 5",
    "n commit",
    "a commit",
    "b commit",
  ]
  expect play(lines) == [
    "u waits to read milk",
    "n waits to start, as u is urgent",
    "a commits sale 1: units 1, cents 100",
    "u reports cents 100, between 100 and 100, charged 0 of 0",
    "u waits to read tea",
    "n waits to start, as u is urgent",
    "b commits sale 2: units 1, cents 200",
    "u reports cents 200, between 200 and 200, charged 0 of 0",
    "n commits sale 3: units 1, cents 5",
  ]
}

test "a basket starts once the urgent report stops waiting, though it hasn't finished" {
  lines = [
    "a add milk 1 100", "b add tea 1 200", "u urgent cents 0", "u read 1", "u read 1",
    "n add bread 1 5", "n commit", "a commit", "b commit", "u finish",
  ]
  expect play(lines) == [
    "u waits to read milk",
    "n waits to start, as u is urgent",
    "a commits sale 1: units 1, cents 100",
    "u waits to read tea",
    "b commits sale 2: units 1, cents 200",
    "n commits sale 3: units 1, cents 5",
    "u reports cents 305, between 305 and 305, charged 0 of 0",
  ]
}

test "of two urgent reports, a basket names the second only once the first has let it go" {
  start = [
    "a add milk 1 1",
    "b add tea 1 1",
    "c add jam 1 1",
    "u urgent units 0 jam",
    "v urgent units 0 milk tea",
    "v read 1",
    "v read 1",
    "n add bread 1 1",
    "n commit",
    "u finish",
    "a commit",
  ]
  expect play(start) == [
    "v waits to read milk",
    "n waits to start, as v is urgent",
    "u waits to read jam",
    "a commits sale 1: units 1, cents 1",
    "v waits to read tea",
  ]
  expect play(start + ["b commit", "c commit"])[5..] == [
    "b commits sale 2: units 1, cents 1",
    "n waits to start, as u is urgent",
    "c commits sale 3: units 1, cents 1",
    "u reports units 1, between 1 and 1, charged 0 of 0",
    "n commits sale 4: units 1, cents 1",
  ]
  expect play(start + ["c commit", "b commit"])[5..] == [
    "c commits sale 2: units 1, cents 1",
    "u reports units 1, between 1 and 1, charged 0 of 0",
    "b commits sale 3: units 1, cents 1",
    "n commits sale 4: units 1, cents 1",
  ]
}

test "reports that overlap each other don't keep a basket waiting" {
  var lines: List<Str> = [
    "a add tea 1 5", "a commit", "r report cents 0", "r read 1", "a add tea 1 5", "a commit",
  ]
  for _ in 0..50 {
    lines.extend([
      "s report cents 0", "s read 1", "r finish", "r report cents 0", "r read 1", "s finish",
    ])
  }

  expect play(lines)[1..6].join("\n")
    == [
      "a waits for r, which has read tea",
      "r reports cents 5, between 5 and 5, charged 0 of 0",
      "s starts over to let a through",
      "a commits sale 2: units 1, cents 5",
      "s reports cents 10, between 10 and 10, charged 0 of 0",
    ].join("\n")
}

test "a later report that starts over lets go of the baskets that were waiting for it" {
  lines = [
    "a add tea 1 5",
    "a add jam 1 5",
    "a commit",
    "r report units 0 tea",
    "r read 1",
    "a add tea 1 5",
    "a commit",
    "s report units 0",
    "s read 2",
    "b add jam 1 5",
    "b commit",
    "r finish",
    "s finish",
  ]
  expect play(lines)[1..].join("\n")
    == [
      "a waits for r, which has read tea",
      "b waits for s, which has read jam",
      "r reports units 1, between 1 and 1, charged 0 of 0",
      "s starts over to let a through",
      "a commits sale 2: units 1, cents 5",
      "b commits sale 3: units 1, cents 5",
      "s reports units 4, between 4 and 4, charged 0 of 0",
    ].join("\n")
}

test "a refused refund doesn't give its item a place in the order of reads" {
  lines = ["a refund figs 1 5", "b add tea 1 5", "r report units 0", "r read 1"]
  expect play(lines) == ["a can't refund figs 1 5: units 0, cents 0 left", "r waits to read tea"]
}

test "a refused refund neither waits for a report nor makes one start over" {
  lines = [
    "a add tea 1 5", "a commit", "b add jam 1 5", "r report units 0", "r read 1",
    "c refund tea 2 5", "r finish", "c refund tea 02  5",
  ]
  refusal = "c can't refund tea 2 5: units 1, cents 5 left"
  expect play(lines)[1..].join("\n") == [refusal, "r waits to read jam", refusal].join("\n")
}

test "the next basket of a name is new, though a refused refund started the last" {
  lines = [
    "a add tea 1 5",
    "b refund tea 1 5",
    "u urgent units 0",
    "u finish",
    each("b commit", "b abort"),
    "b refund tea 1 5",
  ]
  expect play(lines).last() == "b waits to start, as u is urgent"
}

test "a basket whose first refund is waiting for a report hasn't started" {
  lines = [
    "a add tea 1 5",
    "a commit",
    "a add jam 1 5",
    "r report units 0",
    "r read 1",
    "b refund tea 1 5",
    "u urgent units 0 jam",
    "u finish",
    "r finish",
  ]
  expect play(lines)[1..] == [
    "b waits for r, which has read tea",
    "u waits to read jam",
    "r waits to read jam",
    "b waits to start, as u is urgent",
  ]
}

test "an item can be left with cents and no units, and then has nothing to refund" {
  lines = ["a add tea 1 5", "a commit", "b refund tea 1 2", "b refund tea 1 3"]
  expect play(lines)[1..] == ["b can't refund tea 1 3: units 0, cents 3 left"]
}

test "a report that's tightened below its charges, but not its bounds, is still answered" {
  lines = [
    "a add tea 1 5", "a commit", "r report units 9", "r read 1", "a add tea 2 5", "a void tea 2 5",
    "a add jam 1 5", "r allow 3", "r finish", "a commit",
  ]
  expect play(lines)[1..] == [
    "r now allows 3",
    "r waits to read jam",
    "a commits sale 2: units 1, cents 5",
    "r reports units 2, between 2 and 4, charged 4 of 3",
  ]
}

test "an allow doesn't make a report that has started over read again" {
  lines = [
    "a add tea 1 5", "a commit", "r report units 0", "r read 1", "a add tea 1 5",
    "s report units 0", "s read 1", "r finish", "s allow 0", "s read 1",
  ]
  expect play(lines[..9])[3..] == ["s starts over to let a through", "s now allows 0"]
  expect play(lines).last() == "s waits to read tea"
}

test "an allow gives a turn to just its own report's baskets, which may then wait for another" {
  lines = [
    "a add tea 1 5", "a commit", "r report units 0", "r read 1", "s report units 0", "s read 1",
    "b add tea 1 5", "b commit", "s allow 0", "r allow 0", "r allow 1", "s allow 1",
  ]
  expect play(lines)[1..] == [
    "b waits for r, which has read tea",
    "s now allows 0",
    "r now allows 0",
    "b waits for r, which has read tea",
    "r now allows 1",
    "b waits for s, which has read tea",
    "s now allows 1",
    "b commits sale 2: units 1, cents 5",
  ]
}

test "a basket that gets one change through keeps its place among those that wait" {
  lines = [
    "a add tea 1 5", "a commit", "r report units 0", "r read 1", "b add tea 1 5", "b add tea 1 5",
    "b commit", "c add tea 1 5", "c commit", "r allow 1", "r allow 2",
  ]
  expect play(lines)[3..] == [
    "r now allows 1",
    "b waits for r, which has read tea",
    "c waits for r, which has read tea",
    "r now allows 2",
    "b commits sale 2: units 2, cents 10",
    "c waits for r, which has read tea",
  ]
}

test "a waiting refund is judged again at an allow" {
  lines = [
    "a add tea 2 5", "a commit", "r report cents 1", "r read 1", "b refund tea 2 5",
    "c refund tea 1 1", "r allow 20",
  ]
  expect play(lines)[1..] == [
    "b waits for r, which has read tea",
    "r now allows 20",
    "b can't refund tea 2 5: units 1, cents 9 left",
  ]
}

// Whoever is waiting can't afford to go on, and a basket only waits for a report that's waiting
// if it has yet to start, and the report is urgent.
fn expect_only_needed_waits(engine: Engine) {
  for name, reader in engine.readers.by_name {
    expect reader.waiting_to_start.is_empty()
      or (reader.priority is :urgent and reader.waits_for is not none)
    at = reader.waits_for?.at else continue
    expect not engine.store.reports[name].can_read(engine.store.rows[at])
    expect reader.waiting_to_change.is_empty()
  }

  for name, lane in engine.lanes {
    step = lane.queue.first() else continue
    if engine.readers.by_name.any((_, reader) => reader.waiting_to_start.has(name)) {
      expect lane.basket.held.is_empty() and not lane.has_started
      continue
    }

    :change(kind, scan) = step else panic("only a change waits")
    at = engine.store.rows.find_where(row => row.item == scan.item) else panic("it has a row")
    in_the_way = engine.store.reports_in_the_way(Change { kind, at, amount: scan.amount() })
    expect in_the_way.any(report => engine.readers.named(report).waiting_to_change.has(name))
  }
}

fn expect_no_item_is_below_zero(sales: [Entry]) {
  for _, of_item in sales.group_by(entry => entry.item) {
    expect entries.units(of_item) >= 0 and entries.cents(of_item) >= 0
  }
}

test "every report's bounds hold the sum of the baskets committed before it, and everyone ends" (
  seed: u64,
) {
  var engine = Engine(), sales = List<Entry>()
  var scanned = Map<Text, List<Entry>>(), ending = Map<Text, Deque<List<Entry>>>()
  var asked = Map<Text, Deque<reports.Question>>()
  script = drawn.script(each(:tight, :refunds, :allows, :urgent_allows), seed)
  var has_allowed = false
  for step in script {
    match step {
      :basket(name, :change(kind, scan)) =>
        scanned.get_or_insert(name, []).push(entry_for(kind, scan))
      :basket(name, :commit | :abort) => {
        ending.get_or_insert(name, Deque()).push_back(replace(edit scanned[name], []))
      }
      :report(name, :open(question, _)) => asked.get_or_insert(name, Deque()).push_back(question)
      :report(_, _) | :allow(_, _) => {}
    }

    for event in engine.submit(step) {
      if event is :committed(name, _, _) {
        sales.append(ending[name].pop_front() else panic("it asked to commit"))
        expect_no_item_is_below_zero(sales)
      } else if event is :rolled_back(name) {
        _ = ending[name].pop_front() else panic("it asked to abort")
      } else if event is :refund_refused(name, scan, _) {
        edit queued = ending.get_or_insert(name, Deque())
        edit basket = if queued.is_empty() { scanned[name] } else { queued[0] }
        basket.remove(basket.find(entry_for(:refund, scan)) else panic("it asked for that refund"))
      } else if event is :allowance_changed(name, allowance) {
        asked[name][0].allowance = allowance
        has_allowed = true
      } else if event is :answered(name, _, answer, _) {
        question = asked[name].pop_front() else panic("it was asked")
        truth = worth(sales, question)
        expect answer.low <= truth <= answer.high and answer.low <= answer.total <= answer.high
        expect answer.high - answer.low <= question.allowance
        expect has_allowed or answer.charged <= question.allowance
        expect question.allowance > 0 or answer.total == truth
      }
    }

    expect_only_needed_waits(engine)
  }

  expect ending.all((_, queue) => queue.is_empty()) and asked.all((_, queue) => queue.is_empty())
  expect engine.lanes.is_empty() and engine.readers.by_name.is_empty()
  for row in engine.store.rows {
    of_item = sales.filter(entry => entry.item == row.item)
    expect row.value.net(:units) == of_item.sum(entry => entry.units)
    expect row.value.net(:cents) == of_item.sum(entry => entry.units * entry.price)
    expect row.unfinished.is_zero()
  }
}

// Returns how often a lane went on waiting after one of the reports ahead of it had finished.
fn expect_no_lane_is_overtaken(script: [Step]) -> Int {
  // For each lane that's waiting, the reports that were open when it began to, and still are.
  var ahead = Map<Text, Set<Text>>(), engine = Engine(), long_waits = 0
  for step in script {
    happened = engine.submit(step)
    ahead.retain((lane, _) => engine.lanes.get(lane)?.queue.first() is not none)
    for event in happened {
      :answered(report, _, _, _) = event else continue
      for _, edit open in ahead {
        if open.swap_remove(report) { long_waits += 1 }
      }
    }

    for name, lane in engine.lanes {
      if lane.queue.is_empty() { continue }
      if not ahead.has(name) { ahead[name] = Set.of(engine.store.reports.keys()) }
      is_held_back = engine.readers.by_name.any((_, reader) => reader.waiting_to_start.has(name))
      expect is_held_back
        or ahead[name].any(report => engine.readers.named(report).waiting_to_change.has(name))
    }
  }

  long_waits
}

test "a lane has caught up once the reports that were open when it began to wait have finished" (
  seed: u64,
) {
  for mix in [Mix.tight, :refunds, :allows] {
    _ = expect_no_lane_is_overtaken(drawn.script(mix, seed))
  }
}

test "no lane is overtaken in a thousand fixed scripts, where lanes often outwait a report" {
  long_waits =
    List.filled_by(1000, seed => expect_no_lane_is_overtaken(drawn.script(:tight, u64(seed))))
  expect long_waits.count(n => n > 0) >= 200
}

// Returns how often a basket stayed silent while the report that it had named waited again.
fn expect_each_hold_is_said_once(script: [Step]) -> Int {
  // For each basket, the report that it said it waits for, if that has had no break since.
  var named = Map<Text, Text>(), engine = Engine(), silences = 0
  for step in script {
    for event in engine.submit(step) {
      match event {
        :basket_waits_to_start(lane, report) => {
          if named.get(lane) is some(earlier) {
            expect earlier != report and not engine.is_holding_back(earlier)
          }

          named[lane] = report
        }
        :answered(report, _, _, _) => named.retain((_, other) => other != report)
        :report_waits(report, _) => silences += named.count((_, other) => other == report)
        else => {}
      }
    }

    named.retain((_, report) => engine.is_holding_back(report))
    for lane, _ in engine.lanes {
      expect named.has(lane)
        == engine.readers.by_name.any((_, reader) => reader.waiting_to_start.has(lane))
    }
  }

  silences
}

fn Engine.is_holding_back(self, report: Str) -> Bool {
  @readers.by_name.get(report) is some(reader)
    and reader.priority is :urgent
    and reader.waits_for is not none
}

test "each basket that's held back names a report, and no other until that one has a break" (
  seed: u64,
) {
  for mix in [Mix.tight, :urgent, :refunds, :urgent_allows] {
    _ = expect_each_hold_is_said_once(drawn.script(mix, seed))
  }
}

test "each hold is said once in a thousand fixed scripts, where reports often wait again" {
  silences =
    List.filled_by(1000, seed => expect_each_hold_is_said_once(drawn.script(:urgent, u64(seed))))
  expect silences.count(n => n > 0) >= 200
}

data ModelReport {
  question: reports.Question,
  seen: List<Text> = [],
  total: Int = 0,
  charged: Int = 0,
}

test "with room to spare, nobody waits, and a report is charged for exactly its overlaps" (
  seed: u64,
) {
  var engine = Engine(), items = List<Text>(), sales = List<Entry>()
  var baskets = Map<Text, List<Entry>>(), open = Map<Text, ModelReport>()
  for step in drawn.script(:roomy, seed) {
    happened = engine.submit(step)
    match step {
      :basket(name, :change(kind, scan)) => {
        expect happened.is_empty()
        entry = entry_for(kind, scan)
        items.push_unique(entry.item)
        baskets.get_or_insert(name, []).push(entry)
        for _, edit report in open {
          if report.seen.has(entry.item) { report.charged += worth([entry], report.question).abs() }
        }
      }
      :basket(name, ending) => {
        expect happened.size == 1
        if ending is :commit { sales.extend(baskets[name]) }
        baskets[name].clear()
      }
      :report(name, :open(question, _)) => open[name] = ModelReport { question }
      :report(name, action) => {
        edit report = open[name]
        covered =
          items.filter(item => report.question.items.size == 0 or report.question.items.has(item))
        unread = covered.filter(item => not report.seen.has(item))
        for item in unread.first_items(
          if action is :read_items(count) { count } else { unread.size }
        ) {
          unfinished =
            baskets.values().flat_map(basket => basket.filter(entry => entry.item == item))
          report.total += worth(
            sales.filter(entry => entry.item == item) + unfinished,
            report.question,
          )
          report.charged += worth(unfinished, report.question)
          report.seen.push(item)
        }

        if action is :finish {
          expect happened is [:answered(_, _, answer, _)]
            and answer.total == report.total
            and answer.charged == report.charged
        } else {
          expect happened.is_empty()
        }
      }
      :allow(_, _) => panic("these scripts have none")
    }
  }
}

// Returns all that's printed.
fn compare_with_model(script: [Step]) -> Text {
  var engine = Engine(), plain = Model(), printed = List<Text>()
  for step in script {
    lines = engine.submit(step).map(event => events.describe(event))
    expect lines == plain.submit(step)
    printed.append(lines)
  }

  printed.join("\n")
}

test "every wait, restart, charge and bound is the plain model's" (seed: u64) {
  for mix in [Mix.tight, :urgent, :refunds, :allows, :urgent_allows] {
    _ = compare_with_model(drawn.script(mix, seed))
  }
}

test "the model agrees on a thousand fixed scripts, which often wait in every way" {
  printed = List.filled_by(1000, seed => compare_with_model(drawn.script(:tight, u64(seed))))
  for words in ["waits to read", "waits for", "waits to start", "starts over"] {
    expect printed.count(text => text.contains(words)) >= 200
  }
}

test "the model agrees on a thousand fixed scripts with refunds, which go every way" {
  printed = List.filled_by(1000, seed => compare_with_model(drawn.script(:refunds, u64(seed))))
  for words in [
    "can't refund", "after refunds", "waits to read", "waits for", "waits to start", "starts over",
  ] {
    expect printed.count(text => text.contains(words)) >= 200
  }
}

// Counts the runs in which the line after a new allowance has those words.
fn count_after_allow(printed: [Text], words: Str) -> Int {
  printed.count(
    text => text.split_text("now allows")
      .list()[1..]
      .any(rest => rest.lines().get(1) is some(next) and next.contains(words))
  )
}

test "the model agrees on a thousand fixed scripts with allows, which go every way" {
  printed = List.filled_by(1000, seed => compare_with_model(drawn.script(:allows, u64(seed))))
  for words in ["can't allow", "has no open report", "starts over"] {
    expect printed.count(text => text.contains(words)) >= 200
  }

  for words in ["reports", "waits to read", "waits for", "commits"] {
    expect count_after_allow(printed, words) >= 100
  }

  // Some are tightened below their charges.
  expect printed.count(text => text.contains("charged 4 of 3")) > 0
}
