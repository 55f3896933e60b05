import ./scripts { Script }

// Runs the lines, without closing what they leave open, and returns what would be printed.
fn play(lines: [Str]) -> List<Text> {
  var script = Script(), engine = Engine(), printed = List<Text>()
  for line in lines {
    step = script.accept(line) else continue
    printed.append(engine.submit(step).map(event => events.describe(event)))
  }

  printed
}

test "nobody waits while the allowance has room, right up to its last cent" {
  expect play([
    "a add tea 1 60", "r report cents 100", "r read 1", "b add tea 1 40", "b commit", "r finish",
  ])
    == [
      "b commits sale 1: units 1, cents 40",
      "r reports cents 60, between 0 and 100, charged 100 of 100",
    ]
}

test "a report waits for a row that it can't afford, until a void makes it cheap enough" {
  expect play(["a add tea 3 50", "r report cents 100", "r finish", "a void tea 1 50"])
    == ["r waits to read tea", "r reports cents 100, between 0 and 100, charged 100 of 100"]
}

test "a basket waits for a report that can't afford its change, and its later steps queue up" {
  lines = [
    "a add tea 1 50", "a commit",
    "r report units 0", "r read 1",
    "a add tea 1 50", "a commit", "a add jam 1 70", "a abort",
    "b add jam 1 70", "b commit",
    "r finish",
  ]
  expect play(lines) == [
    "a commits sale 1: units 1, cents 50",
    "a waits for r, which has read tea",
    "b commits sale 2: units 1, cents 70",
    "r reports units 2, between 2 and 2, charged 0 of 0",
    "a commits sale 3: units 1, cents 50",
    "a rolls back",
  ]
}

test "a report and a basket that would wait for each other don't, whichever asks first" {
  start = ["a add tea 1 50", "a commit", "a add jam 1 70", "r report cents 0", "r read 1"]
  ending: List<Text> = [
    "r waits to read jam",
    "r starts over to let a through",
    "a commits sale 2: units 2, cents 120",
    "r reports cents 170, between 170 and 170, charged 0 of 0",
  ]
  expect play(start + ["r finish", "a add tea 1 50", "a commit"])[1..] == ending

  printed = play(start + ["a add tea 1 50", "a commit", "r finish"])
  expect printed[1] == "a waits for r, which has read tea" and printed[2..] == ending
}

test "a rollback never waits, and wakes a report that was waiting for it" {
  lines = ["a add tea 1 5", "a add jam 1 5", "r report units 1", "r finish", "a abort"]
  expect play(lines)
    == ["r waits to read jam", "a rolls back", "r reports units 1, between 0 and 1, charged 1 of 1"]
}

test "a read only counts the items that the report covers" {
  lines = [
    "a add tea 1 5",
    "a add jam 1 5",
    "a add oil 1 5",
    "r report units 0 oil jam",
    "r read 1",
  ]
  expect play(lines) == ["r waits to read jam"]
}

test "the next report of a name queues behind one that's waiting" {
  lines = [
    "a add tea 1 5", "r report units 0", "r finish", "r report cents 9", "r finish", "a commit",
  ]
  expect play(lines)[2..] == [
    "r reports units 1, between 1 and 1, charged 0 of 0",
    "r reports cents 5, between 5 and 5, charged 0 of 9",
  ]
}
