// The warnings about items that a report names and the store hasn't met.
import server/scenarios { CommandResult, run_command }
import ../drawn
import ../model { Model }
import ./shop { lines, run_script, with_shop }

pub fn warning(report: Str, item: Str) -> Text {
  "totals: {report} asked about \"{item}\", which the store hasn't met\n"
}

// Returns how many warnings there were.
fn compare_warnings_with_model(seed: u64) -> Int {
  var plain = Model()
  for step in drawn.script(:rare_items, seed) { _ = plain.submit(step) }

  expect run_command("run shop{seed}").exit_code == 0
  ended = run_command("run shop{seed}", input: drawn.lines(:rare_items, seed).join("\n"))
  expect ended.exit_code == 0
  expect ended.stderr == plain.unmet.map(((report, item)) => warning(report, item)).join("")
  plain.unmet.size
}

test "a report warns of an item that the store hasn't met, and is answered all the same"
    with scenarios {
  with_shop(() => {
    script = [
      "a add milk 1 100",
      "a add tea 1 250",
      "a commit",
      "r report cents 0 milk, tea",
      "r finish",
    ]
    expect run_script(script) == CommandResult {
      stdout: lines([
        "a commits sale 1: units 2, cents 350",
        "r reports cents 250, between 250 and 250, charged 0 of 0",
      ]),
      stderr: "totals: r asked about \"milk,\", which the store hasn't met\n",
    }
  })
}

test "an item that the store meets while a report waits gets no warning" with scenarios {
  with_shop(() => {
    script = [
      "a add tea 1 250",
      "r report cents 1 000 tea jam",
      "r finish",
      "b add jam 1 70",
      "b commit",
    ]
    expect run_script(script) == CommandResult {
      stdout: lines([
        "r waits to read tea",
        "b commits sale 1: units 1, cents 70",
        "a rolls back",
        "r reports cents 70, between 70 and 70, charged 0 of 1",
      ]),
      stderr: warning("r", "000"),
    }
  })
}

test "a run warns of just the items that the plain model hasn't met at each answer" (seed: u64)
    with scenarios {
  with_shop(() => { _ = compare_warnings_with_model(seed) })
}

test "the warnings are the plain model's in fifty fixed scripts, which often warn" with scenarios {
  with_shop(() => {
    counts = List.filled_by(50, seed => compare_warnings_with_model(u64(seed)))
    expect counts.count(n => n > 1) >= 25
  })
}

test "each item gets one warning, in the order named, and just as it was spelled" with scenarios {
  with_shop(() => {
    odd = each("6\"", "a\\b", "crème", "x".repeat(3000))
    expect run_script(["r report cents 0 tea {odd} tea figs {odd}"]).stderr
      == warning("r", "tea") + warning("r", odd) + warning("r", "figs")
  })
}

test "an item that an earlier run wholly refunded gets no warning, unlike one that it never sold"
    with scenarios {
  with_shop(() => {
    earlier = ["a add tea 1 5", "a commit", "a refund tea 1 5", "a commit", "a add jam 1 5"]
    expect run_script(earlier).exit_code == 0
    expect run_script(["a add oil 1 5", "r report cents 5 tea jam oil", "r finish"]).stderr
      == warning("r", "jam")
  })
}

test "after a mistake, the next run has the sale that was queued, and warns of what rolled back"
    with scenarios {
  with_shop(() => {
    stopped = run_script([
      "a add tea 1 50",
      "a commit",
      "r report units 0",
      "r read 1",
      "a add tea 2 50",
      "a commit",
      "b add jam 2 70",
      "b pay",
      "b commit",
    ])
    expect stopped.exit_code == 1 and stopped.stderr.contains("line 8")
    expect stopped.stdout == lines([
      "a commits sale 1: units 1, cents 50",
      "a waits for r, which has read tea",
      "b rolls back",
      "r reports units 1, between 1 and 1, charged 0 of 0",
      "a commits sale 2: units 2, cents 100",
    ])

    expect run_script(["r report cents 0 tea jam", "r finish"]) == CommandResult {
      stdout: "r reports cents 150, between 150 and 150, charged 0 of 0\n",
      stderr: warning("r", "jam"),
    }
  })
}
