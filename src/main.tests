// These tests run the real main on a simulated machine.
import codec
import server/scenarios {
  CommandResult, HostProcess, becomes_true, check_all_or_nothing, check_concurrent, main_host,
  power_loss, read_file_bytes, remove_file, run_command, set_disk_fault, start_command, wait,
  write_file,
}
import ./drawn
import ./model { Model }

// With `frequent`, the log doesn't have to grow by megabytes before a checkpoint.
type Checkpoints = usual | frequent

// Runs a test's commands on a machine that has no store.
fn with_machine(checkpoints: Checkpoints, scene: fn()) {
  scenarios.run(
    () => if checkpoints is :frequent { obey_command(checkpoint_bytes: 1) } else { main() },
    autostart: false,
    scene,
  )
}

// Runs a test's commands on a machine that has an empty store named shop.
fn with_shop(checkpoints: Checkpoints = :usual, scene: fn()) {
  with_machine(checkpoints, () => {
    expect run_command("run shop").exit_code == 0
    scene()
  })
}

fn lines(each_line: [Str]) -> Text { each_line.join("\n") + "\n" }

fn run_script(script: [Str]) -> CommandResult { run_command("run shop", input: lines(script)) }

fn prints(output: [Str]) -> CommandResult { CommandResult { stdout: lines(output) } }

test "sales are kept from one run to the next" with scenarios {
  with_shop(() => {
    expect run_script(["a add tea 3 50", "a add jam 1 70", "a void tea 1 50", "a commit"])
      == prints(["a commits sale 1: units 3, cents 170"])

    write_file("script", "b add tea 1 40\r\nb commit\r\nr report cents 0\r\nr finish")
    expect run_command("run shop script") == prints([
      "b commits sale 2: units 1, cents 40",
      "r reports cents 210, between 210 and 210, charged 0 of 0",
    ])
    expect run_command("show shop") == prints([
      "jam: units 1, cents 70",
      "tea: units 3, cents 140",
      "in all: sales 2, units 4, cents 210",
    ])
  })
}

test "a free item and a sale of nothing are kept too" with scenarios {
  with_shop(() => {
    expect run_script(["a add bag 2 0", "a commit"]).exit_code == 0
    expect run_script(["a add tea 1 50", "a void tea 1 50", "a commit"])
      == prints(["a commits sale 2: units 0, cents 0"])
    expect run_command("show shop")
      == prints(["bag: units 2, cents 0", "in all: sales 2, units 2, cents 0"])
  })
}

test "after each run, the store holds what the scripts have committed" (seeds: [u64; 3])
    with scenarios {
  has_refunds = each(false, true)
  with_shop(() => {
    var ledger = drawn.Ledger()
    for seed in seeds {
      script = if has_refunds {
        drawn.refund_lines(seed)
      } else {
        drawn.random_lines(seed, drawn.tight_allowances)
      }

      ended = run_command("run shop", input: script.join("\n"))
      expect ended.exit_code == 0
      ledger.add_run(script, ended.stdout)

      power_loss()
      expect run_command("show shop") == CommandResult { stdout: ledger.shown() }
    }
  })
}

test "the end of a script rolls back its open baskets, and answers its open reports"
    with scenarios {
  with_shop(() => {
    expect run_script(["a add tea 1 50", "r report cents 0", "r read 1"]) == prints([
      "r waits to read tea",
      "a rolls back",
      "r reports cents 0, between 0 and 0, charged 0 of 0",
    ])
    expect run_command("show shop") == prints(["in all: sales 0, units 0, cents 0"])
  })
}

test "a mistake stops the script, but a commit that was queued before it goes through"
    with scenarios {
  with_shop(() => {
    script = [
      "a add tea 1 50", "a commit", "r report units 0", "r read 1",
      "a add tea 1 50", "a commit", "b add jam 2 70", "b void jam 1 7", "b commit",
    ]
    expect run_script(script) == CommandResult {
      exit_code: 1,
      stdout: lines([
        "a commits sale 1: units 1, cents 50",
        "a waits for r, which has read tea",
        "b rolls back",
        "r reports units 1, between 1 and 1, charged 0 of 0",
        "a commits sale 2: units 1, cents 50",
      ]),
      stderr: "totals: line 8: the basket doesn't hold that many of the item at that price\n",
    }
  })
}

test "a comment in Latin-1 doesn't stop the script" with scenarios {
  with_shop(() => {
    expect run_command("run shop", input: concat(["a add tea 1 50\n# caf", [0xe9], "\na commit\n"]))
      == prints(["a commits sale 1: units 1, cents 50"])
  })
}

test "a comment after a report isn't a list of items" with scenarios {
  with_shop(() => {
    expect run_script(["a add milk 2 129", "a commit", "r report cents 0 # all of it", "r finish"])
      == prints([
        "a commits sale 1: units 2, cents 258",
        "r reports cents 258, between 258 and 258, charged 0 of 0",
      ])
  })
}

test "a comment may follow any step, and end with LF, CRLF or the script" with scenarios {
  with_shop(() => {
    script = [
      "a add milk 3 129 # three",
      "a void milk 1 129\t#\tone was warm",
      "b add tea 1 250 #",
      "a commit # paid # by card",
      "u urgent units 5 #\r",
      "u read 2 # both\r",
      "b abort # walked off",
      "u finish # done",
    ]
    expect run_command("run shop", input: script.join("\n")) == prints([
      "a commits sale 1: units 2, cents 258",
      "b rolls back",
      "u reports units 3, between 2 and 3, charged 1 of 5",
    ])
  })
}

test "a # that touches a word is part of an item" with scenarios {
  with_shop(() => {
    script = [
      "a add #4011 3 25 # bananas",
      "a add no#2 1 90",
      "a add milk 1 129",
      "a commit",
      "r report cents 0 #4011 no#2 # not milk",
      "r finish",
      "s report cents 0 #all",
      "s finish",
    ]
    expect run_script(script) == CommandResult {
      stdout: lines([
        "a commits sale 1: units 5, cents 294",
        "r reports cents 165, between 165 and 165, charged 0 of 0",
        "s reports cents 0, between 0 and 0, charged 0 of 0",
      ]),
      stderr: warning("s", "#all"),
    }
  })
}

test "a report warns of an item that the store hasn't met, and is answered all the same"
    with scenarios {
  with_shop(() => {
    script = [
      "a add milk 1 100",
      "a add tea 1 250",
      "a commit",
      "r report cents 0 milk, tea",
      "r finish",
    ]
    expect run_script(script) == CommandResult {
      stdout: lines([
        "a commits sale 1: units 2, cents 350",
        "r reports cents 250, between 250 and 250, charged 0 of 0",
      ]),
      stderr: "totals: r asked about \"milk,\", which the store hasn't met\n",
    }
  })
}

fn warning(report: Str, item: Str) -> Text {
  "totals: {report} asked about \"{item}\", which the store hasn't met\n"
}

test "an item that the store meets while a report waits gets no warning" with scenarios {
  with_shop(() => {
    script = [
      "a add tea 1 250",
      "r report cents 1 000 tea jam",
      "r finish",
      "b add jam 1 70",
      "b commit",
    ]
    expect run_script(script) == CommandResult {
      stdout: lines([
        "r waits to read tea",
        "b commits sale 1: units 1, cents 70",
        "a rolls back",
        "r reports cents 70, between 70 and 70, charged 0 of 1",
      ]),
      stderr: warning("r", "000"),
    }
  })
}

// Returns how many warnings there were.
fn compare_warnings_with_model(seed: u64) -> Int {
  script = drawn.slip_lines(seed)
  var plain = Model()
  for step in drawn.steps_of(script) { _ = plain.submit(step) }

  expect run_command("run shop{seed}").exit_code == 0
  ended = run_command("run shop{seed}", input: script.join("\n"))
  expect ended.exit_code == 0
  expect ended.stderr == plain.unmet.map(((report, item)) => warning(report, item)).join("")
  plain.unmet.size
}

test "a run warns of just the items that the plain model hasn't met at each answer" (seed: u64)
    with scenarios {
  with_shop(() => { _ = compare_warnings_with_model(seed) })
}

test "so it does in fifty fixed scripts, which often warn" with scenarios {
  with_shop(() => {
    counts = List.filled_by(50, seed => compare_warnings_with_model(u64(seed)))
    expect counts.count(n => n > 1) >= 25
  })
}

test "each item gets one warning, in the order named, and just as it was spelled" with scenarios {
  with_shop(() => {
    odd = each("6\"", "a\\b", "crème", "x".repeat(3000))
    expect run_script(["r report cents 0 tea {odd} tea figs {odd}"]).stderr
      == warning("r", "tea") + warning("r", odd) + warning("r", "figs")
  })
}

test "an item that an earlier run wholly refunded gets no warning, unlike one that it never sold"
    with scenarios {
  with_shop(() => {
    earlier = ["a add tea 1 5", "a commit", "a refund tea 1 5", "a commit", "a add jam 1 5"]
    expect run_script(earlier).exit_code == 0
    expect run_script(["a add oil 1 5", "r report cents 5 tea jam oil", "r finish"]).stderr
      == warning("r", "jam")
  })
}

test "a step that a comment cuts short is a mistake" with scenarios {
  with_shop(() => {
    script = ["a add tea 1 250", each("a add milk 2 # 129", "a add # 2 129"), "a commit"]
    expect run_script(script) == CommandResult {
      exit_code: 1,
      stdout: "a rolls back\n",
      stderr: "totals: line 2: expected ITEM UNITS PRICE, with 1 or more units and a price in whole cents\n",
    }
  })
}

test "comments change nothing that a run prints, saves or exits with" (
  seed: u64,
  words: List<u8>,
  ends_in_mistake: Bool,
) with scenarios {
  with_shop(() => {
    expect run_command("run commented").exit_code == 0
    var script = drawn.random_lines(seed, drawn.tight_allowances), commented = List<u8>()
    if ends_in_mistake { script.push("a add milk 2") }
    comment = concat([" # tea 1 ", words.replace("\n", " ")])
    for at, line in script {
      commented.append(concat([line, comment, if at % 2 == 0 { "\n" } else { "\r\n" }]))
    }

    expect run_command("run commented", input: commented)
      == run_command("run shop", input: script.join("\n"))
    expect run_command("show commented") == run_command("show shop")
  })
}

// What `a add # 2 5`, `a add tea 1 50` and `a commit` saved, when an item could be called #.
const log_with_hash_item =
  "0a323138343231333439362031200a0a3537323035323035392031352082d8c745e4a202cc39deac"
    + "826463846dfb4a024123826463846d18320143746561010a0a373530303339313330203d36340a"

test "old sales of an item called # still count and show" with scenarios {
  with_shop(checkpoints: :frequent, () => {
    write_file("shop/sales.0", codec.from_hex(log_with_hash_item) else panic("it's hex"))
    expect run_script(["r report cents 0 #", "r finish"])
      == prints(["r reports cents 60, between 60 and 60, charged 0 of 0"])

    // They're carried through a checkpoint too.
    expect sell(5) == 5 and count_records_of_jam() < 5
    expect run_command("show shop") == prints([
      "#: units 2, cents 10",
      "jam: units 5, cents 350",
      "tea: units 6, cents 300",
      "in all: sales 6, units 13, cents 660",
    ])
  })
}

test "joined scripts that each begin with a byte-order mark lose no scan" with scenarios {
  with_shop(() => {
    day = "\u{feff}ann add milk 2 129\nann add tea 1 250\nann commit\n"
    expect run_command("run shop", input: day + day) == prints([
      "ann commits sale 1: units 3, cents 508",
      "ann commits sale 2: units 3, cents 508",
    ])
    expect run_command("show shop") == prints([
      "milk: units 4, cents 516",
      "tea: units 2, cents 500",
      "in all: sales 2, units 6, cents 1016",
    ])
  })
}

test "byte-order marks may begin a step, a comment or a blank line" with scenarios {
  with_shop(() => {
    script = [
      "\u{feff}\u{feff}a add milk 1 100",
      "\u{feff}# Tuesday",
      "\u{feff}",
      "\u{feff}\u{feff}a add tea 1 250 # a mark \u{feff} in a comment",
      "\u{feff}  a commit",
      "\u{feff}r report cents 0",
      "r finish",
      "\u{feff}",
    ]
    expect run_command("run shop", input: script.join("\r\n")) == prints([
      "a commits sale 1: units 2, cents 350",
      "r reports cents 350, between 350 and 350, charged 0 of 0",
    ])
  })
}

test "a byte-order mark before an item is a mistake" with scenarios {
  with_shop(() => {
    script = [
      "a add milk 1 100",
      "a commit",
      "b add tea 1 250",
      "b add \u{feff}milk 1 100",
      "b commit",
    ]
    expect run_script(script) == CommandResult {
      exit_code: 1,
      stdout: lines(["a commits sale 1: units 1, cents 100", "b rolls back"]),
      stderr: "totals: line 4: the line isn't printable UTF-8\n",
    }
  })
}

test "byte-order marks that begin lines change nothing that a run prints, saves or exits with" (
  seed: u64,
  mark_counts: [u8; 7],
  ends_in_mistake: Bool,
) with scenarios {
  with_shop(() => {
    expect run_command("run marked").exit_code == 0
    var script: List<Text> = ["", "# Tuesday", " "], marked = ""
    script.append(drawn.refund_lines(seed))
    if ends_in_mistake { script.push("a add milk 2") }
    for at, line in script {
      marked.add("{"\u{feff}".repeat(mark_counts[at % 7] % 3)}{line}\n")
    }

    expect run_command("run marked", input: marked)
      == run_command("run shop", input: script.join("\n"))
    expect run_command("show marked") == run_command("show shop")
  })
}

// A sale of two kinds of milk, from when the name of one could begin with a byte-order mark.
const log_with_marked_item =
  "0a323138343231333439362031200a0a3138363534303738362031352082d8c745e4a203cc39c245"
    + "deac826463846dfb4a02826463846d000047efbbbf6d696c6b826463846d183201826463846d0000"
    + "446d696c6b010a0a33343039393537313536203d38370a"

test "old sales of an item with a byte-order mark still count and show" with scenarios {
  with_shop(() => {
    write_file("shop/sales.0", codec.from_hex(log_with_marked_item) else panic("it's hex"))
    expect run_script(["r report cents 0", "r finish"])
      == prints(["r reports cents 60, between 60 and 60, charged 0 of 0"])
    expect run_command("show shop") == prints([
      "milk: units 1, cents 50",
      "\u{feff}milk: units 2, cents 10",
      "in all: sales 1, units 3, cents 60",
    ])
  })
}

test "sales that were saved before there were refunds can be refunded" with scenarios {
  with_shop(checkpoints: :frequent, () => {
    write_file("shop/sales.0", codec.from_hex(log_with_hash_item) else panic("it's hex"))
    expect run_script(["a refund tea 1 50", "a refund tea 1 0", "a commit"]) == prints([
      "a can't refund tea 1 0: units 0, cents 0 left",
      "a commits sale 2: units -1, cents -50, after refunds of units 1, cents 50",
    ])
    expect run_command("show shop") == prints([
      "#: units 2, cents 10",
      "tea: units 0, cents 0, after refunds of units 1, cents 50",
      "in all: sales 2, units 2, cents 10, after refunds of units 1, cents 50",
    ])
  })
}

test "refunds and exchanges commit as sales, and are kept from one run to the next" with scenarios {
  with_shop(() => {
    script = [
      "a add milk 3 129",
      "a add tea 2 250",
      "a add jam 1 300",
      "a commit",
      "b refund milk 1 129 # sour",
      "b commit",
      "c refund tea 2 250",
      "c add milk 1 129",
      "c commit",
      "r report cents 0",
      "r finish",
    ]
    expect run_script(script) == prints([
      "a commits sale 1: units 6, cents 1187",
      "b commits sale 2: units -1, cents -129, after refunds of units 1, cents 129",
      "c commits sale 3: units -1, cents -371, after refunds of units 2, cents 500",
      "r reports cents 687, between 687 and 687, charged 0 of 0",
    ])

    next = [
      "d refund tea 1 250",
      "d refund milk 1 129",
      "d add milk 1 99",
      "d commit",
      "e refund jam 1 300",
    ]
    expect run_script(next) == prints([
      "d can't refund tea 1 250: units 0, cents 0 left",
      "d commits sale 4: units 0, cents -30, after refunds of units 1, cents 129",
      "e rolls back",
    ])

    expect run_command("show shop") == prints([
      "jam: units 1, cents 300",
      "milk: units 3, cents 357, after refunds of units 2, cents 258",
      "tea: units 0, cents 0, after refunds of units 2, cents 500",
      "in all: sales 4, units 4, cents 657, after refunds of units 4, cents 758",
    ])
  })
}

test "a refund of more than is left is refused, and the run goes on" with scenarios {
  with_shop(() => {
    script = [
      "a add milk 3 129",
      "a commit",
      "x add milk 5 129",
      "x refund milk 4 129",
      "a refund milk 2 129",
      "b refund milk 2 129",
      "b refund milk 1 130",
      "c refund figs 1 0",
      "c commit",
      "a abort",
      "b refund milk 2 129",
      "b commit",
    ]
    expect run_script(script) == prints([
      "a commits sale 1: units 3, cents 387",
      "x can't refund milk 4 129: units 3, cents 387 left",
      "b can't refund milk 2 129: units 1, cents 129 left",
      "b can't refund milk 1 130: units 1, cents 129 left",
      "c can't refund figs 1 0: units 0, cents 0 left",
      "c commits sale 2: units 0, cents 0",
      "a rolls back",
      "b commits sale 3: units -2, cents -258, after refunds of units 2, cents 258",
      "x rolls back",
    ])
  })
}

test "a report is charged for open adds and open refunds alike" with scenarios {
  with_shop(() => {
    script = [
      "a add milk 5 100",
      "a commit",
      "b add milk 2 100",
      "b refund milk 1 100",
      "r report cents 300",
      "r finish",
      "s report units 2",
      "s finish",
      "b void milk 2 100",
      "b commit",
    ]
    expect run_script(script) == prints([
      "a commits sale 1: units 5, cents 500",
      "r reports cents 600, between 400 and 700, charged 300 of 300",
      "s waits to read milk",
      "s reports units 4, between 4 and 5, charged 1 of 2",
      "b commits sale 2: units -1, cents -100, after refunds of units 1, cents 100",
    ])
  })
}

test "a refund that waits reserves nothing, and is judged again" with scenarios {
  with_shop(() => {
    script = [
      "a add milk 3 100",
      "a add tea 1 50",
      "a commit",
      "r report cents 400",
      "r read 1",
      "b refund milk 2 100",
      "b abort",
      "c refund milk 2 100",
      "c refund milk 2 100",
      "c commit",
      "d refund milk 1 100",
      "d commit",
      "e refund milk 1 100",
      "e commit",
      "r finish",
    ]
    expect run_script(script) == prints([
      "a commits sale 1: units 4, cents 350",
      "b rolls back",
      "c can't refund milk 2 100: units 1, cents 100 left",
      "c commits sale 2: units -2, cents -200, after refunds of units 2, cents 200",
      "d waits for r, which has read milk",
      "e waits for r, which has read milk",
      "r reports cents 350, between 50 and 350, charged 400 of 400",
      "d commits sale 3: units -1, cents -100, after refunds of units 1, cents 100",
      "e can't refund milk 1 100: units 0, cents 0 left",
      "e commits sale 4: units 0, cents 0",
    ])
  })
}

test "a refused refund starts its basket, and one that's held back is judged when it starts"
    with scenarios {
  with_shop(() => {
    script = [
      "a add milk 2 100",
      "a commit",
      "b add tea 1 250",
      "c refund figs 1 80",
      "u urgent cents 0",
      "u finish",
      "n refund tea 1 250",
      "n commit",
      "c refund milk 1 100",
      "c commit",
      "b commit",
    ]
    expect run_script(script) == prints([
      "a commits sale 1: units 2, cents 200",
      "c can't refund figs 1 80: units 0, cents 0 left",
      "u waits to read tea",
      "n waits to start, as u is urgent",
      "u starts over to let c through",
      "c commits sale 2: units -1, cents -100, after refunds of units 1, cents 100",
      "b commits sale 3: units 1, cents 250",
      "u reports cents 350, between 350 and 350, charged 0 of 0",
      "n commits sale 4: units -1, cents -250, after refunds of units 1, cents 250",
    ])
  })
}

test "a void doesn't take back a refund" with scenarios {
  with_shop(() => {
    expect run_script([
      "a add milk 2 129",
      "a commit",
      "b refund milk 1 129",
      "b void milk 1 129",
      "b commit",
    ])
      == CommandResult {
        exit_code: 1,
        stdout: lines(["a commits sale 1: units 2, cents 258", "b rolls back"]),
        stderr: "totals: line 4: the basket doesn't hold that many of the item at that price\n",
      }
  })
}

test "a waiting report goes on once a new allowance covers the item that stopped it"
    with scenarios {
  with_shop(() => {
    script = [
      "a add milk 2 129",
      "a commit",
      "b add milk 1 129",
      "r report cents 0",
      "r finish",
      "r allow 128",
      "r allow 129",
      "b commit",
    ]
    expect run_script(script) == prints([
      "a commits sale 1: units 2, cents 258",
      "r waits to read milk",
      "r now allows 128",
      "r now allows 129",
      "r reports cents 387, between 258 and 387, charged 129 of 129",
      "b commits sale 2: units 1, cents 129",
    ])
  })
}

test "baskets that wait for a report try again, in order, at each new allowance" with scenarios {
  with_shop(() => {
    script = [
      "a add milk 2 129",
      "a commit",
      "r report cents 100",
      "r read 1",
      "b add milk 1 129",
      "b commit",
      "c refund milk 1 120",
      "c commit",
      "r allow 200",
      "r allow 249",
      "r finish",
    ]
    expect run_script(script) == prints([
      "a commits sale 1: units 2, cents 258",
      "b waits for r, which has read milk",
      "c waits for r, which has read milk",
      "r now allows 200",
      "b commits sale 2: units 1, cents 129",
      "c waits for r, which has read milk",
      "r now allows 249",
      "c commits sale 3: units -1, cents -120, after refunds of units 1, cents 120",
      "r reports cents 258, between 138 and 387, charged 249 of 249",
    ])
  })
}

test "loosening an urgent report lets the lanes start again" with scenarios {
  with_shop(() => {
    script = [
      "a add tea 1 300",
      "a add oil 1 400",
      "u urgent cents 0",
      "u finish",
      "b add jam 1 200",
      "b commit",
      "u allow 500",
      "u allow 1000",
    ]
    expect run_script(script) == prints([
      "u waits to read tea",
      "b waits to start, as u is urgent",
      "u now allows 500",
      "u waits to read oil",
      "u now allows 1000",
      "u reports cents 700, between 0 and 700, charged 700 of 1000",
      "b commits sale 1: units 1, cents 200",
      "a rolls back",
    ])
  })
}

test "a report that's tightened keeps its charges, and makes baskets wait sooner" with scenarios {
  with_shop(() => {
    script = [
      "a add milk 2 129",
      "a commit",
      "r report units 10",
      "r read 1",
      "b add milk 2 129",
      "r allow 3",
      "b add milk 1 129",
      "b add milk 1 129",
      "b commit",
      "r finish",
    ]
    expect run_script(script) == prints([
      "a commits sale 1: units 2, cents 258",
      "r now allows 3",
      "b waits for r, which has read milk",
      "r reports units 2, between 2 and 5, charged 3 of 3",
      "b commits sale 2: units 4, cents 516",
    ])
  })
}

test "an allow is for the report that's open now, if there is one" with scenarios {
  with_shop(() => {
    script = [
      "r allow 5",
      "a add tea 1 300",
      "r report cents 0",
      "r finish",
      "r report units 0",
      "r finish",
      "r allow 300",
      "a allow 9",
      "a commit",
      "r allow 7",
    ]
    expect run_script(script) == prints([
      "r has no open report",
      "r waits to read tea",
      "r now allows 300",
      "r reports cents 300, between 0 and 300, charged 300 of 300",
      "r waits to read tea",
      "a has no open report",
      "a commits sale 1: units 1, cents 300",
      "r reports units 1, between 1 and 1, charged 0 of 0",
      "r has no open report",
    ])
  })
}

test "a report that starts over has its new allowance" with scenarios {
  with_shop(() => {
    script = [
      "a add tea 1 100",
      "a add jam 1 500",
      "r report cents 100",
      "r finish",
      "r allow 200",
      "a add tea 2 100",
      "a commit",
    ]
    expect run_script(script) == prints([
      "r waits to read jam",
      "r now allows 200",
      "r starts over to let a through",
      "a commits sale 1: units 4, cents 800",
      "r reports cents 800, between 800 and 800, charged 0 of 200",
    ])
  })
}

test "an allow takes the largest allowance, but no measure" with scenarios {
  with_shop(() => {
    script = [
      "r report cents 5",
      "r allow 9223372036854775807 # the most",
      "r allow cents 5",
      "r finish",
    ]
    expect run_script(script) == CommandResult {
      exit_code: 1,
      stdout: lines([
        "r now allows 9223372036854775807",
        "r reports cents 0, between 0 and 0, charged 0 of 9223372036854775807",
      ]),
      stderr: "totals: line 3: expected just an allowance, from 0 to 2^63 - 1\n",
    }
  })
}

test "an allowance that the bounds are already wider than is refused, and the run goes on"
    with scenarios {
  with_shop(() => {
    script = [
      "a add milk 2 129", "r report cents 300", "r read 1", "b add milk 1 129", "b commit",
      "r allow 0", "r allow 0257", "r finish",
    ]
    expect run_script(script) == prints([
      "b waits for r, which has read milk",
      "r can't allow 0: its bounds are already 258 apart",
      "r can't allow 257: its bounds are already 258 apart",
      "r reports cents 258, between 0 and 258, charged 258 of 300",
      "b commits sale 1: units 1, cents 129",
      "a rolls back",
    ])
  })
}

test "of two reports that wait for an abandoned basket, each goes on as soon as it can"
    with scenarios {
  with_shop(() => {
    script = [
      "gone add gum 1 99",
      "r report cents 0 gum",
      "r finish",
      "s report units 0",
      "s finish",
      "a add tea 2 250",
      "a commit",
      "r allow 99",
      "b add tea 1 250",
      "gone abort",
      "b commit",
    ]
    expect run_script(script) == prints([
      "r waits to read gum",
      "s waits to read gum",
      "a commits sale 1: units 2, cents 500",
      "r now allows 99",
      "r reports cents 99, between 0 and 99, charged 99 of 99",
      "gone rolls back",
      "s waits to read tea",
      "b commits sale 2: units 1, cents 250",
      "s reports units 3, between 3 and 3, charged 0 of 0",
    ])
  })
}

test "a report that starts over finds what has changed among the old items" with scenarios {
  with_shop(() => {
    script = [
      "p add old1 2 100",
      "p add old2 1 300",
      "p add tea 1 50",
      "p add jam 1 70",
      "p commit",
      "a add jam 2 70",
      "r report cents 100",
      "r finish",
      "b add tea 3 50",
      "b commit",
      "c refund old1 1 100",
      "c commit",
      "d add old2 1 60",
      "a commit",
    ]
    expect run_script(script) == prints([
      "p commits sale 1: units 5, cents 620",
      "r waits to read jam",
      "r starts over to let b through",
      "b commits sale 2: units 3, cents 150",
      "c commits sale 3: units -1, cents -100, after refunds of units 1, cents 100",
      "a commits sale 4: units 2, cents 140",
      "r reports cents 870, between 810 and 870, charged 60 of 100",
      "d rolls back",
    ])
  })
}

test "totals and bounds go past 64 bits" with scenarios {
  with_shop(() => {
    most = "9223372036854775807"
    add = "a add gold {most} 1"
    expect run_script([add, add, "a commit"]).exit_code == 0
    expect run_script(["r report cents {most}", "r read 1", add, "a commit"]) == prints([
      "a commits sale 2: units {most}, cents {most}",
      "r reports cents 18446744073709551614, between 18446744073709551614 and 27670116110564327421, charged {most} of {most}",
    ])
  })
}

test "so do refunds, and a net below zero" with scenarios {
  with_shop(() => {
    most = "9223372036854775807"
    (add, refund) = ("a add gold {most} 1", "a refund gold {most} 1")
    expect run_script([add, add, "a commit"]).exit_code == 0

    twice = "18446744073709551614"
    ending = "after refunds of units {twice}, cents {twice}"
    expect run_script([refund, refund, "a commit"])
      == prints(["a commits sale 2: units -{twice}, cents -{twice}, {ending}"])
    expect run_command("show shop")
      == prints(["gold: units 0, cents 0, {ending}", "in all: sales 2, units 0, cents 0, {ending}"])
  })
}

test "a script or a store that's missing" with scenarios {
  with_shop(() => {
    expect run_command("run new x") == CommandResult {
      exit_code: 2,
      stderr: "totals: can't read the script: \"x\": no such file or folder\n",
    }

    expect run_command("show new")
      == CommandResult { exit_code: 2, stderr: "totals: there's no store in that folder\n" }
  })
}

test "show doesn't call a store that has lost a file no store at all" with scenarios {
  with_shop(() => {
    expect sell(1) == 1
    remove_file("shop/sales.1")
    expect run_command("show shop") == CommandResult {
      exit_code: 2,
      stderr: "totals: can't open the store: its file sales.1 is missing\n",
    }
  })
}

type Harm = remove | flip_bit(at: u8)

test "a store with a lost file or a wrong bit gives the right totals, or says that it can't open" (
  harm: Harm,
) with scenarios {
  with_shop(checkpoints: :frequent, () => {
    // These leave a checkpoint with a sale after it.
    expect sell(5) == 5
    file = "shop/sales.{each(0, 1)}"
    var contents = read_file_bytes(file) else panic("a store has both files")
    match harm {
      :remove => remove_file(file)
      :flip_bit(at) => {
        contents[Int(at) % contents.size] ^= 1
        write_file(file, contents)
      }
    }

    expect_all_sales_or_refusal(5)
  })
}

// Fills a sector of the file, or as much of it as the file has.
fn spoil(file: Str, at: Size, sector_size: Size, filler: u8) {
  var contents = read_file_bytes(file) else panic("the file is there")
  for i in at..min(at + sector_size, contents.size) { contents[i] = filler }
  write_file(file, contents)
}

fn spoil_last_sale(filler: u8) {
  log = read_file_bytes("shop/sales.0") else panic("a store has both files")
  last_jam = log.find_last('j') else panic("it has a sale")
  spoil("shop/sales.0", last_jam - last_jam % 512, 512, filler)
}

test "a store of 40 sales is refused when the sector of the last one is spoiled" with scenarios {
  with_shop(() => {
    expect run_command("run shop", input: one_sale.repeat(40)).exit_code == 0
    spoil_last_sale(each(0, 0xff))
    expect is_refused(run_command("show shop"))
    expect is_refused(run_command("run shop", input: one_sale))
  })
}

type PastRun = sells | sells_in_one_batch | only_reports | is_killed | ends_in_mistake

// Returns how many sales it made.
fn make_past_run(past: PastRun) -> Int {
  printed = match past {
    :sells => run_sales(3).stdout()
    :sells_in_one_batch => run_command("run shop", input: one_sale.repeat(150)).stdout
    :only_reports => count_jam().stdout
    :is_killed => sell_and_kill(one_sale)
    :ends_in_mistake => run_command("run shop", input: one_sale + "a pay\n").stdout
  }

  printed.count("commits sale")
}

// Returns what was printed.
fn sell_and_kill(script: Str) -> Text {
  running = start_command("run shop")
  running.type_text(script)
  wait(1s)
  running.signal(:kill)
  _ = running.wait_for_exit(1s)
  running.stdout()
}

fn store_files() -> Map<Text, List<u8>> {
  main_host().edit_disk(disk => disk.files.filter((name, _) => name.starts_with("shop/")))
}

fn put_back(files: Map<Text, List<u8>>) {
  for file, _ in store_files() { remove_file(file) }
  for file, contents in files { write_file(file, contents) }
}

test "after a normal end, no spoiled sector of any file gives a wrong total" (
  past_runs: [PastRun; 3],
  checkpoints: Checkpoints,
  has_large_sectors: Bool,
  other_filler: u8,
) with scenarios {
  set_time_limit(120s)
  sector_size: Size = if has_large_sectors { 4096 } else { 512 }
  with_machine(checkpoints, () => {
    var sales = 0
    for past in past_runs { sales += make_past_run(past) }
    if past_runs[2] is :is_killed { sales += make_past_run(:only_reports) }
    power_loss()

    whole = store_files()
    for file, contents in whole {
      // Of the zeros that follow a log's last line, this tries just one sector.
      used = contents.find_last_where(byte => byte != 0) else 0
      for sector in 0..min(used / sector_size + 2, contents.size.ceil_div(sector_size)) {
        for filler in [0, ~other_filler] {
          spoil(file, sector * sector_size, sector_size, filler)
          expect_all_sales_or_refusal(sales)
          put_back(whole)
        }
      }
    }

    expect run_command("show shop") == shown_after(sales) and whole.has("shop/sales.0")
  })
}

// Each is tried twice, since a run mustn't hide the damage from the commands after it.
fn expect_all_sales_or_refusal(sales: Int) {
  for _ in 0..2 {
    shown = run_command("show shop")
    expect shown == shown_after(sales) or is_refused(shown)
    counted = count_jam()
    expect counted.stdout == exact_count(sales) or is_refused(counted)
  }
}

test "a spoiled store says what it has lost, and opens once its seal is removed" with scenarios {
  with_shop(() => {
    expect sell(9) == 9
    spoil_last_sale(0)
    expect run_command(each("show shop", "run shop")) == CommandResult {
      exit_code: 2,
      stderr: "totals: can't open the store: it's damaged, and just 7 of its 9 sales can be read. "
        + "Restore a backup, or remove sales.seal to go on without the rest\n",
    }

    remove_file("shop/sales.seal")
    expect sell(1) == 1 and run_command("show shop") == shown_after(8)
  })
}

test "a store from before there were seals gets one from a run, and not from show" with scenarios {
  with_shop(() => {
    write_file("shop/sales.0", codec.from_hex(log_with_hash_item) else panic("it's hex"))
    unsealed = store_files()
    expect run_command("show shop").exit_code == 0 and store_files() == unsealed

    expect run_command("run shop", input: one_sale.repeat(40)).exit_code == 0
    spoil_last_sale(0)
    expect is_refused(run_command("show shop"))
  })
}

test "after a crash, a spoiled last batch is still dropped, though earlier sales were sealed"
    with scenarios {
  with_shop(() => {
    expect sell(2) == 2 and sell_and_kill(one_sale.repeat(40)).contains("sale 42")
    spoil_last_sale(each(0, 0xff))
    expect run_command("show shop") == shown_after(2)
    expect count_jam().stdout == exact_count(2)
  })
}

test "whatever fails in a run on a sealed log that was cut short, the store still opens"
    with scenarios {
  with_shop(() => {
    expect sell(9) == 9
    whole = read_file_bytes("shop/sales.0") else panic("a store has both files")
    first_jam = whole.find('j') else panic("it has a sale")
    first_sale_end = first_jam + whole[first_jam..].find_or_end('\n') + 1
    write_file("shop/sales.0", whole[..first_sale_end + each(0, 20)])
    expect run_command("show shop") == shown_after(1)

    printed = simulate(() => sell(1))
    expect count_whole_sales(at_most: 2) > printed
    expect count_jam().exit_code == 0
  })
}

test "a run that can't seal the store fails, unless it only reported" with scenarios {
  with_shop(() => {
    expect sell(1) == 1
    sales = each(0, 1)
    running = start_command("run shop")
    running.type_text(one_sale.repeat(sales) + "r report cents 0\n")
    wait(1s)
    set_disk_fault(:full)
    running.close_input()
    expect running.wait_for_exit(1m) == sales * 3
    expect running.stderr().count("totals: every sale printed was saved, but not sealed") == sales

    set_disk_fault(:ok)
    expect run_command("show shop") == shown_after(1 + sales)
  })
}

test "a copy that was cut short has the right totals for the count of sales that it shows"
    with scenarios {
  with_shop(checkpoints: :frequent, () => {
    // These leave a checkpoint with a sale after it.
    expect sell(5) == 5
    var counts = Set<Int>()
    for file in ["shop/sales.0", "shop/sales.1"] {
      whole = read_file_bytes(file) else panic("a store has both files")

      // What follows the last line is room for more records.
      for size in 0..=(whole.find_last('\n') else panic("a log has a header")) {
        write_file(file, whole[..size])
        if not is_refused(run_command("show shop")) { counts.add(count_whole_sales(at_most: 5)) }
      }

      write_file(file, whole)
    }

    // The sale after the checkpoint can be lost without a word.
    expect counts.has(4) and counts.has(5)
  })
}

fn is_refused(result: CommandResult) -> Bool {
  result.exit_code == 2
    and result.stdout == ""
    and result.stderr.contains("totals: can't open the store: ")
}

test "a sale is saved and printed while the next line is still arriving" with scenarios {
  with_shop(() => {
    process = start_command("run shop")
    process.type_text("a add tea 1 50\na commit\nb add ja")
    expect becomes_true(1s, () => process.stdout() == "a commits sale 1: units 1, cents 50\n")
  })
}

test "a run stops when its output is lost" with scenarios {
  with_shop(() => {
    process = start_command("run shop")
    process.close_output()
    process.type_text("a add tea 1 50\na commit\n")
    expect process.wait_for_exit(1m) == 4
  })
}

test "an unfinished basket leaves nothing after a kill, though a report has read it"
    with scenarios {
  with_shop(() => {
    process = start_command("run shop")
    process.type_text(lines([
      "b add tea 7 50", "b add jam 1 70", "a add tea 1 50", "a commit", "r report units 8",
      "r finish",
    ]))
    expect becomes_true(1s, () => process.stdout().contains("r reports units 9, between 1 and 9"))

    process.signal(:kill)
    _ = process.wait_for_exit(1s)
    if each(false, true) { power_loss() }
    expect run_command("show shop")
      == prints(["tea: units 1, cents 50", "in all: sales 1, units 1, cents 50"])
  })
}

// What `show` prints after this many baskets of one tea and one jam.
fn shown_after(sales: Int) -> CommandResult {
  if sales == 0 { return prints(["in all: sales 0, units 0, cents 0"]) }
  prints([
    "jam: units {sales}, cents {sales * 70}",
    "tea: units {sales}, cents {sales * 50}",
    "in all: sales {sales}, units {sales * 2}, cents {sales * 120}",
  ])
}

// One such basket, while another stays open on the tea and on some oil.
const one_sale = "b add tea 9 50\nb add oil 1 30\na add tea 1 50\na add jam 1 70\na commit\n"

// Makes the sales in one run, each in a batch of its own.
fn run_sales(count: Int, sale: Str = one_sale) -> HostProcess {
  running = start_command("run shop")
  for _ in 0..count {
    running.type_text(sale)
    wait(1s)
  }

  running.close_input()
  _ = running.wait_for_exit(1m)
  running
}

// The same, but returns how many were printed.
fn sell(count: Int) -> Int { run_sales(count).stdout().count("commits sale") }

// Returns how many sales the store has, all of which have to be whole.
fn count_whole_sales(at_most: Int) -> Int {
  shown = run_command("show shop")
  kept = List.filled_by(at_most + 1, sales => shown_after(sales)).find(shown)
  expect kept is not none
  kept else 0
}

// Each sale's record names the jam, and a checkpoint replaces those records with one.
fn count_records_of_jam() -> Int {
  main_host().edit_disk(disk => disk.files.values().sum(file => file.utf8_lossy().count("jam")))
}

test "whatever fails, each sale that was printed is kept, and each basket is whole or absent"
    with scenarios {
  with_shop(() => {
    printed = simulate(() => sell(3))
    power_loss()
    expect count_whole_sales(at_most: 3) >= printed
  })
}

test "a basket is all or nothing, even if the recovery fails too" with scenarios {
  with_shop(() => {
    script = lines(["b add tea 9 50", "a add tea 1 50", "a add jam 1 70", "a commit"])

    // A seal has the lengths of the log's files, which a recovery changes.
    check_all_or_nothing("run shop", input: script, reads: ["show shop"], ignored_files: [
      "shop/sales.seal",
    ])
  })
}

test "whatever fails around a checkpoint, no sale is lost, split or counted twice" with scenarios {
  with_shop(checkpoints: :frequent, () => {
    // With no fault, the first sale and the fourth are followed by a checkpoint.
    printed = simulate(() => sell(5))
    power_loss()
    kept = count_whole_sales(at_most: 5)
    expect kept >= printed

    // The next run builds on whatever was left, through checkpoints of its own.
    expect sell(4) == 4
    power_loss()
    expect run_command("show shop") == shown_after(kept + 4)
  })
}

test "a basket that sets off a checkpoint is all or nothing, even if the recovery fails too"
    with scenarios {
  with_shop(checkpoints: :frequent, () => {
    expect sell(3) == 3

    // The sale may be kept without its checkpoint, which leaves the same sales in other bytes.
    check_all_or_nothing("run shop", input: one_sale, reads: ["show shop"], ignored_files: [
      "shop/sales.0", "shop/sales.1", "shop/sales.seal",
    ])
  })
}

test "the sales in those two tests do reach a checkpoint" with scenarios {
  with_shop(checkpoints: :frequent, () => {
    if each(true, false) {
      expect sell(5) == 5 and count_records_of_jam() == 2
    } else {
      expect sell(3) == 3 and count_records_of_jam() == 3
      expect sell(1) == 1 and count_records_of_jam() == 1
    }
  })
}

// A tea is exchanged for a jam, while another basket holds a refund of one more tea.
const one_exchange = "b refund tea 1 50\na refund tea 1 50\na add jam 1 70\na commit\n"

const sale_of_teas = "a add tea 20 50\na add jam 1 70\na commit\n"

// What `show` prints after that sale, and then this many exchanges.
fn shown_after_exchanges(count: Int) -> CommandResult {
  ending = if count == 0 { "" } else { ", after refunds of units {count}, cents {count * 50}" }
  prints([
    "jam: units {1 + count}, cents {70 + count * 70}",
    "tea: units {20 - count}, cents {1000 - count * 50}{ending}",
    "in all: sales {1 + count}, units 21, cents {1070 + count * 20}{ending}",
  ])
}

fn exchange(count: Int) -> Int {
  run_sales(count, one_exchange).stdout().count("commits sale")
}

test "whatever fails, an exchange is whole or absent, and an open refund leaves nothing"
    with scenarios {
  with_shop(checkpoints: :frequent, () => {
    expect run_command("run shop", input: sale_of_teas).exit_code == 0
    printed = simulate(() => exchange(4))
    power_loss()
    kept = List.filled_by(5, count => shown_after_exchanges(count)).find(run_command("show shop"))
      else panic("show printed something else")
    expect kept >= printed

    // The next run carries the refunds through checkpoints of its own, and can refund all the rest.
    expect exchange(4) == 4 and count_records_of_jam() < 4
    power_loss()
    expect run_command("show shop") == shown_after_exchanges(kept + 4)
    expect run_script(["a refund tea {16 - kept} 50"]) == prints(["a rolls back"])
  })
}

test "a sale that can't be saved isn't printed" with scenarios {
  with_shop(() => {
    process = start_command("run shop")
    process.type_text("a add tea 1 50\na add jam 1 70\na commit\n")
    expect becomes_true(1s, () => process.stdout().contains("sale 1"))

    set_disk_fault(:error)
    process.type_text("a add tea 1 50\na add jam 1 70\na commit\nr report cents 0\nr finish\n")
    expect process.wait_for_exit(1m) == 3
    expect process.stdout() == "a commits sale 1: units 2, cents 120\n"
    expect process.stderr().contains("totals: the sales after the last one printed")
  })
}

test "whatever fails, sales that a run says weren't saved never turn up" with scenarios {
  with_shop(checkpoints: :frequent, () => {
    ended = simulate(() => run_sales(3))
    if each(true, false) { power_loss() }
    if ended.stderr().contains("weren't saved") {
      expect count_whole_sales(at_most: 3) == ended.stdout().count("commits sale")
    }
  })
}

test "a run on a disk that fills up says that its sale wasn't saved" with scenarios {
  with_shop(() => {
    running = start_command("run shop")
    wait(1s)
    set_disk_fault(:full)
    running.type_text("a add {"x".repeat(100_000)} 1 1\na commit\n")
    expect running.wait_for_exit(1m) == 3
    expect running.stderr().contains("totals: the sales after the last one printed weren't saved")
    expect run_command("show shop") == shown_after(0)
  })
}

test "whatever fails in the run that creates a store, its sales are kept and the next run works"
    with scenarios {
  with_machine(:usual, () => {
    printed = simulate(() => sell(1))
    power_loss()
    expect sell(1) == 1
    expect count_whole_sales(at_most: 2) > printed
  })
}

fn count_jam() -> CommandResult { run_script(["r report units 0 jam", "r finish"]) }

fn exact_count(units: Int) -> Text {
  "r reports units {units}, between {units} and {units}, charged 0 of 0\n"
}

test "whatever stopped the last run, a sale that a report counts is kept" with scenarios {
  with_shop(checkpoints: :frequent, () => {
    _ = simulate(() => sell(2))
    counted = count_jam()
    power_loss()
    expect counted.stdout == exact_count(count_whole_sales(at_most: 2))
  })
}

test "whatever stopped the last run, a sale that show prints is kept" with scenarios {
  with_shop(checkpoints: :frequent, () => {
    ended = simulate(() => run_sales(2))

    // NOTES.md's exception: the run couldn't take out a sale whose sync failed, or was killed
    // first.
    is_stranded = main_host().edit_disk(disk => disk.has_lost_writes())
      and not ended.stderr().contains("weren't saved")
    shown = count_whole_sales(at_most: 2)
    power_loss()
    kept = count_whole_sales(at_most: 2)
    expect kept == shown
      or (is_stranded and kept == ended.stdout().count("commits sale") and shown == kept + 1)
  })
}

// Makes a sale, and then one whose sync fails, as do this many tries at taking it out again. Its
// item's long name takes it into a new block of the file. Returns the run's messages.
fn fail_a_sale(failed_removals: Size) -> Text {
  running = start_command("run shop")
  running.type_text(one_sale)
  wait(1s)
  main_host().edit_disk(disk => {
    disk.lose_added_bytes()
    disk.failing_changes = [1] + List.filled(failed_removals, 0)
  })

  running.type_text("a add jam 1 70\na add {"x".repeat(5000)} 1 1\na commit\n")
  expect running.wait_for_exit(1m) == 3
  main_host().edit_disk(disk => disk.failing_changes = [])
  running.stderr()
}

// Leaves a sale that reads back but will never reach the disk.
fn strand_a_sale() {
  expect fail_a_sale(failed_removals: 20).contains("may or may not be saved")
}

test "a disk that fails only briefly leaves no unsaved sale for show to count" with scenarios {
  with_shop(() => {
    messages = fail_a_sale(failed_removals: each(0..=3))
    expect count_whole_sales(at_most: 1) == 1
    expect messages.contains("weren't saved")
    power_loss()
    expect count_whole_sales(at_most: 1) == 1
  })
}

test "no report counts a sale that a full disk keeps from being made safe" with scenarios {
  with_shop(() => {
    strand_a_sale()
    set_disk_fault(:full)
    refused = count_jam()
    expect refused.exit_code == 2 and refused.stdout == ""
    expect refused.stderr.ends_with(
      "totals: can't open the store: the disk has no room to recover it after a crash\n"
    )

    expect run_command("show shop").exit_code == 0

    set_disk_fault(:ok)
    expect count_jam().stdout == exact_count(2)
    power_loss()
    expect count_jam().stdout == exact_count(2)
  })
}

test "two commands at once act as if one ran after the other" with scenarios {
  with_shop(() => {
    write_file("tea", "a add tea 1 50\na commit\n")
    write_file("jam", "b add jam 1 70\nb commit\n")
    check_concurrent(
      each("run shop tea", "show shop"),
      each("run shop jam", "show shop"),
      reads: ["show shop"],
      busy: ["another run has the store open"],
    )
  })
}

test "show works wherever a run's checkpoint overtakes it" with scenarios {
  with_shop(checkpoints: :frequent, () => {
    expect sell(3) == 3
    write_file("sale", one_sale)

    // There are no `busy` words, so neither may give way to the other.
    if each(true, false) {
      check_concurrent("show shop", "run shop sale", reads: ["show shop"])
    } else {
      check_concurrent("run shop sale", "show shop", reads: ["show shop"])
    }
  })
}

test "the exchange in the next test does reach a checkpoint" with scenarios {
  with_shop(checkpoints: :frequent, () => {
    expect run_command("run shop", input: sale_of_teas).exit_code == 0
    expect exchange(2) == 2 and exchange(1) == 1 and count_records_of_jam() == 1
  })
}

test "show never meets a refund without its sale, wherever a checkpoint overtakes it"
    with scenarios {
  with_shop(checkpoints: :frequent, () => {
    expect run_command("run shop", input: sale_of_teas).exit_code == 0

    expect exchange(2) == 2 and count_records_of_jam() == 3
    write_file("exchange", one_exchange)
    if each(true, false) {
      check_concurrent("show shop", "run shop exchange", reads: ["show shop"])
    } else {
      check_concurrent("run shop exchange", "show shop", reads: ["show shop"])
    }
  })
}

const morning: [u8] = embed "../examples/morning.txt"

test "the README's example" with scenarios {
  with_shop(() => {
    expect run_command("run shop", input: morning) == prints([
      "ann commits sale 1: units 3, cents 508",
      "rough reports cents 637, between 508 and 766, charged 258 of 500",
      "exact waits to read milk",
      "bob commits sale 2: units 1, cents 129",
      "exact reports cents 637, between 637 and 637, charged 0 of 0",
      "cy waits for count, which has read milk",
      "count reports units 3, between 3 and 3, charged 0 of 1",
      "cy commits sale 3: units 2, cents 258",
    ])
  })
}
