// How a run reads its script: its end, mistakes, comments and byte-order marks.
import server/scenarios { CommandResult, run_command, write_file }
import ../drawn
import ./shop { lines, prints, run_script, with_shop }
import ./warnings { warning }

test "the end of a script rolls back its open baskets, and answers its open reports"
    with scenarios {
  with_shop(() => {
    expect run_script(["a add tea 1 50", "r report cents 0", "r read 1"]) == prints([
      "r waits to read tea",
      "a rolls back",
      "r reports cents 0, between 0 and 0, charged 0 of 0",
    ])
    expect run_command("show shop") == prints(["in all: sales 0, units 0, cents 0"])
  })
}

test "a mistake stops the script, but a commit that was queued before it goes through"
    with scenarios {
  with_shop(() => {
    script = [
      "a add tea 1 50", "a commit", "r report units 0", "r read 1",
      "a add tea 1 50", "a commit", "b add jam 2 70", "b void jam 1 7", "b commit",
    ]
    expect run_script(script) == CommandResult {
      exit_code: 1,
      stdout: lines([
        "a commits sale 1: units 1, cents 50",
        "a waits for r, which has read tea",
        "b rolls back",
        "r reports units 1, between 1 and 1, charged 0 of 0",
        "a commits sale 2: units 1, cents 50",
      ]),
      stderr: "totals: line 8: the basket doesn't hold that many of the item at that price\n",
    }
  })
}

test "a comment in Latin-1 doesn't stop the script" with scenarios {
  with_shop(() => {
    expect run_command("run shop", input: concat(["a add tea 1 50\n# caf", [0xe9], "\na commit\n"]))
      == prints(["a commits sale 1: units 1, cents 50"])
  })
}

test "a comment after a report isn't a list of items" with scenarios {
  with_shop(() => {
    expect run_script(["a add milk 2 129", "a commit", "r report cents 0 # all of it", "r finish"])
      == prints([
        "a commits sale 1: units 2, cents 258",
        "r reports cents 258, between 258 and 258, charged 0 of 0",
      ])
  })
}

test "a comment may follow any step, and end with LF, CRLF or the script" with scenarios {
  with_shop(() => {
    script = [
      "a add milk 3 129 # three",
      "a void milk 1 129\t#\tone was warm",
      "b add tea 1 250 #",
      "a commit # paid # by card",
      "u urgent units 5 #\r",
      "u read 2 # both\r",
      "b abort # walked off",
      "u finish # done",
    ]
    expect run_command("run shop", input: script.join("\n")) == prints([
      "a commits sale 1: units 2, cents 258",
      "b rolls back",
      "u reports units 3, between 2 and 3, charged 1 of 5",
    ])
  })
}

test "a # that touches a word is part of an item" with scenarios {
  with_shop(() => {
    script = [
      "a add #4011 3 25 # bananas",
      "a add no#2 1 90",
      "a add milk 1 129",
      "a commit",
      "r report cents 0 #4011 no#2 # not milk",
      "r finish",
      "s report cents 0 #all",
      "s finish",
    ]
    expect run_script(script) == CommandResult {
      stdout: lines([
        "a commits sale 1: units 5, cents 294",
        "r reports cents 165, between 165 and 165, charged 0 of 0",
        "s reports cents 0, between 0 and 0, charged 0 of 0",
      ]),
      stderr: warning("s", "#all"),
    }
  })
}

test "a step that a comment cuts short is a mistake" with scenarios {
  with_shop(() => {
    script = ["a add tea 1 250", each("a add milk 2 # 129", "a add # 2 129"), "a commit"]
    expect run_script(script) == CommandResult {
      exit_code: 1,
      stdout: "a rolls back\n",
      stderr: "totals: line 2: expected ITEM UNITS PRICE, with 1 or more units and a price in whole cents\n",
    }
  })
}

test "comments change nothing that a run prints, saves or exits with" (
  seed: u64,
  words: List<u8>,
  ends_in_mistake: Bool,
) with scenarios {
  with_shop(() => {
    expect run_command("run commented").exit_code == 0
    var script = drawn.lines(:tight, seed), commented = List<u8>()
    if ends_in_mistake { script.push("a add milk 2") }
    comment = concat([" # tea 1 ", words.replace("\n", " ")])
    for at, line in script {
      commented.append(concat([line, comment, if at % 2 == 0 { "\n" } else { "\r\n" }]))
    }

    expect run_command("run commented", input: commented)
      == run_command("run shop", input: script.join("\n"))
    expect run_command("show commented") == run_command("show shop")
  })
}

test "joined scripts that each begin with a byte-order mark lose no scan" with scenarios {
  with_shop(() => {
    day = "\u{feff}ann add milk 2 129\nann add tea 1 250\nann commit\n"
    expect run_command("run shop", input: day + day) == prints([
      "ann commits sale 1: units 3, cents 508",
      "ann commits sale 2: units 3, cents 508",
    ])
    expect run_command("show shop") == prints([
      "milk: units 4, cents 516",
      "tea: units 2, cents 500",
      "in all: sales 2, units 6, cents 1016",
    ])
  })
}

test "byte-order marks may begin a step, a comment or a blank line" with scenarios {
  with_shop(() => {
    script = [
      "\u{feff}\u{feff}a add milk 1 100",
      "\u{feff}# Tuesday",
      "\u{feff}",
      "\u{feff}\u{feff}a add tea 1 250 # a mark \u{feff} in a comment",
      "\u{feff}  a commit",
      "\u{feff}r report cents 0",
      "r finish",
      "\u{feff}",
    ]
    expect run_command("run shop", input: script.join("\r\n")) == prints([
      "a commits sale 1: units 2, cents 350",
      "r reports cents 350, between 350 and 350, charged 0 of 0",
    ])
  })
}

test "a byte-order mark before an item is a mistake" with scenarios {
  with_shop(() => {
    script = [
      "a add milk 1 100",
      "a commit",
      "b add tea 1 250",
      "b add \u{feff}milk 1 100",
      "b commit",
    ]
    expect run_script(script) == CommandResult {
      exit_code: 1,
      stdout: lines(["a commits sale 1: units 1, cents 100", "b rolls back"]),
      stderr: "totals: line 4: the line isn't printable UTF-8\n",
    }
  })
}

test "byte-order marks that begin lines change nothing that a run prints, saves or exits with" (
  seed: u64,
  mark_counts: [u8; 7],
  ends_in_mistake: Bool,
) with scenarios {
  with_shop(() => {
    expect run_command("run marked").exit_code == 0
    var script: List<Text> = ["", "# Tuesday", " "], marked = ""
    script.append(drawn.lines(:refunds, seed))
    if ends_in_mistake { script.push("a add milk 2") }
    for at, line in script {
      marked.add("{"\u{feff}".repeat(mark_counts[at % 7] % 3)}{line}\n")
    }

    expect run_command("run marked", input: marked)
      == run_command("run shop", input: script.join("\n"))
    expect run_command("show marked") == run_command("show shop")
  })
}

test "a script in a file leaves standard input unread, and what it left open ends in order of name"
    with scenarios {
  with_shop(() => {
    write_file("days/monday.txt", lines([
      "a add bag 2 0",
      "a add tea 1 250",
      "a void tea 1 250",
      "a commit",
      "z add jam 1 70",
      "b add jam 2 70",
      "s report units 0",
      "r report cents 210",
      "r read 3",
    ]))
    expect run_command("run shop days/monday.txt", input: "x add oil 1 5\nx commit\n") == prints([
      "a commits sale 1: units 2, cents 0",
      "b rolls back",
      "z rolls back",
      "r reports cents 210, between 0 and 210, charged 210 of 210",
      "s reports units 2, between 2 and 2, charged 0 of 0",
    ])
  })
}

test "one scan of 2^63 cents is a mistake, though totals can be larger" with scenarios {
  with_shop(() => {
    add = "a add gold 9223372036854775807 1"
    too_large = "b add gold 2 4611686018427387904"
    script = [add, add, add, "a commit", "r report cents 0", "r finish", too_large]
    total = "27670116110564327421"
    expect run_script(script) == CommandResult {
      exit_code: 1,
      stdout: lines([
        "a commits sale 1: units {total}, cents {total}",
        "r reports cents {total}, between {total} and {total}, charged 0 of 0",
      ]),
      stderr: "totals: line 7: the units times the price has to be less than 2^63\n",
    }
  })
}
