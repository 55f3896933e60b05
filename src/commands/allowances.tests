// Reports that run out of allowance, and the `allow` step that gives them a new one.
import server/scenarios { CommandResult, run_command }
import ./shop { lines, prints, run_script, with_shop }

test "a waiting report goes on once a new allowance covers the item that stopped it"
    with scenarios {
  with_shop(() => {
    script = [
      "a add milk 2 129",
      "a commit",
      "b add milk 1 129",
      "r report cents 0",
      "r finish",
      "r allow 128",
      "r allow 129",
      "b commit",
    ]
    expect run_script(script) == prints([
      "a commits sale 1: units 2, cents 258",
      "r waits to read milk",
      "r now allows 128",
      "r now allows 129",
      "r reports cents 387, between 258 and 387, charged 129 of 129",
      "b commits sale 2: units 1, cents 129",
    ])
  })
}

test "baskets that wait for a report try again, in order, at each new allowance" with scenarios {
  with_shop(() => {
    script = [
      "a add milk 2 129",
      "a commit",
      "r report cents 100",
      "r read 1",
      "b add milk 1 129",
      "b commit",
      "c refund milk 1 120",
      "c commit",
      "r allow 200",
      "r allow 249",
      "r finish",
    ]
    expect run_script(script) == prints([
      "a commits sale 1: units 2, cents 258",
      "b waits for r, which has read milk",
      "c waits for r, which has read milk",
      "r now allows 200",
      "b commits sale 2: units 1, cents 129",
      "c waits for r, which has read milk",
      "r now allows 249",
      "c commits sale 3: units -1, cents -120, after refunds of units 1, cents 120",
      "r reports cents 258, between 138 and 387, charged 249 of 249",
    ])
  })
}

test "loosening an urgent report lets the lanes start again" with scenarios {
  with_shop(() => {
    script = [
      "a add tea 1 300",
      "a add oil 1 400",
      "u urgent cents 0",
      "u finish",
      "b add jam 1 200",
      "b commit",
      "u allow 500",
      "u allow 1000",
    ]
    expect run_script(script) == prints([
      "u waits to read tea",
      "b waits to start, as u is urgent",
      "u now allows 500",
      "u waits to read oil",
      "u now allows 1000",
      "u reports cents 700, between 0 and 700, charged 700 of 1000",
      "b commits sale 1: units 1, cents 200",
      "a rolls back",
    ])
  })
}

test "a report that's tightened keeps its charges, and makes baskets wait sooner" with scenarios {
  with_shop(() => {
    script = [
      "a add milk 2 129",
      "a commit",
      "r report units 10",
      "r read 1",
      "b add milk 2 129",
      "r allow 3",
      "b add milk 1 129",
      "b add milk 1 129",
      "b commit",
      "r finish",
    ]
    expect run_script(script) == prints([
      "a commits sale 1: units 2, cents 258",
      "r now allows 3",
      "b waits for r, which has read milk",
      "r reports units 2, between 2 and 5, charged 3 of 3",
      "b commits sale 2: units 4, cents 516",
    ])
  })
}

test "an allow is for the report that's open now, if there is one" with scenarios {
  with_shop(() => {
    script = [
      "r allow 5",
      "a add tea 1 300",
      "r report cents 0",
      "r finish",
      "r report units 0",
      "r finish",
      "r allow 300",
      "a allow 9",
      "a commit",
      "r allow 7",
    ]
    expect run_script(script) == prints([
      "r has no open report",
      "r waits to read tea",
      "r now allows 300",
      "r reports cents 300, between 0 and 300, charged 300 of 300",
      "r waits to read tea",
      "a has no open report",
      "a commits sale 1: units 1, cents 300",
      "r reports units 1, between 1 and 1, charged 0 of 0",
      "r has no open report",
    ])
  })
}

test "a report that starts over has its new allowance" with scenarios {
  with_shop(() => {
    script = [
      "a add tea 1 100",
      "a add jam 1 500",
      "r report cents 100",
      "r finish",
      "r allow 200",
      "a add tea 2 100",
      "a commit",
    ]
    expect run_script(script) == prints([
      "r waits to read jam",
      "r now allows 200",
      "r starts over to let a through",
      "a commits sale 1: units 4, cents 800",
      "r reports cents 800, between 800 and 800, charged 0 of 200",
    ])
  })
}

test "an allow takes the largest allowance, but no measure" with scenarios {
  with_shop(() => {
    script = [
      "r report cents 5",
      "r allow 9223372036854775807 # the most",
      "r allow cents 5",
      "r finish",
    ]
    expect run_script(script) == CommandResult {
      exit_code: 1,
      stdout: lines([
        "r now allows 9223372036854775807",
        "r reports cents 0, between 0 and 0, charged 0 of 9223372036854775807",
      ]),
      stderr: "totals: line 3: expected just an allowance, from 0 to 2^63 - 1\n",
    }
  })
}

test "an allowance that the bounds are already wider than is refused, and the run goes on"
    with scenarios {
  with_shop(() => {
    script = [
      "a add milk 2 129", "r report cents 300", "r read 1", "b add milk 1 129", "b commit",
      "r allow 0", "r allow 0257", "r finish",
    ]
    expect run_script(script) == prints([
      "b waits for r, which has read milk",
      "r can't allow 0: its bounds are already 258 apart",
      "r can't allow 257: its bounds are already 258 apart",
      "r reports cents 258, between 0 and 258, charged 258 of 300",
      "b commits sale 1: units 1, cents 129",
      "a rolls back",
    ])
  })
}

test "of two reports that wait for an abandoned basket, each goes on as soon as it can"
    with scenarios {
  with_shop(() => {
    script = [
      "gone add gum 1 99",
      "r report cents 0 gum",
      "r finish",
      "s report units 0",
      "s finish",
      "a add tea 2 250",
      "a commit",
      "r allow 99",
      "b add tea 1 250",
      "gone abort",
      "b commit",
    ]
    expect run_script(script) == prints([
      "r waits to read gum",
      "s waits to read gum",
      "a commits sale 1: units 2, cents 500",
      "r now allows 99",
      "r reports cents 99, between 0 and 99, charged 99 of 99",
      "gone rolls back",
      "s waits to read tea",
      "b commits sale 2: units 1, cents 250",
      "s reports units 3, between 3 and 3, charged 0 of 0",
    ])
  })
}

test "a report that starts over finds what has changed among the old items" with scenarios {
  with_shop(() => {
    script = [
      "p add old1 2 100",
      "p add old2 1 300",
      "p add tea 1 50",
      "p add jam 1 70",
      "p commit",
      "a add jam 2 70",
      "r report cents 100",
      "r finish",
      "b add tea 3 50",
      "b commit",
      "c refund old1 1 100",
      "c commit",
      "d add old2 1 60",
      "a commit",
    ]
    expect run_script(script) == prints([
      "p commits sale 1: units 5, cents 620",
      "r waits to read jam",
      "r starts over to let b through",
      "b commits sale 2: units 3, cents 150",
      "c commits sale 3: units -1, cents -100, after refunds of units 1, cents 100",
      "a commits sale 4: units 2, cents 140",
      "r reports cents 870, between 810 and 870, charged 60 of 100",
      "d rolls back",
    ])
  })
}

test "after a void, a report can be tightened below its charges, but not below its bounds"
    with scenarios {
  with_shop(() => {
    script = [
      "a add tea 1 5",
      "a commit",
      "r report units 9",
      "r read 1",
      "a add tea 2 5",
      "a void tea 2 5",
      "a add jam 1 5",
      "r allow 1",
      "r allow 3",
      "r finish",
      "a commit",
    ]
    expect run_script(script) == prints([
      "a commits sale 1: units 1, cents 5",
      "r can't allow 1: its bounds are already 2 apart",
      "r now allows 3",
      "r waits to read jam",
      "a commits sale 2: units 1, cents 5",
      "r reports units 2, between 2 and 4, charged 4 of 3",
    ])
  })
}

test "a report that opened after a basket began to wait starts over to let it through"
    with scenarios {
  with_shop(() => {
    script = [
      "a add tea 1 250",
      "a commit",
      "r report cents 0",
      "r read 1",
      "a add tea 1 250",
      "a commit",
      "s report cents 0 tea",
      "s read 1",
      "r finish",
      "s finish",
    ]
    expect run_script(script) == prints([
      "a commits sale 1: units 1, cents 250",
      "a waits for r, which has read tea",
      "r reports cents 250, between 250 and 250, charged 0 of 0",
      "s starts over to let a through",
      "a commits sale 2: units 1, cents 250",
      "s reports cents 500, between 500 and 500, charged 0 of 0",
    ])
  })
}

test "reports that are partway through forty items are charged on both sides of their places"
    with scenarios {
  with_shop(() => {
    stock = List.filled_by(40, i => "p add i{i + 1} 2 10\n").join("")
    script = [
      "p commit",
      "q report cents 0",
      "q finish",
      "r report cents 30",
      "r read 17",
      "s report units 2 i40 i17 i3",
      "s read 2",
      "a add i17 1 10",
      "b refund i3 1 10",
      "c add i18 1 10",
      "d add i32 1 10",
      "r finish",
      "s finish",
      "d commit",
      "c abort",
      "b commit",
      "a commit",
    ]
    expect run_command("run shop", input: stock + lines(script)) == prints([
      "p commits sale 1: units 80, cents 800",
      "q reports cents 800, between 800 and 800, charged 0 of 0",
      "r waits to read i32",
      "s reports units 6, between 5 and 7, charged 2 of 2",
      "d commits sale 2: units 1, cents 10",
      "r reports cents 820, between 800 and 830, charged 30 of 30",
      "c rolls back",
      "b commits sale 3: units -1, cents -10, after refunds of units 1, cents 10",
      "a commits sale 4: units 1, cents 10",
    ])
  })
}
