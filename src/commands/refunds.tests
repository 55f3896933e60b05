// Refunds: what they print, when they're refused, and what they cost a report.
import server/scenarios { CommandResult, run_command }
import ./shop { lines, prints, run_script, with_shop }

test "refunds and exchanges commit as sales, and are kept from one run to the next" with scenarios {
  with_shop(() => {
    script = [
      "a add milk 3 129",
      "a add tea 2 250",
      "a add jam 1 300",
      "a commit",
      "b refund milk 1 129 # sour",
      "b commit",
      "c refund tea 2 250",
      "c add milk 1 129",
      "c commit",
      "r report cents 0",
      "r finish",
    ]
    expect run_script(script) == prints([
      "a commits sale 1: units 6, cents 1187",
      "b commits sale 2: units -1, cents -129, after refunds of units 1, cents 129",
      "c commits sale 3: units -1, cents -371, after refunds of units 2, cents 500",
      "r reports cents 687, between 687 and 687, charged 0 of 0",
    ])

    next = [
      "d refund tea 1 250",
      "d refund milk 1 129",
      "d add milk 1 99",
      "d commit",
      "e refund jam 1 300",
    ]
    expect run_script(next) == prints([
      "d can't refund tea 1 250: units 0, cents 0 left",
      "d commits sale 4: units 0, cents -30, after refunds of units 1, cents 129",
      "e rolls back",
    ])

    expect run_command("show shop") == prints([
      "jam: units 1, cents 300",
      "milk: units 3, cents 357, after refunds of units 2, cents 258",
      "tea: units 0, cents 0, after refunds of units 2, cents 500",
      "in all: sales 4, units 4, cents 657, after refunds of units 4, cents 758",
    ])
  })
}

test "a refund of more than is left is refused, and the run goes on" with scenarios {
  with_shop(() => {
    script = [
      "a add milk 3 129",
      "a commit",
      "x add milk 5 129",
      "x refund milk 4 129",
      "a refund milk 2 129",
      "b refund milk 2 129",
      "b refund milk 1 130",
      "c refund figs 1 0",
      "c commit",
      "a abort",
      "b refund milk 2 129",
      "b commit",
    ]
    expect run_script(script) == prints([
      "a commits sale 1: units 3, cents 387",
      "x can't refund milk 4 129: units 3, cents 387 left",
      "b can't refund milk 2 129: units 1, cents 129 left",
      "b can't refund milk 1 130: units 1, cents 129 left",
      "c can't refund figs 1 0: units 0, cents 0 left",
      "c commits sale 2: units 0, cents 0",
      "a rolls back",
      "b commits sale 3: units -2, cents -258, after refunds of units 2, cents 258",
      "x rolls back",
    ])
  })
}

test "a report is charged for open adds and open refunds alike" with scenarios {
  with_shop(() => {
    script = [
      "a add milk 5 100",
      "a commit",
      "b add milk 2 100",
      "b refund milk 1 100",
      "r report cents 300",
      "r finish",
      "s report units 2",
      "s finish",
      "b void milk 2 100",
      "b commit",
    ]
    expect run_script(script) == prints([
      "a commits sale 1: units 5, cents 500",
      "r reports cents 600, between 400 and 700, charged 300 of 300",
      "s waits to read milk",
      "s reports units 4, between 4 and 5, charged 1 of 2",
      "b commits sale 2: units -1, cents -100, after refunds of units 1, cents 100",
    ])
  })
}

test "a refund that waits reserves nothing, and is judged again" with scenarios {
  with_shop(() => {
    script = [
      "a add milk 3 100",
      "a add tea 1 50",
      "a commit",
      "r report cents 400",
      "r read 1",
      "b refund milk 2 100",
      "b abort",
      "c refund milk 2 100",
      "c refund milk 2 100",
      "c commit",
      "d refund milk 1 100",
      "d commit",
      "e refund milk 1 100",
      "e commit",
      "r finish",
    ]
    expect run_script(script) == prints([
      "a commits sale 1: units 4, cents 350",
      "b rolls back",
      "c can't refund milk 2 100: units 1, cents 100 left",
      "c commits sale 2: units -2, cents -200, after refunds of units 2, cents 200",
      "d waits for r, which has read milk",
      "e waits for r, which has read milk",
      "r reports cents 350, between 50 and 350, charged 400 of 400",
      "d commits sale 3: units -1, cents -100, after refunds of units 1, cents 100",
      "e can't refund milk 1 100: units 0, cents 0 left",
      "e commits sale 4: units 0, cents 0",
    ])
  })
}

test "a refused refund starts its basket, and one that's held back is judged when it starts"
    with scenarios {
  with_shop(() => {
    script = [
      "a add milk 2 100",
      "a commit",
      "b add tea 1 250",
      "c refund figs 1 80",
      "u urgent cents 0",
      "u finish",
      "n refund tea 1 250",
      "n commit",
      "c refund milk 1 100",
      "c commit",
      "b commit",
    ]
    expect run_script(script) == prints([
      "a commits sale 1: units 2, cents 200",
      "c can't refund figs 1 80: units 0, cents 0 left",
      "u waits to read tea",
      "n waits to start, as u is urgent",
      "u starts over to let c through",
      "c commits sale 2: units -1, cents -100, after refunds of units 1, cents 100",
      "b commits sale 3: units 1, cents 250",
      "u reports cents 350, between 350 and 350, charged 0 of 0",
      "n commits sale 4: units -1, cents -250, after refunds of units 1, cents 250",
    ])
  })
}

test "a void doesn't take back a refund" with scenarios {
  with_shop(() => {
    expect run_script([
      "a add milk 2 129",
      "a commit",
      "b refund milk 1 129",
      "b void milk 1 129",
      "b commit",
    ])
      == CommandResult {
        exit_code: 1,
        stdout: lines(["a commits sale 1: units 2, cents 258", "b rolls back"]),
        stderr: "totals: line 4: the basket doesn't hold that many of the item at that price\n",
      }
  })
}

test "refunds, and a sale's net below zero, go past 64 bits" with scenarios {
  with_shop(() => {
    most = "9223372036854775807"
    (add, refund) = ("a add gold {most} 1", "a refund gold {most} 1")
    expect run_script([add, add, "a commit"]).exit_code == 0

    twice = "18446744073709551614"
    ending = "after refunds of units {twice}, cents {twice}"
    expect run_script([refund, refund, "a commit"])
      == prints(["a commits sale 2: units -{twice}, cents -{twice}, {ending}"])
    expect run_command("show shop")
      == prints(["gold: units 0, cents 0, {ending}", "in all: sales 2, units 0, cents 0, {ending}"])
  })
}
