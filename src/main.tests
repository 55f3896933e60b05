// These tests run the real main on a simulated machine. The rest of them are in commands/, by
// topic.
import server/scenarios {
  CommandResult, becomes_true, power_loss, run_command, start_command, write_file,
}
import ./commands/shop { prints, run_script, with_shop }
import ./drawn
import ./ledger { Ledger }

// With `frequent`, the log doesn't have to grow by megabytes before a checkpoint.
pub type Checkpoints = usual | frequent

// Runs a test's commands on a machine that has no store.
pub fn with_machine(checkpoints: Checkpoints, scene: fn()) {
  scenarios.run(
    () => if checkpoints is :frequent { obey_command(checkpoint_bytes: 1) } else { main() },
    autostart: false,
    scene,
  )
}

const morning: [u8] = embed "../examples/morning.txt"

test "the README's example" with scenarios {
  with_shop(() => {
    expect run_command("run shop", input: morning) == prints([
      "ann commits sale 1: units 3, cents 508",
      "rough reports cents 637, between 508 and 766, charged 258 of 500",
      "exact waits to read milk",
      "bob commits sale 2: units 1, cents 129",
      "exact reports cents 637, between 637 and 637, charged 0 of 0",
      "cy waits for count, which has read milk",
      "count reports units 3, between 3 and 3, charged 0 of 1",
      "cy commits sale 3: units 2, cents 258",
    ])
  })
}

test "sales are kept from one run to the next" with scenarios {
  with_shop(() => {
    expect run_script(["a add tea 3 50", "a add jam 1 70", "a void tea 1 50", "a commit"])
      == prints(["a commits sale 1: units 3, cents 170"])

    write_file("script", "b add tea 1 40\r\nb commit\r\nr report cents 0\r\nr finish")
    expect run_command("run shop script") == prints([
      "b commits sale 2: units 1, cents 40",
      "r reports cents 210, between 210 and 210, charged 0 of 0",
    ])
    expect run_command("show shop") == prints([
      "jam: units 1, cents 70",
      "tea: units 3, cents 140",
      "in all: sales 2, units 4, cents 210",
    ])
  })
}

test "a free item and a sale of nothing are kept too" with scenarios {
  with_shop(() => {
    expect run_script(["a add bag 2 0", "a commit"]).exit_code == 0
    expect run_script(["a add tea 1 50", "a void tea 1 50", "a commit"])
      == prints(["a commits sale 2: units 0, cents 0"])
    expect run_command("show shop")
      == prints(["bag: units 2, cents 0", "in all: sales 2, units 2, cents 0"])
  })
}

test "after each run, the store holds what the scripts have committed" (seeds: [u64; 3])
    with scenarios {
  mix: drawn.Mix = each(:tight, :refunds)
  with_shop(() => {
    var ledger = Ledger()
    for seed in seeds {
      script = drawn.lines(mix, seed)
      ended = run_command("run shop", input: script.join("\n"))
      expect ended.exit_code == 0
      ledger.add_run(script, ended.stdout)

      power_loss()
      expect run_command("show shop") == CommandResult { stdout: ledger.shown() }
    }
  })
}

test "totals and bounds go past 64 bits" with scenarios {
  with_shop(() => {
    most = "9223372036854775807"
    add = "a add gold {most} 1"
    expect run_script([add, add, "a commit"]).exit_code == 0
    expect run_script(["r report cents {most}", "r read 1", add, "a commit"]) == prints([
      "a commits sale 2: units {most}, cents {most}",
      "r reports cents 18446744073709551614, between 18446744073709551614 and 27670116110564327421, charged {most} of {most}",
    ])
  })
}

test "a script or a store that's missing gets a message, and exit code 2" with scenarios {
  with_shop(() => {
    expect run_command("run new x") == CommandResult {
      exit_code: 2,
      stderr: "totals: can't read the script: \"x\": no such file or folder\n",
    }

    expect run_command("show new")
      == CommandResult { exit_code: 2, stderr: "totals: there's no store in that folder\n" }
  })
}

test "a sale is saved and printed while the next line is still arriving" with scenarios {
  with_shop(() => {
    process = start_command("run shop")
    process.type_text("a add tea 1 50\na commit\nb add ja")
    expect becomes_true(1s, () => process.stdout() == "a commits sale 1: units 1, cents 50\n")
  })
}

test "a run stops when its output is lost" with scenarios {
  with_shop(() => {
    process = start_command("run shop")
    process.close_output()
    process.type_text("a add tea 1 50\na commit\n")
    expect process.wait_for_exit(1m) == 4
  })
}
