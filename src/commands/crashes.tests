// Runs that meet a kill, a power cut, or a disk that fails or fills up.
import server/scenarios {
  becomes_true, check_all_or_nothing, main_host, power_loss, run_command, set_disk_fault,
  start_command, wait,
}
import ../main { with_machine }
import ./shop {
  count_jam, count_records_of_jam, count_whole_sales, exact_count, exchange, lines, one_sale,
  prints, run_sales, run_script, sale_of_teas, sell, shown_after, shown_after_exchanges, with_shop,
}

// Makes a sale, and then one whose sync fails, as do this many tries at taking it out again. Its
// item's long name takes it into a new block of the file. Returns the run's messages.
fn fail_a_sale(failed_removals: Size) -> Text {
  running = start_command("run shop")
  running.type_text(one_sale)
  wait(1s)
  main_host().edit_disk(disk => {
    disk.lose_added_bytes()
    disk.failing_changes = [1] + List.filled(failed_removals, 0)
  })

  running.type_text("a add jam 1 70\na add {"x".repeat(5000)} 1 1\na commit\n")
  expect running.wait_for_exit(1m) == 3
  main_host().edit_disk(disk => disk.failing_changes = [])
  running.stderr()
}

// Leaves a sale that reads back but will never reach the disk.
fn strand_a_sale() {
  expect fail_a_sale(failed_removals: 20).contains("may or may not be saved")
}

test "an unfinished basket leaves nothing after a kill, though a report has read it"
    with scenarios {
  with_shop(() => {
    process = start_command("run shop")
    process.type_text(lines([
      "b add tea 7 50", "b add jam 1 70", "a add tea 1 50", "a commit", "r report units 8",
      "r finish",
    ]))
    expect becomes_true(1s, () => process.stdout().contains("r reports units 9, between 1 and 9"))

    process.signal(:kill)
    _ = process.wait_for_exit(1s)
    if each(false, true) { power_loss() }
    expect run_command("show shop")
      == prints(["tea: units 1, cents 50", "in all: sales 1, units 1, cents 50"])
  })
}

test "whatever fails, each sale that was printed is kept, and each basket is whole or absent"
    with scenarios {
  with_shop(() => {
    printed = simulate(() => sell(3))
    power_loss()
    expect count_whole_sales(at_most: 3) >= printed
  })
}

test "a basket is all or nothing, even if the recovery fails too" with scenarios {
  with_shop(() => {
    script = lines(["b add tea 9 50", "a add tea 1 50", "a add jam 1 70", "a commit"])

    // A seal has the lengths of the log's files, which a recovery changes.
    check_all_or_nothing("run shop", input: script, reads: ["show shop"], ignored_files: [
      "shop/sales.seal",
    ])
  })
}

test "whatever fails around a checkpoint, no sale is lost, split or counted twice" with scenarios {
  with_shop(checkpoints: :frequent, () => {
    // With no fault, the first sale and the fourth are followed by a checkpoint.
    printed = simulate(() => sell(5))
    power_loss()
    kept = count_whole_sales(at_most: 5)
    expect kept >= printed

    // The next run builds on whatever was left, through checkpoints of its own.
    expect sell(4) == 4
    power_loss()
    expect run_command("show shop") == shown_after(kept + 4)
  })
}

test "a basket that sets off a checkpoint is all or nothing, even if the recovery fails too"
    with scenarios {
  with_shop(checkpoints: :frequent, () => {
    expect sell(3) == 3

    // The sale may be kept without its checkpoint, which leaves the same sales in other bytes.
    check_all_or_nothing("run shop", input: one_sale, reads: ["show shop"], ignored_files: [
      "shop/sales.0", "shop/sales.1", "shop/sales.seal",
    ])
  })
}

// The tests of faults around a checkpoint rely on this.
test "with frequent checkpoints, the fourth sale sets one off, in the same run or the next"
    with scenarios {
  with_shop(checkpoints: :frequent, () => {
    if each(true, false) {
      expect sell(5) == 5 and count_records_of_jam() == 2
    } else {
      expect sell(3) == 3 and count_records_of_jam() == 3
      expect sell(1) == 1 and count_records_of_jam() == 1
    }
  })
}

test "whatever fails, an exchange is whole or absent, and an open refund leaves nothing"
    with scenarios {
  with_shop(checkpoints: :frequent, () => {
    expect run_command("run shop", input: sale_of_teas).exit_code == 0
    printed = simulate(() => exchange(4))
    power_loss()
    kept = List.filled_by(5, count => shown_after_exchanges(count)).find(run_command("show shop"))
      else panic("show printed something else")
    expect kept >= printed

    // The next run carries the refunds through checkpoints of its own, and can refund all the rest.
    expect exchange(4) == 4 and count_records_of_jam() < 4
    power_loss()
    expect run_command("show shop") == shown_after_exchanges(kept + 4)
    expect run_script(["a refund tea {16 - kept} 50"]) == prints(["a rolls back"])
  })
}

test "a sale that can't be saved isn't printed" with scenarios {
  with_shop(() => {
    process = start_command("run shop")
    process.type_text("a add tea 1 50\na add jam 1 70\na commit\n")
    expect becomes_true(1s, () => process.stdout().contains("sale 1"))

    set_disk_fault(:error)
    process.type_text("a add tea 1 50\na add jam 1 70\na commit\nr report cents 0\nr finish\n")
    expect process.wait_for_exit(1m) == 3
    expect process.stdout() == "a commits sale 1: units 2, cents 120\n"
    expect process.stderr().contains("totals: the sales after the last one printed")
  })
}

test "whatever fails, sales that a run says weren't saved never turn up" with scenarios {
  with_shop(checkpoints: :frequent, () => {
    ended = simulate(() => run_sales(3))
    if each(true, false) { power_loss() }
    if ended.stderr().contains("weren't saved") {
      expect count_whole_sales(at_most: 3) == ended.stdout().count("commits sale")
    }
  })
}

test "a run on a disk that fills up says that its sale wasn't saved" with scenarios {
  with_shop(() => {
    running = start_command("run shop")
    wait(1s)
    set_disk_fault(:full)
    running.type_text("a add {"x".repeat(100_000)} 1 1\na commit\n")
    expect running.wait_for_exit(1m) == 3
    expect running.stderr().contains("totals: the sales after the last one printed weren't saved")
    expect run_command("show shop") == shown_after(0)
  })
}

test "whatever fails in the run that creates a store, its sales are kept and the next run works"
    with scenarios {
  with_machine(:usual, () => {
    printed = simulate(() => sell(1))
    power_loss()
    expect sell(1) == 1
    expect count_whole_sales(at_most: 2) > printed
  })
}

test "whatever stopped the last run, a sale that a report counts is kept" with scenarios {
  with_shop(checkpoints: :frequent, () => {
    _ = simulate(() => sell(2))
    counted = count_jam()
    power_loss()
    expect counted.stdout == exact_count(count_whole_sales(at_most: 2))
  })
}

test "whatever stopped the last run, a sale that show prints is kept" with scenarios {
  with_shop(checkpoints: :frequent, () => {
    ended = simulate(() => run_sales(2))

    // The exception in rule 5 of NOTES.md: the run couldn't take out a sale whose sync failed, or
    // was killed first.
    is_stranded = main_host().edit_disk(disk => disk.has_lost_writes())
      and not ended.stderr().contains("weren't saved")
    shown = count_whole_sales(at_most: 2)
    power_loss()
    kept = count_whole_sales(at_most: 2)
    expect kept == shown
      or (is_stranded and kept == ended.stdout().count("commits sale") and shown == kept + 1)
  })
}

test "a disk that fails only briefly leaves no unsaved sale for show to count" with scenarios {
  with_shop(() => {
    messages = fail_a_sale(failed_removals: each(0..=3))
    expect count_whole_sales(at_most: 1) == 1
    expect messages.contains("weren't saved")
    power_loss()
    expect count_whole_sales(at_most: 1) == 1
  })
}

test "no report counts a sale that a full disk keeps from being made safe" with scenarios {
  with_shop(() => {
    strand_a_sale()
    set_disk_fault(:full)
    refused = count_jam()
    expect refused.exit_code == 2 and refused.stdout == ""
    expect refused.stderr.ends_with(
      "totals: can't open the store: the disk has no room to recover it after a crash\n"
    )

    expect run_command("show shop").exit_code == 0

    set_disk_fault(:ok)
    expect count_jam().stdout == exact_count(2)
    power_loss()
    expect count_jam().stdout == exact_count(2)
  })
}

test "a run that can't seal the store fails, unless it only reported" with scenarios {
  with_shop(() => {
    expect sell(1) == 1
    sales = each(0, 1)
    running = start_command("run shop")
    running.type_text(one_sale.repeat(sales) + "r report cents 0\n")
    wait(1s)
    set_disk_fault(:full)
    running.close_input()
    expect running.wait_for_exit(1m) == sales * 3
    expect running.stderr().count("totals: every sale printed was saved, but not sealed") == sales

    set_disk_fault(:ok)
    expect run_command("show shop") == shown_after(1 + sales)
  })
}
