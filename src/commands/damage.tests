// Stores whose files were lost, spoiled or cut short after they were written.
import server/scenarios {
  CommandResult, power_loss, read_file_bytes, remove_file, run_command, start_command, wait,
  write_file,
}
import ../main { Checkpoints, with_machine }
import ./shop {
  count_jam, count_whole_sales, exact_count, is_refused, one_sale, run_sales, sell, shown_after,
  spoil, spoil_last_sale, store_files, with_shop,
}

type Harm = remove | flip_bit(at: u8)

type PastRun = sells | sells_in_one_batch | only_reports | is_killed | ends_in_mistake

// Returns how many sales it made.
fn make_past_run(past: PastRun) -> Int {
  printed = match past {
    :sells => run_sales(3).stdout()
    :sells_in_one_batch => run_command("run shop", input: one_sale.repeat(150)).stdout
    :only_reports => count_jam().stdout
    :is_killed => sell_and_kill(one_sale)
    :ends_in_mistake => run_command("run shop", input: one_sale + "a pay\n").stdout
  }

  printed.count("commits sale")
}

// Returns what was printed.
fn sell_and_kill(script: Str) -> Text {
  running = start_command("run shop")
  running.type_text(script)
  wait(1s)
  running.signal(:kill)
  _ = running.wait_for_exit(1s)
  running.stdout()
}

fn put_back(files: Map<Text, List<u8>>) {
  for file, _ in store_files() { remove_file(file) }
  for file, contents in files { write_file(file, contents) }
}

// Each is tried twice, since a run mustn't hide the damage from the commands after it.
fn expect_all_sales_or_refusal(sales: Int) {
  for _ in 0..2 {
    shown = run_command("show shop")
    expect shown == shown_after(sales) or is_refused(shown)
    counted = count_jam()
    expect counted.stdout == exact_count(sales) or is_refused(counted)
  }
}

test "show doesn't call a store that has lost a file no store at all" with scenarios {
  with_shop(() => {
    expect sell(1) == 1
    remove_file("shop/sales.1")
    expect run_command("show shop") == CommandResult {
      exit_code: 2,
      stderr: "totals: can't open the store: its file sales.1 is missing\n",
    }
  })
}

test "a store with a lost file or a wrong bit gives the right totals, or says that it can't open" (
  harm: Harm,
) with scenarios {
  with_shop(checkpoints: :frequent, () => {
    // These leave a checkpoint with a sale after it.
    expect sell(5) == 5
    file = "shop/sales.{each(0, 1)}"
    var contents = read_file_bytes(file) else panic("a store has both files")
    match harm {
      :remove => remove_file(file)
      :flip_bit(at) => {
        contents[Int(at) % contents.size] ^= 1
        write_file(file, contents)
      }
    }

    expect_all_sales_or_refusal(5)
  })
}

test "a store of 40 sales is refused when the sector of the last one is spoiled" with scenarios {
  with_shop(() => {
    expect run_command("run shop", input: one_sale.repeat(40)).exit_code == 0
    spoil_last_sale(each(0, 0xff))
    expect is_refused(run_command("show shop"))
    expect is_refused(run_command("run shop", input: one_sale))
  })
}

test "after a normal end, no spoiled sector of any file gives a wrong total" (
  past_runs: [PastRun; 3],
  checkpoints: Checkpoints,
  has_large_sectors: Bool,
  other_filler: u8,
) with scenarios {
  set_time_limit(120s)
  sector_size: Size = if has_large_sectors { 4096 } else { 512 }
  with_machine(checkpoints, () => {
    var sales = 0
    for past in past_runs { sales += make_past_run(past) }
    if past_runs[2] is :is_killed { sales += make_past_run(:only_reports) }
    power_loss()

    whole = store_files()
    for file, contents in whole {
      // Of the zeros that follow a log's last line, this tries just one sector.
      used = contents.find_last_where(byte => byte != 0) else 0
      for sector in 0..min(used / sector_size + 2, contents.size.ceil_div(sector_size)) {
        for filler in [0, ~other_filler] {
          spoil(file, sector * sector_size, sector_size, filler)
          expect_all_sales_or_refusal(sales)
          put_back(whole)
        }
      }
    }

    expect run_command("show shop") == shown_after(sales) and whole.has("shop/sales.0")
  })
}

test "a spoiled store says what it has lost, and opens once its seal is removed" with scenarios {
  with_shop(() => {
    expect sell(9) == 9
    spoil_last_sale(0)
    expect run_command(each("show shop", "run shop")) == CommandResult {
      exit_code: 2,
      stderr: "totals: can't open the store: it's damaged, and just 7 of its 9 sales can be read. "
        + "Restore a backup, or remove sales.seal to go on without the rest\n",
    }

    remove_file("shop/sales.seal")
    expect sell(1) == 1 and run_command("show shop") == shown_after(8)
  })
}

test "after a crash, a spoiled last batch is still dropped, though earlier sales were sealed"
    with scenarios {
  with_shop(() => {
    expect sell(2) == 2 and sell_and_kill(one_sale.repeat(40)).contains("sale 42")
    spoil_last_sale(each(0, 0xff))
    expect run_command("show shop") == shown_after(2)
    expect count_jam().stdout == exact_count(2)
  })
}

test "whatever fails in a run on a sealed log that was cut short, the store still opens"
    with scenarios {
  with_shop(() => {
    expect sell(9) == 9
    whole = read_file_bytes("shop/sales.0") else panic("a store has both files")
    first_jam = whole.find('j') else panic("it has a sale")
    first_sale_end = first_jam + whole[first_jam..].find_or_end('\n') + 1
    write_file("shop/sales.0", whole[..first_sale_end + each(0, 20)])
    expect run_command("show shop") == shown_after(1)

    printed = simulate(() => sell(1))
    expect count_whole_sales(at_most: 2) > printed
    expect count_jam().exit_code == 0
  })
}

test "a copy that was cut short has the right totals for the count of sales that it shows"
    with scenarios {
  with_shop(checkpoints: :frequent, () => {
    // These leave a checkpoint with a sale after it.
    expect sell(5) == 5
    var counts = Set<Int>()
    for file in ["shop/sales.0", "shop/sales.1"] {
      whole = read_file_bytes(file) else panic("a store has both files")

      // What follows the last line is room for more records.
      for size in 0..=(whole.find_last('\n') else panic("a log has a header")) {
        write_file(file, whole[..size])
        if not is_refused(run_command("show shop")) { counts.add(count_whole_sales(at_most: 5)) }
      }

      write_file(file, whole)
    }

    // The sale after the checkpoint can be lost without a word.
    expect counts.has(4) and counts.has(5)
  })
}
