// What the tests of the commands share: a store named shop, sales to make in it, and ways to look
// at it.
import server/scenarios {
  CommandResult, HostProcess, main_host, read_file_bytes, run_command, start_command, wait,
  write_file,
}
import ../main { Checkpoints, with_machine }

// Runs a test's commands on a machine that has an empty store named shop.
pub fn with_shop(checkpoints: Checkpoints = :usual, scene: fn()) {
  with_machine(checkpoints, () => {
    expect run_command("run shop").exit_code == 0
    scene()
  })
}

pub fn lines(each_line: [Str]) -> Text { each_line.join("\n") + "\n" }

pub fn run_script(script: [Str]) -> CommandResult { run_command("run shop", input: lines(script)) }

pub fn prints(output: [Str]) -> CommandResult { CommandResult { stdout: lines(output) } }

pub fn is_refused(result: CommandResult) -> Bool {
  result.exit_code == 2
    and result.stdout == ""
    and result.stderr.contains("totals: can't open the store: ")
}

// A basket of one tea and one jam is sold, while another stays open on the tea and on some oil.
pub const one_sale = "b add tea 9 50\nb add oil 1 30\na add tea 1 50\na add jam 1 70\na commit\n"

// Makes the sales in one run, each in a batch of its own.
pub fn run_sales(count: Int, sale: Str = one_sale) -> HostProcess {
  running = start_command("run shop")
  for _ in 0..count {
    running.type_text(sale)
    wait(1s)
  }

  running.close_input()
  _ = running.wait_for_exit(1m)
  running
}

// Makes `one_sale` that many times in one run, and returns how many sales were printed.
pub fn sell(count: Int) -> Int { run_sales(count).stdout().count("commits sale") }

// What `show` prints once `one_sale` has been made this many times.
pub fn shown_after(sales: Int) -> CommandResult {
  if sales == 0 { return prints(["in all: sales 0, units 0, cents 0"]) }
  prints([
    "jam: units {sales}, cents {sales * 70}",
    "tea: units {sales}, cents {sales * 50}",
    "in all: sales {sales}, units {sales * 2}, cents {sales * 120}",
  ])
}

// Returns how many sales the store has, all of which have to be whole.
pub fn count_whole_sales(at_most: Int) -> Int {
  shown = run_command("show shop")
  kept = List.filled_by(at_most + 1, sales => shown_after(sales)).find(shown)
  expect kept is not none
  kept else 0
}

pub fn count_jam() -> CommandResult { run_script(["r report units 0 jam", "r finish"]) }

// What `count_jam` prints if that many were sold.
pub fn exact_count(units: Int) -> Text {
  "r reports units {units}, between {units} and {units}, charged 0 of 0\n"
}

// Each sale's record names the jam, and a checkpoint replaces those records with one.
pub fn count_records_of_jam() -> Int {
  main_host().edit_disk(disk => disk.files.values().sum(file => file.utf8_lossy().count("jam")))
}

pub const sale_of_teas = "a add tea 20 50\na add jam 1 70\na commit\n"

// A tea is exchanged for a jam, while another basket holds a refund of one more tea.
pub const one_exchange = "b refund tea 1 50\na refund tea 1 50\na add jam 1 70\na commit\n"

// Makes `one_exchange` that many times in one run, and returns how many sales were printed.
pub fn exchange(count: Int) -> Int {
  run_sales(count, one_exchange).stdout().count("commits sale")
}

// What `show` prints after `sale_of_teas`, and then this many exchanges.
pub fn shown_after_exchanges(count: Int) -> CommandResult {
  ending = if count == 0 { "" } else { ", after refunds of units {count}, cents {count * 50}" }
  prints([
    "jam: units {1 + count}, cents {70 + count * 70}",
    "tea: units {20 - count}, cents {1000 - count * 50}{ending}",
    "in all: sales {1 + count}, units 21, cents {1070 + count * 20}{ending}",
  ])
}

pub fn store_files() -> Map<Text, List<u8>> {
  main_host().edit_disk(disk => disk.files.filter((name, _) => name.starts_with("shop/")))
}

// Fills a sector of the file, or as much of it as the file has.
pub fn spoil(file: Str, at: Size, sector_size: Size, filler: u8) {
  var contents = read_file_bytes(file) else panic("the file is there")
  for i in at..min(at + sector_size, contents.size) { contents[i] = filler }
  write_file(file, contents)
}

pub fn spoil_last_sale(filler: u8) {
  log = read_file_bytes("shop/sales.0") else panic("a store has both files")
  last_jam = log.find_last('j') else panic("it has a sale")
  spoil("shop/sales.0", last_jam - last_jam % 512, 512, filler)
}
