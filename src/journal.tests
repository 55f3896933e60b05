import file_details
import random
import system { FakeDisk }
import ./amounts { Amount }
import ./drawn
import ./steps

with Fs, Disk, FileInfo, FileControl = FakeDisk.new()

fn play(edit journal: Journal, edit running: Engine, lines: [Str]) {
  for line in lines {
    happened = running.submit(steps.parse(line) else panic("no line is blank"))
    journal.save(happened, running)
  }
}

fn cups(count: u16) -> Amount { Amount { units: count, cents: Int(count) * 5 } }

fn tea(sold: u16, refunded: Amount = Amount {}) -> ItemTally {
  ItemTally { item: "tea", tally: Tally { sold: cups(sold), refunded } }
}

fn has_file_with(text: Str) -> Bool { Fs.files.any((_, contents) => contents.contains(text)) }

fn count_records() -> Int {
  var count = 0
  wal.read("shop", log_name, _ => {
    count += 1
    true
  })

  count
}

test "only committed baskets reach the files" {
  var (journal, running) = open("shop")
  play(edit journal, edit running, ["a add tea 2 5", "b add tea 7 5", "b add jam 1 9", "a commit"])
  saved = read("shop")
  expect saved.sale_count == 1 and saved.store.committed_tallies() == [tea(2)]
  expect has_file_with("tea") and not has_file_with("jam")
}

test "a checkpoint leaves out the baskets that are open, and keeps the count of sales" {
  var (journal, running) = open("shop", checkpoint_bytes: 1)
  play(edit journal, edit running, ["b add tea 7 5", "b add jam 1 9"])
  for _ in 0..200 {
    play(edit journal, edit running, ["a add tea 1 5", "a commit"])
  }

  expect count_records() < 200

  saved = read("shop")
  expect saved.sale_count == 200 and saved.store.committed_tallies() == [tea(200)]
  expect not has_file_with("jam")
}

test "a checkpoint keeps an item that was wholly refunded, and leaves out an open refund" {
  var (journal, running) = open("shop", checkpoint_bytes: 1)
  play(edit journal, edit running, ["a add jam 1 9", "a commit", "b refund jam 1 9"])
  for _ in 0..100 {
    play(edit journal, edit running, ["a add tea 1 5", "a commit", "a refund tea 1 5", "a commit"])
  }

  expect count_records() < 100
  expect read("shop").store.committed_tallies() == [
    ItemTally { item: "jam", tally: Tally { sold: Amount { units: 1, cents: 9 } } },
    tea(100, refunded: cups(100)),
  ]
}

fn sales_of(state: Engine) -> (Int, List<ItemTally>) {
  (state.sale_count, state.store.committed_tallies().sorted_by(part => part.item[..]))
}

test "after every save, the files hold just what the run has committed" (
  seeds: [u64; 3],
  has_checkpoints: Bool,
) {
  var saved = sales_of(Engine())
  mix: drawn.Mix = each(:tight, :refunds)
  for seed in seeds {
    var (journal, running) = open("shop", if has_checkpoints { 1 } else { usual_checkpoint_bytes })
    expect sales_of(running) == saved

    // Each run is killed at some step, and loses the batch that it hasn't saved.
    var rng = random.new(seed), batch = List<Event>()
    script = drawn.script(mix, seed)
    for step in script.first_items(rng.below(script.size + 1)) {
      batch.append(running.submit(step))
      if rng.below(8) > 0 { continue }
      journal.save(replace(edit batch, []), running)
      saved = sales_of(running)
      expect sales_of(read("shop")) == saved
    }

    wal.ended(journal.log)
  }
}

test "a checkpoint keeps every item, when they take several records" {
  item_count = each(0, 1) + 2 * items_per_checkpoint_record
  var (journal, running) = open("shop", checkpoint_bytes: 1)
  adds = List.filled_by(item_count, i => "a add item{i} 1 {i % 2}")
  play(edit journal, edit running, adds.map(line => line[..]) + ["a commit"])

  // One record has the count of sales, and the others have the items.
  expect count_records() == 1 + item_count.ceil_div(items_per_checkpoint_record)
  expect running.store.committed_tallies().size == item_count
  expect sales_of(read("shop")) == sales_of(running)
}

test "a record that holds something else is damage" {
  {
    var log = wal.open_blocking("shop", log_name, _ => true)
    log.append("not sales")
  }

  expect read("shop") fails error.Error { .. }
}

// Writes a record for each sale, which is of just one item.
fn write_log(sales: [ItemTally]) {
  var log = wal.open_blocking("shop", log_name, _ => true)
  for sale in sales {
    var record = Sales { count: 1 }
    record.add_items([sale])
    log.append(bytes.encode(record))
  }
}

test "an item that the log has wholly refunded is still listed" {
  write_log([tea(2), tea(0, refunded: cups(2))])
  saved = read("shop")
  expect events.describe_sales(saved.sale_count, saved.store.committed_tallies()) == [
    "tea: units 0, cents 0, after refunds of units 2, cents 10",
    "in all: sales 2, units 0, cents 0, after refunds of units 2, cents 10",
  ]
}

test "a record that refunds more than was sold is damage" {
  too_much = each(Amount { units: 3, cents: 10 }, Amount { units: 2, cents: 11 })
  write_log([tea(2), tea(0, refunded: too_much)])
  expect read("shop") fails error.Error { .. }
  expect open("shop") fails error.Error { .. }
}

test "a read needs no right to write, but fails if the disk does" {
  var (journal, running) = open("shop")
  play(edit journal, edit running, ["a add tea 2 5", "a commit"])
  for file in 0..2 { file_details.chmod("shop/sales.{file}", 0o400) }
  expect read("shop").sale_count == 1

  Disk.sync_yielding.answer_next(:failed(each(:read_only, :unsupported, :invalid)))
  expect read("shop").sale_count == 1

  Disk.sync_yielding.answer_next(:failed(:other))
  expect read("shop") fails error.Error { .. }
}

test "a read only gives up once it has been overtaken five times in a row" {
  var (journal, running) = open("shop")
  play(edit journal, edit running, ["a add tea 2 5", "a commit"])

  // The log reports a checkpoint that overtook it in the same way as a busy disk.
  overtaken = each(0..=5)
  for _ in 0..overtaken { Disk.read_at.answer_next(:failed(:busy)) }
  if overtaken < 5 {
    expect sales_of(read("shop")) == (1, [tea(2)])
  } else {
    expect read("shop") fails error.Error { cause: :busy, .. }
  }
}
