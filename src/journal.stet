// Opens, reads and adds to a store's three files. Two are a write-ahead log of committed sales, and
// the third is its seal, by which seals.stet tells whether the log has been spoiled. A basket's
// changes stay in memory until it commits, so a kill leaves nothing to undo.
import bytes { Bytes }
import error
import io
import server/wal
import ./amounts { Amount, ItemTally, Tally }
import ./engine { Engine }
import ./events { Event, count_sales, total_sold }
import ./reports { Figure, Question, committed_total, figure_of, total_of }
import ./seals

const log_name = "sales"
const log_files: List<Text> = ["{log_name}.0", "{log_name}.1"]
pub const usual_checkpoint_bytes = 4 * 1024 * 1024
const items_per_checkpoint_record = 4096

// Each of these counts the first try too.
const read_tries = 5
const repair_tries = 4

// A record of the log, which adds to all those before it. It's kept whole or not at all.
data Sales { count: Size = 0, items: List<SavedItem> = [] }

Sales is Bytes {
  is_saved = true
  items as "lines"
}

// How a record lays out an ItemTally. This shape, and the names after `as`, are what stores already
// have on disk.
data SavedItem { item: Text, sold: Amount, refunded: Amount = Amount {} }

SavedItem is Bytes { sold as "amount" }

fn SavedItem.tally(self) -> Tally { Tally { sold: @sold, refunded: @refunded } }

fn decode(record: [u8]) -> Sales? { bytes.try_decode<Sales>(record) }

fn Sales.add_items(edit self, sold: [ItemTally]) {
  claim every question: Question, figure: Figure {
    total_saved(question, @items, figure)
      == total_saved(question, old @items, figure) + total_of(question, sold, figure)
  }

  for ItemTally { item, tally } in sold {
    @items.push(SavedItem { item, sold: tally.sold, refunded: tally.refunded })
  }
}

pub type Journal { folder: Path, log: wal.BlockingLog, has_saved: Bool = false }

// Opens or creates the store, which no other run can then open, and loads it into a new engine.
// A checkpoint is made once the log has grown by at least `checkpoint_bytes`.
pub fn open(folder: Path, checkpoint_bytes: Int = usual_checkpoint_bytes) -> (Journal, Engine) {
  claim if succeeds { wal.BlockingLog.is_ok returned true }

  check_or_remove_seal(folder) catch io.Error(e) { fail as_store_error(e) }
  var loaded = Engine()
  var log = wal.open_blocking(folder, log_name, record => replay(edit loaded, record))

  // A sale whose sync failed can be replayed, and is only safe once the log has been copied. Until
  // then, a report mustn't count it.
  if not log.is_ok() {
    fail error.failed("the disk has no room to recover it after a crash", :full, :store)
  }

  log.set_checkpoint_size(checkpoint_bytes)
  (Journal { folder, log }, loaded)
}

// Fails if the log is spoiled. This has to come before the log is opened, which cuts off a spoiled
// end, so that nobody could tell that there was one. A log that was only cut short loses its seal,
// since it grows again once it's opened, and would then look spoiled.
fn check_or_remove_seal(folder: Path) {
  seal = seals.read(folder) else return
  sale_count = count_logged_sales(folder) catch error.Error { cause: :damaged, .. } {
    return  // Opening it fails too, and says more.
  }

  if seal.check_log(folder, sale_count) is :cut_short { seals.remove(folder) }
}

// This is quicker than loading them. A log that's missing has none.
fn count_logged_sales(folder: Path) -> Int {
  var sale_count = 0
  wal.read(folder, log_name, record => {
    sales = decode(record) else return false
    sale_count += sales.count
    true
  }) catch error.Error { cause: :missing, .. } {}

  sale_count
}

// Loads the store without changing it, even while a run has it open.
pub fn read(folder: Path) -> Engine {
  var tries = 0
  loop {
    tries += 1
    return read_once(folder) catch failure {
      match failure {
        // The log is busy if that run's checkpoint overtook this read.
        error.Error(e) => if e.cause is :busy and tries < read_tries { continue } else { fail e }
        io.Error(e) => fail as_store_error(e)
      }
    }
  }
}

// Callers get one type of failure, whether it came from the log or straight from a file.
fn as_store_error(e: io.Error) -> error.Error { error.other("{e}") }

fn read_once(folder: Path) -> Engine {
  sealed = seals.read(folder)
  var loaded = Engine()
  wal.read(folder, log_name, record => replay(edit loaded, record)) catch e {
    if e.cause is :missing and lost_file(folder) is some(file) {
      fail error.other("its file {file} is missing")
    }

    fail e
  }

  if sealed is some(seal) { _ = seal.check_log(folder, loaded.sale_count) }
  sync_log(folder)
  loaded
}

// Returns a file of the log that's missing while the other is there, and may hold every sale.
fn lost_file(folder: Path) -> Text? {
  missing = log_files.filter(file => not io.exists("{folder}/{file}"))
  if missing is [file] { file } else { none }
}

// A run may have written sales that it hasn't synced, or was killed before it could.
fn sync_log(folder: Path) {
  for file in log_files {
    io.sync("{folder}/{file}") catch e {
      // A disk that can't be written to has nothing waiting for a sync.
      if e.reason is :read_only | :unsupported | :invalid { continue }
      fail error.other("its latest sales can't be synced: {e}")
    }
  }
}

fn replay(edit loaded: Engine, record: [u8]) -> Bool {
  claim if bytes.try_decode<Sales>(record) is some(sales) {
    result or sales.items.any(saved => not saved.sold.includes(saved.refunded))
  }

  claim if result {
    bytes.try_decode<Sales>(record) is some(sales)
      and loaded.sale_count == (old loaded).sale_count + sales.count
      and every question: Question, figure: Figure {
        committed_total(question, loaded.store.rows, figure)
          == committed_total(question, (old loaded).store.rows, figure)
            + total_saved(question, sales.items, figure)
      }
  }

  sales = decode(record) else return false
  for saved in sales.items {
    if not loaded.restore_item(saved.item, saved.tally()) { return false }
  }

  loaded.restore_sale_count(sales.count)
  true
}

// Makes the sales among these events durable, with one sync for them all. `after` is the engine
// that they happened in, and it can't have taken a step since.
pub fn Journal.save(edit self, happened: [Event], after: Engine) {
  claim if succeeds and happened.any(event => event is :committed(_, _, _)) {
    wal.BlockingLog.append returned _
  }

  // The one record reads back as all of those sales, and nothing else.
  claim wal.BlockingLog.append.calls.size <= 1
  claim before wal.BlockingLog.append(_, record) {
    bytes.try_decode<Sales>(record) is some(saved)
      and saved.count == count_sales(happened)
      and every question: Question, figure: Figure {
        total_saved(question, saved.items, figure) == total_sold(question, happened, figure)
      }
  }

  var sales = Sales {}
  for done, event in happened {
    invariant sales.count == count_sales(happened[..done])
    invariant every question: Question, figure: Figure {
      total_saved(question, sales.items, figure) == total_sold(question, happened[..done], figure)
    }

    :committed(_, _, sold) = event else continue
    sales.count += 1
    sales.add_items(sold)
  }

  if sales.count == 0 { return }
  @log.append(bytes.encode(sales)) catch e {
    if e.had_no_effect() or not try_repairs(edit @log) { fail e }
    fail error.other("the disk reported an error")
  }

  @has_saved = true
  @log.checkpoint_if_due(put => {
    for record in checkpoint_of(after) { put(bytes.encode(record)) }
  })
}

// Ends a run that has saved all of its sales, so that none of the store's can be lost unnoticed.
pub fn Journal.seal(self, sale_count: Size) {
  if sale_count == 0 { return }

  // A run that only reports still works on a disk that's full.
  seals.save(@folder, sale_count, log_files) catch e {
    if @has_saved { fail e }
  }
}

// Returns whether a record that failed has been taken out of the log. One that stays there reads
// back like any other, so `read` would count it.
fn try_repairs(edit log: wal.BlockingLog) -> Bool {
  for _ in 0..repair_tries {
    if log.repair() { return true }
  }

  false
}

// Open baskets have changed the rows in place, so this has to leave their part out.
fn checkpoint_of(state: Engine) -> List<Sales> {
  claim result.sum(record => record.count) == state.sale_count
  claim every question: Question, figure: Figure {
    result.sum(record => total_saved(question, record.items, figure))
      == committed_total(question, state.store.rows, figure)
  }

  sold = state.store.committed_tallies()
  var records: List<Sales> = [Sales { count: state.sale_count }]
  for chunk in sold.chunks(items_per_checkpoint_record) {
    invariant every question: Question, figure: Figure {
      left = _rest.remaining().flat_map(later => later)
      records.sum(record => total_saved(question, record.items, figure))
          + total_of(question, left, figure)
        == total_of(question, sold, figure)
    }

    var next = Sales {}
    next.add_items(chunk)
    records.push(next)
  }

  records
}

// What a record's items add to the true answer.
spec fn total_saved(question: Question, items: [SavedItem], figure: Figure) -> Int {
  items.sum(saved => figure_of(question, saved.item, saved.tally(), figure))
}
