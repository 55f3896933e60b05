// Decides whether a store's log has been spoiled. It goes by the seal, a note beside the log of how
// that was when a run last ended normally.
//
// The log alone can't tell a spoiled end from a write that a crash cut short, and drops both. But
// no crash takes away a sale that has been sealed, so a seal stays true while later runs add to the
// log.
import bytes { Bytes }
import error
import io

const seal_file = "sales.seal"

// `lengths` has each file of the log, and how much of it was in use.
pub data Seal { sale_count: Size, lengths: Map<Text, Size> }

Seal is Bytes { is_saved = true }

// Returns none if there's no seal, or it's the seal that has been spoiled.
pub fn read(folder: Path) -> Seal? {
  saved = io.read("{folder}/{seal_file}") catch e {
    if e.reason is :missing | :not_folder { return none }
    fail e
  }

  bytes.try_decode<Seal>(saved)
}

pub fn save(folder: Path, sale_count: Size, log_files: [Text]) {
  var seal = Seal { sale_count, lengths: Map() }
  for name in log_files {
    file = io.open("{folder}/{name}")

    // Otherwise a power cut could leave the file shorter than its seal says.
    file.sync()
    seal.lengths[name] = used_length(file)
  }

  io.save("{folder}/{seal_file}", bytes.encode(seal))
}

pub fn remove(folder: Path) { io.remove("{folder}/{seal_file}") }

// A log that may be opened either has every sealed sale, or has lost some along with its end.
pub type LogState = whole | cut_short

// Judges a log that was found to hold `sale_count` sales, and changes nothing. Fails if it's
// spoiled, which means that sealed sales are gone though its files are as long as they were. The
// seal has to be read before the log, since a run may add sales and seal them meanwhile.
pub fn Seal.check_log(self, folder: Path, sale_count: Int) -> LogState {
  if sale_count >= @sale_count { return :whole }
  if @is_any_file_shorter(folder) { return :cut_short }

  // It may have been short until just now, when a run opened it and removed this seal.
  if read(folder) != self { return :cut_short }

  fail error.other(
    "it's damaged, and just {sale_count} of its {@sale_count} sales can be read. Restore a backup, or remove {seal_file} to go on without the rest"
  )
}

// A file that's missing counts as empty.
fn Seal.is_any_file_shorter(self, folder: Path) -> Bool {
  @lengths.any((file, length) => (io.stat("{folder}/{file}")?.size else 0) < length)
}

// This leaves out the zeros at the end, which are room for more records, and which a run may trim.
fn used_length(file: io.File) -> Size {
  var length: Size = 0, passed: Size = 0
  file.read_with(piece => {
    if piece.find_last_where(byte => byte != 0) is some(at) { length = passed + at + 1 }
    passed += piece.size
  })

  length
}
