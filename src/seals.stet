// A note beside the log, of how it was when a run last ended normally.
//
// The log alone can't tell a spoiled end from a write that a crash cut short, and drops both. But
// no crash takes away a sale that has been sealed, so a seal stays true while later runs add to the
// log.
import bytes { Bytes }
import error
import io

pub const seal_file = "sales.seal"

// `lengths` has each file of the log, and how much of it was in use.
pub data Seal { sale_count: Size, lengths: Map<Text, Size> }

Seal is Bytes { is_saved = true }

// Returns none if there's no seal, or it's the seal that has been spoiled.
pub fn read(folder: Path) -> Seal? {
  saved = io.read("{folder}/{seal_file}") catch e {
    if e.reason is :missing | :not_folder { return none }
    fail error.other("{e}")
  }

  bytes.try_decode<Seal>(saved)
}

pub fn save(folder: Path, sale_count: Size, log_files: [Text]) {
  var seal = Seal { sale_count, lengths: Map() }
  for name in log_files {
    file = io.open("{folder}/{name}")

    // Otherwise a power cut could leave the file shorter than its seal says.
    file.sync()
    seal.lengths[name] = used_length(file)
  }

  io.save("{folder}/{seal_file}", bytes.encode(seal))
}

pub fn remove(folder: Path) {
  io.remove("{folder}/{seal_file}") catch e { fail error.other("{e}") }
}

// Returns whether a file of the log is missing, or has lost some of what was sealed.
pub fn Seal.is_log_cut_short(self, folder: Path) -> Bool {
  @lengths.any((file, length) => (io.stat("{folder}/{file}")?.size else 0) < length) catch e {
    fail error.other("{e}")
  }
}

// This leaves out the zeros at the end, which are room for more records, and which a run may trim.
fn used_length(file: io.File) -> Size {
  var length: Size = 0, passed: Size = 0
  file.read_with(piece => {
    if piece.find_last_where(byte => byte != 0) is some(at) { length = passed + at + 1 }
    passed += piece.size
  })

  length
}
