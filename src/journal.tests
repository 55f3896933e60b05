import system { FakeDisk }
import ./amounts { Amount }
import ./steps

with Fs, Disk, FileInfo, FileControl = FakeDisk.new()

fn play(edit journal: Journal, edit running: Engine, lines: [Str]) {
  for line in lines {
    happened = running.submit(steps.parse(line) else panic("no line is blank"))
    journal.save(happened, running)
  }
}

fn tea(units: u16) -> Line {
  Line { item: "tea", amount: Amount { units, cents: Int(units) * 5 } }
}

fn has_file_with(text: Str) -> Bool { Fs.files.any((_, contents) => contents.contains(text)) }

test "only committed baskets reach the files" {
  var (journal, running) = open("shop")
  play(edit journal, edit running, ["a add tea 2 5", "b add tea 7 5", "b add jam 1 9", "a commit"])
  saved = read("shop")
  expect saved.sale_count == 1 and saved.store.committed_lines() == [tea(2)]
  expect has_file_with("tea") and not has_file_with("jam")
}

test "a checkpoint leaves out the baskets that are open, and keeps the count of sales" {
  var (journal, running) = open("shop")
  journal.log.set_checkpoint_size(1)
  play(edit journal, edit running, ["b add tea 7 5", "b add jam 1 9"])
  for _ in 0..200 {
    play(edit journal, edit running, ["a add tea 1 5", "a commit"])
  }

  var record_count = 0
  wal.read("shop", log_name, _ => {
    record_count += 1
    true
  })

  expect record_count < 200

  saved = read("shop")
  expect saved.sale_count == 200 and saved.store.committed_lines() == [tea(200)]
  expect not has_file_with("jam")
}

test "a record that holds something else is damage" {
  {
    var log = wal.open_blocking("shop", log_name, _ => true)
    log.append("not sales")
  }

  expect read("shop") fails error.Error { .. }
}
