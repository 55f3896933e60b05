// Random scripts for the tests to share. The usual ones interleave three lanes and three reports on
// four items, and about half of their scans are free.
import random
import ./scripts { Script }
import ./steps { Step }

const lane_names: List<Text> = ["a", "b", "c"]
const report_names: List<Text> = ["r", "s", "t"]
const item_names: List<Text> = ["tea", "jam", "oil", "bag"]

// With these, baskets and reports often have to wait.
pub const tight_allowances: List<Text> = ["0", "0", "1", "3", "7", "20"]

fn pick(edit rng: random.Rng, names: [Text]) -> Text { names[rng.below(names.size)] }

fn random_line(edit rng: random.Rng, allowances: [Text]) -> Text {
  lane = pick(edit rng, lane_names)
  report = pick(edit rng, report_names)
  scan = "{pick(edit rng, item_names)} {1 + rng.below(2)} {pick(edit rng, ["0", "3"])}"
  match rng.below(16) {
    0..=3 => "{lane} add {scan}"
    4..=7 => "{lane} void {scan}"
    8..=9 => "{lane} commit"
    10 => "{lane} abort"
    11..=12 => {
      limit = "{pick(edit rng, ["units", "cents"])} {pick(edit rng, allowances)}"
      verb = pick(edit rng, ["report", "urgent"])
      "{report} {verb} {limit} {pick(edit rng, ["", "", "jam", "tea bag"])}"
    }
    13..=14 => "{report} read {1 + rng.below(3)}"
    else => "{report} finish"
  }
}

// Here more lanes meet exact reports, which are mostly urgent and read an item at a time.
fn urgent_line(edit rng: random.Rng) -> Text {
  lane = "lane{rng.below(8)}"
  report = pick(edit rng, report_names)
  match rng.below(16) {
    0..=4 => "{lane} add item{rng.below(8)} 1 1"
    5..=6 => "{lane} commit"
    7..=8 => "{report} {pick(edit rng, ["urgent", "urgent", "report"])} units 0"
    9..=14 => "{report} read 1"
    else => "{report} finish"
  }
}

// A quarter of these are refunds, and some are at a price that nothing was sold for.
fn line_with_refunds(edit rng: random.Rng) -> Text {
  if rng.below(4) > 0 { return random_line(edit rng, tight_allowances) }
  scan = "{pick(edit rng, item_names)} {1 + rng.below(2)} {pick(edit rng, ["0", "2", "3", "5"])}"
  "{pick(edit rng, lane_names)} refund {scan}"
}

fn allow_line(edit rng: random.Rng, below: Int) -> Text {
  "{pick(edit rng, report_names)} allow {rng.below(below)}"
}

// Returns lines that make no mistake. They may leave baskets and reports open.
pub fn random_lines(seed: u64, allowances: [Text]) -> List<Text> {
  draw_lines(seed, (edit rng) => random_line(edit rng, allowances))
}

pub fn refund_lines(seed: u64) -> List<Text> { draw_lines(seed, line_with_refunds) }

// Here reports also name rare items, which the store meets late or never.
pub fn slip_lines(seed: u64) -> List<Text> {
  draw_lines(seed, (edit rng) => {
    rare = List.filled_by(3, _ => "rare{rng.below(12)}")
    match rng.below(16) {
      0 => "{pick(edit rng, lane_names)} {pick(edit rng, ["add", "refund"])} {rare[0]} 1 3"
      1..=2 => "{pick(edit rng, report_names)} report units 1 {rare.join(" ")} tea"
      else => line_with_refunds(edit rng)
    }
  })
}

fn draw_lines(seed: u64, draw_line: fn(edit random.Rng) -> Text) -> List<Text> {
  var rng = random.new(seed), script = Script(), accepted = List<Text>()
  for _ in 0..rng.below(400) {
    line = draw_line(edit rng)
    _ = script.accept(line) catch _ { continue }
    accepted.push(line)
  }

  accepted
}

// Returns the steps of those lines, and then the steps that close what they leave open.
pub fn random_script(seed: u64, allowances: [Text]) -> List<Step> {
  steps_of(random_lines(seed, allowances))
}

// The same, for a script in which baskets are often held back, and by several reports at once.
pub fn urgent_script(seed: u64) -> List<Step> { steps_of(draw_lines(seed, urgent_line)) }

pub fn refund_script(seed: u64) -> List<Step> { steps_of(refund_lines(seed)) }

// A script with refunds, in which reports are often loosened and tightened.
pub fn allow_script(seed: u64) -> List<Step> {
  steps_of(draw_lines(seed, (edit rng) => {
    if rng.below(6) == 0 { allow_line(edit rng, below: 10) } else { line_with_refunds(edit rng) }
  }))
}

// The same, for one in which baskets are often held back.
pub fn urgent_allow_script(seed: u64) -> List<Step> {
  steps_of(draw_lines(seed, (edit rng) => {
    if rng.below(6) == 0 { allow_line(edit rng, below: 3) } else { urgent_line(edit rng) }
  }))
}

pub fn steps_of(lines: [Text]) -> List<Step> {
  var script = Script(), accepted = List<Step>()
  for line in lines {
    accepted.push(script.accept(line) else panic("no line is blank"))
  }

  accepted + script.closing_steps()
}
