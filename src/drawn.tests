// Random scripts for the tests to share. A test chooses a `Mix` and a seed, and takes the script as
// `lines` for a command, or as a `script` of steps for an engine.
import random { Rng }
import ./scripts { Script }
import ./steps { Step }

pub type Mix =
  // Three lanes and three reports share four items, and often have to wait. About half of the scans
  // are free, and none is a refund.
  | tight
  // Like `tight`, but no allowance ever runs out.
  | roomy
  // Like `tight`, but a quarter of the lines are refunds, some at a price that nothing sold for.
  | refunds
  // Like `refunds`, and reports are often loosened and tightened.
  | allows
  // Like `refunds`, and reports also name items that the store meets late or never.
  | rare_items
  // Eight lanes meet exact reports, which are mostly urgent and read an item at a time. So baskets
  // are often held back, and by several reports at once.
  | urgent
  // Like `urgent`, and reports are often loosened and tightened.
  | urgent_allows

const lane_names: List<Text> = ["a", "b", "c"]
const report_names: List<Text> = ["r", "s", "t"]
const item_names: List<Text> = ["tea", "jam", "oil", "bag"]

// Returns lines that make no mistake. They may leave baskets and reports open.
pub fn lines(mix: Mix, seed: u64) -> List<Text> {
  var rng = random.new(seed), so_far = Script(), accepted = List<Text>()
  for _ in 0..rng.below(400) {
    line = draw_line(edit rng, mix)
    _ = so_far.accept(line) catch _ { continue }
    accepted.push(line)
  }

  accepted
}

// Returns the steps of those lines, and then the steps that close what they leave open.
pub fn script(mix: Mix, seed: u64) -> List<Step> {
  var so_far = Script(), accepted = List<Step>()
  for line in lines(mix, seed) {
    accepted.push(so_far.accept(line) else panic("no line is blank"))
  }

  accepted + so_far.closing_steps()
}

fn draw_line(edit rng: Rng, mix: Mix) -> Text {
  match mix {
    :tight => usual_line(edit rng, allowances: ["0", "0", "1", "3", "7", "20"])
    :roomy => usual_line(edit rng, allowances: ["1000000"])
    :refunds => if rng.below(4) == 0 { refund_line(edit rng) } else { draw_line(edit rng, :tight) }
    :allows => match rng.below(6) {
      0 => allow_line(edit rng, below: 10)
      else => draw_line(edit rng, :refunds)
    }
    :rare_items => maybe_rare_line(edit rng) else draw_line(edit rng, :refunds)
    :urgent => urgent_line(edit rng)
    :urgent_allows => match rng.below(6) {
      0 => allow_line(edit rng, below: 3)
      else => draw_line(edit rng, :urgent)
    }
  }
}

fn usual_line(edit rng: Rng, allowances: [Text]) -> Text {
  lane = pick(edit rng, lane_names)
  report = pick(edit rng, report_names)
  scan = draw_scan(edit rng, prices: ["0", "3"])
  match rng.below(16) {
    0..=3 => "{lane} add {scan}"
    4..=7 => "{lane} void {scan}"
    8..=9 => "{lane} commit"
    10 => "{lane} abort"
    11..=12 => {
      limit = "{pick(edit rng, ["units", "cents"])} {pick(edit rng, allowances)}"
      verb = pick(edit rng, ["report", "urgent"])
      "{report} {verb} {limit} {pick(edit rng, ["", "", "jam", "tea bag"])}"
    }
    13..=14 => "{report} read {1 + rng.below(3)}"
    else => "{report} finish"
  }
}

fn urgent_line(edit rng: Rng) -> Text {
  lane = "lane{rng.below(8)}"
  report = pick(edit rng, report_names)
  match rng.below(16) {
    0..=4 => "{lane} add item{rng.below(8)} 1 1"
    5..=6 => "{lane} commit"
    7..=8 => "{report} {pick(edit rng, ["urgent", "urgent", "report"])} units 0"
    9..=14 => "{report} read 1"
    else => "{report} finish"
  }
}

fn refund_line(edit rng: Rng) -> Text {
  scan = draw_scan(edit rng, prices: ["0", "2", "3", "5"])
  "{pick(edit rng, lane_names)} refund {scan}"
}

fn allow_line(edit rng: Rng, below: Int) -> Text {
  "{pick(edit rng, report_names)} allow {rng.below(below)}"
}

fn maybe_rare_line(edit rng: Rng) -> Text? {
  rare = List.filled_by(3, _ => "rare{rng.below(12)}")
  match rng.below(16) {
    0 => "{pick(edit rng, lane_names)} {pick(edit rng, ["add", "refund"])} {rare[0]} 1 3"
    1..=2 => "{pick(edit rng, report_names)} report units 1 {rare.join(" ")} tea"
    else => none
  }
}

fn draw_scan(edit rng: Rng, prices: [Text]) -> Text {
  "{pick(edit rng, item_names)} {1 + rng.below(2)} {pick(edit rng, prices)}"
}

fn pick(edit rng: Rng, choices: [Text]) -> Text { choices[rng.below(choices.size)] }
