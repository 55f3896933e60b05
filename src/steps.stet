// The steps that baskets and reports take, and how a line of a script spells one.
import ./amounts { Amount, Measure, Quantity }
import ./reports { ChangeKind, Question }

const byte_order_mark = "\u{feff}"

pub type Count = Int where it >= 1
pub type Price = Int where it >= 0

// Some units of an item, at a price in cents for each.
pub data Scan { item: Text, units: Count, price: Price }

pub fn Scan.amount(self) -> Amount { Amount { units: @units, cents: i128(@units) * @price } }

// While an urgent report is waiting, no new basket starts, so busy lanes can't keep it waiting.
pub type Priority = lanes_first | urgent

pub type BasketStep = change(ChangeKind, Scan) | commit | abort
pub type ReportStep = open(Question, Priority) | read_items(Count) | finish

// A basket's or a report's step joins the queue of its name. An `allow` never does.
pub type Step =
  | basket(name: Text, BasketStep)
  | report(name: Text, ReportStep)
  | allow(name: Text, allowance: Quantity)

pub table Mistake | message: LogLine {
  not_text        | "the line isn't printable UTF-8"
  unknown_step    | "expected a name, and then add, void, refund, commit, abort, report, urgent, read, allow or finish"
  bad_scan        | "expected ITEM UNITS PRICE, with 1 or more units and a price in whole cents"
  scan_too_large  | "the units times the price has to be less than 2^63"
  bad_question    | "expected cents or units, and then an allowance from 0 to 2^63 - 1"
  bad_allowance   | "expected just an allowance, from 0 to 2^63 - 1"
  bad_count       | "expected the number of items to read, from 1 to 2^63 - 1"
  extra_words     | "expected the end of the line"
  no_such_basket  | "no basket of that name is open"
  not_in_basket   | "the basket doesn't hold that many of the item at that price"
  no_such_report  | "no report of that name is open"
  report_is_open  | "a report of that name is already open"
}

// Returns none for a blank line or a comment. The name comes first, so that a line which was cut
// short can't commit some other basket.
pub fn parse(line: [u8]) -> Step? { parse_unmarked(after_marks(line)) }

// Some editors begin each file with a byte-order mark, so joined files can have them on any line.
fn after_marks(line: [u8]) -> [u8] {
  claim result == unmarked(line)

  var rest = line
  while rest.strip_prefix(byte_order_mark) is some(shorter) { rest = shorter }

  rest
}

spec fn unmarked(line: [u8]) -> [u8] {
  if line is [0xef, 0xbb, 0xbf, ..] { unmarked(line[3..]) } else { line }
}

fn parse_unmarked(line: [u8]) -> Step? {
  if line.trim_start().starts_with("#") { return none }

  text = before_comment(line).utf8() else fail Mistake.not_text
  words = text.words().list()
  name = try words.first()
  if words.any(word => word.chars.any(c => c.is_unsafe_to_print())) { fail Mistake.not_text }
  if text.contains(byte_order_mark) { fail Mistake.not_text }

  verb = words.get(1) else fail Mistake.unknown_step
  rest = words[2..]
  if verb is "commit" | "abort" | "finish" and not rest.is_empty() { fail Mistake.extra_words }
  match verb {
    "add" => Step.basket(name, :change(:add, parse_scan(rest)))
    "void" => Step.basket(name, :change(:void, parse_scan(rest)))
    "refund" => Step.basket(name, :change(:refund, parse_scan(rest)))
    "commit" => Step.basket(name, :commit)
    "abort" => Step.basket(name, :abort)
    "report" => Step.report(name, :open(parse_question(rest), :lanes_first))
    "urgent" => Step.report(name, :open(parse_question(rest), :urgent))
    "read" => Step.report(name, :read_items(parse_count(rest)))
    "allow" => Step.allow(name, parse_allowance(rest))
    "finish" => Step.report(name, :finish)
    else => fail Mistake.unknown_step
  }
}

// Only a # that stands alone starts a comment after a step, since an item may be called #4011. The
// line has already lost its LF or CRLF.
fn before_comment(line: [u8]) -> [u8] {
  for at in 1..line.size {
    if line[at] != '#' or line[at - 1] is not ' ' | '\t' { continue }
    if line.get(at + 1) is none | some(' ' | '\t') { return line[..at - 1] }
  }

  line
}

// Rule 8 of NOTES.md. A line is the same step, or the same mistake, with a comment after it.
pub proof fn comment_changes_nothing(line: [u8], commented: [u8]) {
  require commented.strip_prefix(line) is some(ending) and is_comment(ending)
  claim identical(meaning_of(commented), meaning_of(line))

  marks_end_before_comment(line, commented[line.size..])
  prove commented == line + commented[line.size..]
  prove after_marks(commented) == after_marks(line) + commented[line.size..]
}

proof fn marks_end_before_comment(line: [u8], ending: [u8]) {
  require is_comment(ending)
  claim unmarked(line + ending) == unmarked(line) + ending

  if line is [0xef, 0xbb, 0xbf, ..] { marks_end_before_comment(line[3..], ending) }
}

spec fn is_comment(ending: [u8]) -> Bool {
  ending is [' ' | '\t', '#'] | [' ' | '\t', '#', ' ' | '\t', ..]
}

// Rule 8 of NOTES.md. A line is the same step, or the same mistake, after one more byte-order
// mark.
pub proof fn mark_changes_nothing(line: [u8], marked: [u8]) {
  require marked == [0xef, 0xbb, 0xbf] + line
  claim identical(meaning_of(marked), meaning_of(line))
}

fn meaning_of(line: [u8]) -> (Step?, Mistake?) {
  step = parse(line) catch mistake { return (none, mistake) }
  (step, none)
}

fn parse_scan(words: [Str]) -> Scan {
  [item, units_word, price_word] = words else fail Mistake.bad_scan
  units = parse_number(units_word, at_least: 1) else fail Mistake.bad_scan
  price = parse_number(price_word, at_least: 0) else fail Mistake.bad_scan
  if units.checked_mul(price) is none { fail Mistake.scan_too_large }
  Scan { item, units, price }
}

fn parse_question(words: [Str]) -> Question {
  [measure_word, allowance_word, ..] = words else fail Mistake.bad_question
  measure = Measure.from_name(measure_word) else fail Mistake.bad_question
  allowance = parse_number(allowance_word, at_least: 0) else fail Mistake.bad_question
  var items = Set<Text>()
  for item in words[2..] { items.add(item) }
  Question { measure, allowance, items }
}

fn parse_allowance(words: [Str]) -> Quantity {
  [word] = words else fail Mistake.bad_allowance
  parse_number(word, at_least: 0) else fail Mistake.bad_allowance
}

fn parse_count(words: [Str]) -> Count {
  [word] = words else fail Mistake.bad_count
  parse_number(word, at_least: 1) else fail Mistake.bad_count
}

fn parse_number(word: Str, at_least: Int) -> Int? {
  number = try Int.of(try word.to_u64())
  if number >= at_least { number } else { none }
}
