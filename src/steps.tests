test "each kind of step" {
  scan = Scan { item: "crème", units: 2, price: 129 }
  expect parse("ann add crème 2 129") == Step.basket("ann", :change(:add, scan))
  expect parse("  ann\tvoid  crème 2 129 ") == Step.basket("ann", :change(:void, scan))
  expect parse("ann refund crème 2 129") == Step.basket("ann", :change(:refund, scan))
  expect parse("ann commit") == Step.basket("ann", :commit)
  expect parse("ann abort") == Step.basket("ann", :abort)

  question = Question { measure: :units, allowance: 0, items: Set.of(["milk", "tea"]) }
  expect parse("sales report units 0 milk tea milk")
    == Step.report("sales", :open(question, :lanes_first))
  expect parse("sales urgent units 0 milk tea") == Step.report("sales", :open(question, :urgent))
  expect parse("sales read 3") == Step.report("sales", :read_items(3))
  expect parse("sales allow 0") == Step.allow("sales", 0)
  expect parse("sales finish") == Step.report("sales", :finish)
}

test "blank lines and comments hold no step" {
  expect parse(each("", " \t", "# ann commit", "  #note")) is none
}

test "a line that's all comment may hold any bytes" (words: List<u8>) {
  expect parse(concat([each("#", " \t#"), words])) is none
}

test "a comment after a step may hold any bytes" (words: List<u8>) {
  commented = concat(["ann commit", each(" # ", "\t#\t"), words, [0xe9, 0x1b]])
  expect parse(commented) == Step.basket("ann", :commit)
}

test "other white space beside a # doesn't make it a comment" {
  expect parse("ann commit{each("\u{c}# x", " #\u{c}x", "\r# x", " #\rx")}") fails :extra_words
}

table Word    | text: Str {
  plain       | "milk"
  hash        | "#"
  hash_first  | "#4011"
  hash_inside | "no#2"
  hash_last   | "c#"
  two_hashes  | "##"
}

table Gap | text: Str {
  space   | " "
  tab     | "\t"
  both    | " \t "
}

test "a report's items are just the words before the first lone #" (words: List<(Gap, Word)>) {
  var line = "r report cents 0", items = Set<Text>(), is_in_comment = false
  for (gap, word) in words {
    line.add(gap.text + word.text)
    if word is :hash { is_in_comment = true }
    if not is_in_comment { items.add(word.text) }
  }

  expect parse(line + each("", " "))
    == Step.report("r", :open(Question { measure: :cents, allowance: 0, items }, :lanes_first))
}

test "a byte-order mark anywhere in a step but its very start is a mistake" {
  line = each(" ann add milk 2 129 ", "r report cents 0 milk tea", "ann commit", " ")
  for at in 1..=line.size {
    expect parse("{line[..at]}\u{feff}{line[at..]} # note") fails :not_text
  }
}

test "each mistake in a line" {
  expect parse([0xff]) fails :not_text
  expect parse("ann add mi\u{1b}lk 1 1") fails :not_text
  expect parse(each("ann", "ann pay", "commit ann")) fails :unknown_step
  expect parse("ann commit now") fails :extra_words
  verb = each("add", "refund")
  expect parse(
    "ann {verb} milk {each("1", "0 1", "-1 1", "1 -1", "1 1.29", "1 1 1")}"
  ) fails :bad_scan
  expect parse("ann {verb} milk 9223372036854775808 0") fails :bad_scan
  expect parse("ann {verb} milk 2 4611686018427387904") fails :scan_too_large
  expect parse("sales report {each("", "cents", "euros 1", "cents -1")}") fails :bad_question
  expect parse("sales read {each("", "0", "1 2", "milk")}") fails :bad_count
  expect parse(
    "sales allow {each("", "-1", "1.5", "9223372036854775808", "cents 5", "5 milk", "# 5")}"
  ) fails :bad_allowance
}
