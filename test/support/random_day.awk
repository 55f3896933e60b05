# Prints a script of 1,100,000 steps, in which twelve lanes scan 50,000 items. Once in 10,000 steps, a
# report called r opens. It's the same script each time. These settings are given with -v:
#
#   questions     how r opens, each in turn, with commas between them
#   schedule      r's later steps, as in "20:read 5,60:finish", each after that many of the lanes' steps
#   allow_period  r gets a random allowance once in this many steps, or never if it's left out
#   refund_share  the share of scans that are refunds
#   void_share    the share of adds that are voided at once
#   fixed_prices  1 if each item has one price, and not a random one for each scan
#   sales_file    gets the count of sales and their cents, before any refunds
BEGIN {
  srand(1)
  question_count = split(questions, question, ",")
  for (i = split(schedule, scheduled, ","); i > 0; i--) {
    split(scheduled[i], parts, ":")
    report_step[parts[1]] = parts[2]
  }

  for (step = 0; step < 1100000; step++) {
    phase = step % 10000
    if (phase == 0) print "r", question[1 + int(step / 10000) % question_count]
    if (phase in report_step) print "r", report_step[phase]
    if (allow_period && step % allow_period == allow_period / 2) print "r allow", int(rand() * 200000)

    lane = "lane" int(rand() * 12)
    if (is_open[lane] && chance(0.1)) end_basket(lane)
    else scan(lane)
  }

  if (sales_file) print sales, sold > sales_file
}

function chance(share) { return share > 0 && rand() < share }

function scan(lane,    verb, item, price) {
  verb = chance(refund_share) ? "refund" : "add"
  item = int(rand() * 50000)
  price = 50 + (fixed_prices ? item % 500 : int(rand() * 500))
  print lane, verb, "item" item, 1, price
  is_open[lane] = 1
  if (verb == "refund") return

  if (chance(void_share)) print lane, "void", "item" item, 1, price
  else cents[lane] += price
}

function end_basket(lane) {
  if (chance(0.95)) { print lane, "commit"; sales++; sold += cents[lane] }
  else print lane, "abort"
  is_open[lane] = cents[lane] = 0
}
