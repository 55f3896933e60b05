# Audits what a run of random_day.awk's script printed, given the same `questions`. Each answer has to
# hold the sales that were printed before it, and to keep to its latest allowance. Prints what it has
# counted, as assignments for the shell.
BEGIN {
  question_count = split(questions, question, ",")
  expect_next_report()
}

function expect_next_report(    words) {
  split(question[1 + answers % question_count], words, " ")
  allowance = words[3]
}

{ gsub(",", "") }

# lane1 commits sale 7: units 3 cents 500 after refunds of units 1 cents 50
$2 == "commits" { sales++; units += $6; cents += $8; refunded_units += $13; refunded_cents += $15 }
$2 == "waits" { waits++ }
/ can't refund / { refused_refunds++ }
/ now allows / { granted_allows++; allowance = $4 }
/ can't allow / { refused_allows++ }
/ has no open report/ { missed_allows++ }

# r reports cents 500 between 400 and 600 charged 200 of 300
$2 == "reports" {
  low = $6; high = $8
  if (low > cents || cents > high || high - low > allowance || $12 != allowance) {
    print "true total " cents ", allowance " allowance ": " $0 > "/dev/stderr"
    exit 1
  }

  answers++
  expect_next_report()
}

END {
  printf "answers=%d waits=%d sales=%d units=%d cents=%d\n", answers, waits, sales, units, cents
  printf "refunded_units=%d refunded_cents=%d refused_refunds=%d\n",
    refunded_units, refunded_cents, refused_refunds
  printf "granted_allows=%d refused_allows=%d missed_allows=%d\n",
    granted_allows, refused_allows, missed_allows
}
