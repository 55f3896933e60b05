# Shared by the tests that run a day of a million scans through the built program, $PROGRAM. Each day
# is in the file `script`, and is run on the store `shop`.

support=$(dirname "$0")/support

fail() { echo "$1"; exit 1; }

# audited_day QUESTIONS [-v SETTING=VALUE]...
# Runs a day from random_day.awk, audits its answers, and sets the variables that audit.awk prints.
audited_day() {
  questions=$1
  shift
  awk -v questions="$questions" "$@" -f "$support/random_day.awk" > script
  "$PROGRAM" run shop script > out 2> err
  awk -v questions="$questions" -f "$support/audit.awk" out > counts
  . ./counts
  [ "$answers" -eq 110 ] || fail "$answers of the 110 reports were answered"
  [ "$waits" -gt 0 ] || fail "nobody waited"
}

# mixed_reports_day [-v SETTING=VALUE]...
# An audited day whose reports range from loose to exact, and half of which are urgent.
mixed_reports_day() {
  audited_day 'report cents 100000,report cents 30000,urgent cents 0,urgent cents 20000' \
    -v schedule='20:read 15000,40:read 15000,60:finish' "$@"
}

# timed_day TITLE REPORT_PATTERN ANSWER_COUNT
# Runs a script in which a lane commits after one scan in eleven, which makes 90,910 sales. The reports
# whose names match the pattern have to give that many answers.
timed_day() {
  (ulimit -t 20; exec "$PROGRAM" run shop script > out 2> err) ||
    fail "failed, or computed for over 20 s: $1"
  [ "$(grep -c "^$2 reports" out)" -eq "$3" ] || fail "answers are missing: $1"
  [ "$(grep -c '^lane[0-9]* commits' out)" -eq 90910 ] || fail "sales are missing: $1"
}
