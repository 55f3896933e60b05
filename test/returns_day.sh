#!/bin/sh
# Audits the reports of a day of a million adds and refunds, and then the store against all the sales
# that were printed.
set -eu
. "$(dirname "$0")/support/days.sh"

mixed_reports_day -v refund_share=0.45
[ "$refunded_units" -gt 0 ] || fail "nothing was refunded"
[ "$refused_refunds" -gt 0 ] || fail "no refund was refused"

echo "$sales $units $cents $refunded_units $refunded_cents" > expected
"$PROGRAM" show shop > shown
tr -d , < shown | awk '$1 == "in" { print $4, $6, $8, $13, $15 }' | diff expected -
if grep -e ' -' shown; then fail "those items are below zero"; fi
