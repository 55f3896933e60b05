#!/bin/sh
# Audits the reports of a day of a million adds, some of them voided, and then the store against what
# the script sold.
set -eu
. "$(dirname "$0")/support/days.sh"

mixed_reports_day -v void_share=0.05 -v fixed_prices=1 -v sales_file=expected

"$PROGRAM" show shop | tr -d , | awk '$1 == "in" { print $4, $8 }' | diff expected -
