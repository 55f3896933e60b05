#!/bin/sh
# Audits the reports of a day of a million scans, in which 11,000 allows loosen and tighten them.
set -eu
. "$(dirname "$0")/support/days.sh"

audited_day 'report cents 20000,urgent cents 20000' -v schedule='20:read 50000,2000:finish' \
  -v allow_period=100 -v refund_share=0.2

[ "$granted_allows" -gt 0 ] || fail "no allow took effect"
[ "$refused_allows" -gt 0 ] || fail "no allow was refused"
allows=$((granted_allows + refused_allows + missed_allows))
[ "$allows" -eq 11000 ] || fail "$allows of the 11,000 allows printed a line"
