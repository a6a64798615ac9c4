#!/bin/sh
# The last date allowed goes by UTC. At any hour, one of these zones is on another day.
set -eu

submit() {
  echo "{\"series\":\"FT\",\"date\":\"$1\",\"order\":\"$zone\"}" | TZ=$zone "$PROGRAM" issue books -
}

mkdir books
"$PROGRAM" init books
for zone in EAST-14 WEST+12; do
  before=$(date -u -d '7 days' +%F)
  code=0
  submit 9999-12-31 2> message || code=$?
  after=$(date -u -d '7 days' +%F)  # Midnight may have passed.
  [ $code = 1 ]
  grep -E "future; the last date allowed is ($before|$after)$" message
  submit "$before"
done
