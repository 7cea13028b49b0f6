#!/bin/sh
# Runs the built program on README.md's example.
set -e
plan=$(dirname "$0")/../examples/reseller.plan

for seed in 1 2 3 4 5; do
  "$PROGRAM" "$plan" --seed $seed > out
  grep -qx 'Record delaying shutdown: mail.dingle-ferries.example' out
  grep -q '^The old machine shut down at day 3 07:' out
done

code=0
"$PROGRAM" "$plan" --until 2d4h > out || code=$?
[ $code = 1 ]
grep -q "isn't confirmed by ns2.reseller.example" out
