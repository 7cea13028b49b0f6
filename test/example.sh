#!/bin/sh
# Runs the built program on README.md's examples.
set -e
top=$(dirname "$0")/..
plan=$top/examples/reseller.plan

# Fails unless README.md shows all of this file, as an indented block.
is_shown() {
  case $(cat "$top/README.md") in
    *"$(sed '/./s/^/    /' "$1")"*) ;;
    *) echo "README.md doesn't show $1"; return 1 ;;
  esac
}

is_shown "$top/examples/shop.plan"
"$PROGRAM" "$top/examples/shop.plan" > out
grep -q '^The old machine shut down' out
is_shown out

for seed in 1 2 3 4 5; do
  "$PROGRAM" "$plan" --seed $seed > out
  grep -qx 'Record delaying shutdown: mail.dingle-ferries.example' out
  grep -q '^The old machine shut down at day 3 07:' out
done

code=0
"$PROGRAM" "$plan" --until 2d4h > out || code=$?
[ $code = 1 ]
grep -q "isn't confirmed by ns2.reseller.example" out

code=0
"$PROGRAM" "$plan" --by 3d > out || code=$?
[ $code = 4 ]
grep -qx '  mail.dingle-ferries.example: until day 3 07:11:08' out
grep -qx '  kilbrack-gaa: move=2d22h20m' out
grep -qx 'The earliest end to plan for is day 3 04:02:26.' out
