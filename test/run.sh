#!/bin/sh
# Runs the built program, $PROGRAM, at each grade with the smallest and the largest seed.
set -eu

for grade in easy medium hard fiendish; do
  for seed in 0 18446744073709551615; do
    "$PROGRAM" --grade "$grade" --seed "$seed" > printed
    head -n 1 printed | grep -qi "^No. $seed · $grade · "
    grep -qF "$(sed -n 2p printed)" "$grade-$seed-plan.svg"
    grep -qF "Key: $(tail -n 1 printed)" "$grade-$seed-key.svg"
  done
done

# The same number makes the same files again.
"$PROGRAM" -g hard -s 0 -o book/june > printed
cmp hard-0-plan.svg book/june/hard-0-plan.svg
cmp hard-0-key.svg book/june/hard-0-key.svg
