#!/bin/sh
# Runs the built program, $PROGRAM, at each grade with the smallest and the largest seed.
set -eu

for grade in easy medium hard fiendish; do
  for seed in 0 18446744073709551615; do
    "$PROGRAM" --grade "$grade" --seed "$seed" > printed
    head -n 1 printed | grep -qi "^No. $seed · $grade · "
  done
done
