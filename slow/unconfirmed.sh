#!/bin/sh
# Exactly these of the first 200 fiendish numbers are unconfirmed. This takes a few minutes, so run
# it by hand in an empty folder, with the built program's path in PROGRAM.
set -eu

for seed in $(seq 0 199); do "$PROGRAM" --grade fiendish --seed "$seed" > printed; done 2> warned
for seed in 50 60 70 118 120 125 160; do
  echo "missing-room: the grade of Fiendish No. $seed is unconfirmed, as the search for a shortcut stopped early"
done | diff - warned
