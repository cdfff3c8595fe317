#!/bin/sh
# A square run saves two pictures whose house has this side. kept.sh pins these riddles' text.
set -eu
ulimit -t 10  # None of these runs may take more than 10 seconds.

# Takes the start of the pictures' names, the side, and then the options.
expect_square() {
  name=$1 side=$2
  shift 2
  "$PROGRAM" "$@" > printed
  for sheet in plan key; do
    grep -qF "<rect x=\"0\" y=\"0\" width=\"$side\" height=\"$side\"" "$name-square-$sheet.svg"
  done
}

expect_square easy-1 573 --square --grade easy --seed 1
expect_square column/easy-25 412 --grade easy --seed 25 --square --out column
expect_square easy-88 340 --grade easy --seed 88 --square
expect_square medium-1 761 --square --seed 1
expect_square hard-6 691 --grade hard --square --seed 6
expect_square fiendish-3 1074 --square --grade fiendish --seed 3
