#!/bin/sh
# A number keeps its text and both pictures in later versions. Change a checksum here only if that
# riddle or its picture is found to be faulty.
set -eu
ulimit -t 10  # No run may take more than 10 seconds.

expect_kept() {
  "$PROGRAM" --grade "$1" --seed "$2" > printed
  sum=$(cat printed "$1-$2-plan.svg" "$1-$2-key.svg" | cksum)
  [ "${sum%% *}" = "$3" ] || { echo "$1 $2 has changed" >&2; exit 1; }
}

expect_kept easy 0 940756224
expect_kept easy 1 2672722487
expect_kept medium 0 410051104
expect_kept medium 5 4033547543
expect_kept hard 5 1830693752
expect_kept fiendish 2 944609470
expect_kept fiendish 5 1731838026

# This one's first choice has a spare clue, but was never given out, since it can't be drawn.
expect_kept fiendish 97 2280573341

# These lost their first riddles to a reader who extends walls. Only a greedy chain finds the
# shortcut in the first fiendish 96.
expect_kept medium 1 2462652550
expect_kept medium 30 3153684317
expect_kept medium 48 2293478832
expect_kept hard 13 1619668626
expect_kept hard 23 3515231357
expect_kept fiendish 7 2471060811
expect_kept fiendish 96 2818044287

expect_square_kept() {
  "$PROGRAM" --grade "$1" --seed "$2" --square > printed
  sum=$(cat printed "$1-$2-square-plan.svg" "$1-$2-square-key.svg" | cksum)
  [ "${sum%% *}" = "$3" ] || { echo "square $1 $2 has changed" >&2; exit 1; }
}

# Easy 1 is only stretched. The others' walls have moved, and the last two have a narrowed room.
expect_square_kept easy 1 1643511836
expect_square_kept hard 5 1506108046
expect_square_kept fiendish 2 200176996
expect_square_kept easy 35 211781361
expect_square_kept medium 42 2029365288
