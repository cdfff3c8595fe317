#!/bin/sh
# A run that succeeds warns of each riddle it gives out whose check of the grade stopped early.
# kept.sh pins these riddles' text.
set -eu

# Takes the numbers to be warned of, and then the options. What's printed is left in a file.
expect_warned_of() {
  numbers=$1
  shift
  "$PROGRAM" "$@" > printed 2> warned
  for number in $numbers; do
    echo "missing-room: the grade of Fiendish No. $number is unconfirmed, as the search for a shortcut stopped early"
  done | diff - warned
}

# Takes the exit code, and then the options.
expect_no_warning_on_failure() {
  expected=$1 code=0
  shift
  "$PROGRAM" "$@" 2> warned || code=$?
  [ "$code" -eq "$expected" ]
  if grep unconfirmed warned >&2; then exit 1; fi
}

expect_warned_of 464352 --grade fiendish --seed 464352
expect_warned_of 50 --square --grade fiendish --seed 50
expect_warned_of '' --grade fiendish --seed 49 --out book/march

# A booklet warns of just the unconfirmed ones among its puzzles, and its list doesn't mark them.
expect_warned_of 50 --booklet 1,0,0,2 --seed 49
diff - printed <<'END'
Puzzle 1: No. 49 · Easy · 5 steps · Den 28 m²
Puzzle 2: No. 50 · Fiendish · 17 steps · Snug 24 m²
Puzzle 3: No. 49 · Fiendish · 18 steps · Parlour 42 m²
Next free number: 51
END

# The warnings follow the puzzles, and not the order in which they were taken.
expect_warned_of '120 118' --booklet 0,0,0,3 --seed 118
[ "$(grep '^Puzzle' printed | cut -d ' ' -f 4 | tr '\n' ' ')" = '120 118 119 ' ]

# A key or a page can't be saved, or the text can't be printed.
mkdir -p blocked/fiendish-50-key.svg blocked/booklet-50-0-0-0-1/page-003.svg
expect_no_warning_on_failure 1 --grade fiendish --seed 50 --out blocked
expect_no_warning_on_failure 1 --booklet 0,0,0,1 --seed 50 --out blocked
if [ -c /dev/full ]; then
  expect_no_warning_on_failure 101 --grade fiendish --seed 50 > /dev/full
  grep -qx "The program couldn't write its standard output." warned
fi
