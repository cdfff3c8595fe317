#!/bin/sh
# A number keeps its text and its pictures in later versions, and this is where riddles are pinned.
# Each has a file in kept/, with all that it prints and then its pictures' checksums. Change one
# only if that riddle or its picture is found to be faulty.
set -eu
ulimit -t 10  # None of these runs may take more than 10 seconds.
kept=$(dirname "$0")/kept
export LC_ALL=C  # The pictures are listed in the same order everywhere.

# Takes a grade, a number, and --square if the square pictures are pinned too.
expect_kept() {
  "$PROGRAM" --grade "$1" --seed "$2" > printed 2>&1
  if [ $# -gt 2 ]; then
    "$PROGRAM" --grade "$1" --seed "$2" "$3" > square 2>&1
    diff printed square
  fi

  { cat printed; echo; cksum "$1-$2"-*.svg; } | diff -u "$kept/$1-$2.txt" -
}

expect_kept easy 0
expect_kept easy 18446744073709551615
expect_kept medium 0
expect_kept medium 5
expect_kept fiendish 5
expect_kept fiendish 49

# These keys move a length and a ratio whole to the next line.
expect_kept easy 79
expect_kept easy 59171

# Each of these passes over a draft that a reader who extends walls could solve too easily. In that
# of fiendish 96, only a greedy chain finds the shortcut.
expect_kept medium 1 --square
expect_kept medium 30
expect_kept medium 48
expect_kept hard 13
expect_kept hard 23
expect_kept fiendish 7
expect_kept fiendish 96

# This one's best draft has a spare clue, but is dropped first because it can't be drawn.
expect_kept fiendish 97

# These grades are unconfirmed, and a number keeps its riddle even if a shortcut is known.
expect_kept fiendish 50 --square
expect_kept fiendish 464352

# Easy 1 and 25 are only stretched, and easy 88 is square already.
expect_kept easy 1 --square
expect_kept easy 25 --square
expect_kept easy 88 --square

# Squaring moves the walls of these, and the last two have a narrowed room.
expect_kept hard 5 --square
expect_kept fiendish 2 --square
expect_kept easy 35 --square
expect_kept medium 42 --square

# square.sh measures these two houses.
expect_kept hard 6 --square
expect_kept fiendish 3 --square
