#!/bin/sh
# Makes the largest booklet, with the longest numbers in its captions.
set -eu

"$PROGRAM" --booklet 20,20,20,20 --seed 18446744073709551600 > printed
for grade in Easy Medium Hard Fiendish; do
  [ "$(grep -c "^Puzzle .* · $grade · " printed)" -eq 20 ]
done

# The puzzles take 70 pages, and each one names the pages that have its hint and its key.
cd booklet-18446744073709551600-20-20-20-20
cat $(ls | head -n 70) | sed -n 's/.*Hint on page \(.*\)\. Key on page \(.*\)\.<.*/\1 \2/p' > ../pointers
number=0
while read -r hint key; do
  number=$((number + 1))
  grep -qF ">Puzzle $number: First find " "$(printf 'page-%03d.svg' "$hint")"
  grep -A 6 -F ">Puzzle $number<" "$(printf 'page-%03d.svg' "$key")" | grep -qF ">Key: "
done < ../pointers
[ "$number" -eq 80 ]
