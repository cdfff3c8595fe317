#!/bin/sh
# Makes a booklet with every grade in it twice, and expects the same pages and nothing else.
set -eu

"$PROGRAM" --booklet 2,2,1,1 --seed 4 > first
"$PROGRAM" --booklet 2,2,1,1 --seed 4 --out june > second
cmp first second
[ "$(tail -n 1 first)" = "Next free number: 6" ]
[ "$(ls june)" = booklet-4-2-2-1-1 ]
diff -r booklet-4-2-2-1-1 june/booklet-4-2-2-1-1

number=0
for page in booklet-4-2-2-1-1/*; do
  number=$((number + 1))
  [ "${page#*/}" = "$(printf 'page-%03d.svg' "$number")" ]
  grep -qF ">Page $number<" "$page"
done
