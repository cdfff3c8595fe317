#!/bin/sh
# Saves through links. Only the built program shows this, since its limits decide what it may follow.
set -eu

mkdir work share direct
cd work
ln -s ../share book

"$PROGRAM" --grade hard --seed 7 --out ../direct > ../expected
"$PROGRAM" --grade hard --seed 7 --out book > ../printed
cmp ../expected ../printed
[ "$(ls ../share | tr '\n' ' ')" = 'hard-7-key.svg hard-7-plan.svg ' ]
diff -r ../direct ../share
