#!/bin/sh
# Saves through links. Only the built program shows this, since its limits decide what it may follow.
set -eu
start=$PWD

mkdir work share direct
cd work
ln -s ../share book

"$PROGRAM" --grade hard --seed 7 --out ../direct > ../expected
"$PROGRAM" --grade hard --seed 7 --out book > ../printed
cmp ../expected ../printed
[ "$(ls ../share | tr '\n' ' ')" = 'hard-7-key.svg hard-7-plan.svg ' ]
diff -r ../direct ../share

# Makes a fresh tree of folders and links, and goes to the folder `work` in it.
lay_out() {
  cd "$start"
  rm -rf top
  mkdir -p top/work/inner top/share/old top/far
  cd top/work
  ln -s ../share book
  ln -s "$start/top/share" absolute
  ln -s book twice
  ln -s inner near
  ln -s ../../share inner/deep
  ln -s ../far ../share/onward
  ln -s ../work/inner ../share/back
  ln -s ../share booklet-7-2-0-0-0
  ln -s ../share 'easy 7, *.svg'
}

# Each file in a folder or below it, with its checksum. No link below the folder is followed.
files_in() { (cd "$1" && find . -type f -exec cksum {} + | sort); }

# Takes the folder that the files belong in, and then the options. The run has to save there just
# what it saves in the current folder without --out, save nothing elsewhere, and print the same.
expect_saved() {
  folder=$1
  shift
  lay_out
  "$PROGRAM" "$@" > "$start/printed" 2>&1 || { echo "refused: $*" >&2; exit 1; }
  cmp "$start/expected" "$start/printed"
  files_in "$start/top/$folder" | diff "$start/files" -
  [ "$(files_in "$start/top" | wc -l)" -eq "$(wc -l < "$start/files")" ]
}

for options in '-g easy -s 7' '--square -g easy -s 7' '--booklet 1,0,0,0 -s 7'; do
  lay_out
  "$PROGRAM" $options > "$start/expected"
  files_in . > "$start/files"
  [ "$(wc -l < "$start/files")" -ge 2 ]

  # Each way to name a folder, and where it leads.
  for way in inner:work/inner near:work/inner ../share:share book:share absolute:share twice:share \
      inner/deep:share near/deep:share book/old:share/old book/onward:far book/back:work/inner \
      book/../far:far booklet-7-2-0-0-0:share 'easy 7, *.svg:share'; do
    name=${way%:*} target=${way#*:}
    expect_saved "$target" $options --out "$name"
    expect_saved "$target" $options -o "$name/"
    expect_saved "$target" $options --out="$start/top/work/$name"
    expect_saved "$target/march" $options --out "$name/march"
    expect_saved "$target/2027/march" $options --out "./$name/2027/march"
  done
done

# A link that wasn't named can't lead a save out of its folder, whether or not that's the current one.
for folder in . book; do
  lay_out
  echo kept > ../far/other
  before=$(files_in "$start/top")
  ln -s "$start/top/far/other" "$folder/easy-7-plan.svg"
  ln -s "$start/top/far" "$folder/booklet-7-1-0-0-0"
  if [ "$folder" = . ]; then out=; else out="--out $folder"; fi
  for options in '--grade easy' '--booklet 1,0,0,0'; do
    code=0
    "$PROGRAM" $options --seed 7 $out > "$start/printed" 2> /dev/null || code=$?
    [ "$code" -eq 1 ]
    [ "$(files_in "$start/top")" = "$before" ]
  done
done
