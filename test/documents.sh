#!/bin/sh
# Runs the built program on thousands of documents, with a special token after each.
set -eu
. "$(dirname "$0")/helpers.sh"

mkdir docs
awk 'BEGIN {
  srand(1)
  for (doc = 1; doc <= 5000; doc++) {
    name = sprintf("docs/%04d.txt", doc)
    printf "" > name
    for (n = int(rand() * 200); n > 0; n--) {
      word = " "
      for (k = int(exp(rand() * 12)); k > 0; k = int(k / 26)) word = word sprintf("%c", 97 + k % 26)
      printf "%s", word > name
      printf "%s", word > "joined"
    }
    close(name)
    printf "<|end|>" > "joined"
  }
}'

# The text on each side of a special one is like a file of its own.
"$PROGRAM" train docs/* --vocab-size 5000 --special '<|end|>' -o merges
"$PROGRAM" train joined --vocab-size 5000 --special '<|end|>' | cmp - merges

# The files are opened one at a time.
(ulimit -n 64; "$PROGRAM" encode docs/* -m merges -f u16 --end-with '<|end|>' -o ids 2> report)
grep -qx 'special tokens: 0 found, 5,000 added' report
"$PROGRAM" encode joined -m merges -f u16 2> report | cmp - ids
grep -qx 'special tokens: 5,000 found, 0 added' report

"$PROGRAM" decode ids -m merges -f u16 | cmp - joined
cat docs/* > bare
"$PROGRAM" decode ids -m merges -f u16 --skip-special | cmp - bare
"$PROGRAM" encode joined -m merges --plain | awk '$1 >= 4999 { exit 1 } END { if (!NR) exit 1 }'

# If the last input can't be read, or is the output, nothing is saved.
cp ids saved
for last in 'missing 1' 'docs 1' 'ids 2'; do
  expect_exit "${last#* }" '' "$PROGRAM" encode docs/* "${last% *}" -m merges -o ids
  cmp ids saved
done
