#!/bin/sh
# Runs the built program on inputs of many blocks, on very long words and on large vocabularies.
set -eu
. "$(dirname "$0")/helpers.sh"

# Encodes a file, and decodes it through a pipe. Any further arguments are options for encode.
round_trip() {
  file=$1 merges=$2 format=$3
  shift 3
  "$PROGRAM" encode "$file" -m "$merges" -f "$format" -o ids "$@"
  cat ids | "$PROGRAM" decode -m "$merges" -f "$format" | cmp - "$file"
}

# About 14 MB of made-up words, where a few are common and most are rare.
awk 'BEGIN {
  srand(1)
  for (n = 1; n <= 3000000; n++) {
    word = ""
    for (k = int(exp(rand() * 16)); k > 0; k = int(k / 26)) word = word sprintf("%c", 97 + k % 26)
    printf "%s%s", word, (n % 12 ? " " : ".\n")
  }
}' > corpus

"$PROGRAM" train corpus --vocab-size 65536 -o merges
head -n 1 merges | grep -q ' 65536 tokens'
cat corpus | "$PROGRAM" train --vocab-size 65536 | cmp - merges

round_trip corpus merges text
round_trip corpus merges u16
mv ids cached
round_trip corpus merges u16 --cache-memory 0
cmp ids cached
round_trip corpus merges u16 --cache-entries 100
cmp ids cached

# The 65,536th token is the last that fits in 16 bits, whether they're learned or special.
"$PROGRAM" train --vocab-size 65536 $(seq -f '--special=%g' 65280) -o full < /dev/null
test "$(printf 65280 | "$PROGRAM" encode -m full -f u16 | od -An -tx1 | tr -d ' ')" = ffff

"$PROGRAM" train corpus --vocab-size 65537 -o wide
"$PROGRAM" train --vocab-size 65537 $(seq -f '--special=%g' 65281) -o wide_specials < /dev/null
for too_many in wide wide_specials; do
  expect_exit 2 '65537 tokens are too many for --format u16' \
    "$PROGRAM" encode corpus -m "$too_many" -f u16
done

round_trip corpus wide u32

# Bytes that aren't text.
round_trip cached merges u16

# Single words of a megabyte or more, which would take hours if merging took quadratic time.
tr -dc a-z < corpus | head -c 1000000 > letters
head -c 2000000 /dev/zero > zeros
for word in letters zeros; do
  for limit in 256 2000000; do
    "$PROGRAM" train "$word" --vocab-size 5000 --max-token-bytes $limit -o long
    round_trip "$word" long u16
  done
done

# Once a word's pairs all occur just once, ties grow one token along it, as far as the limit.
awk 'BEGIN {
  srand(1)
  for (n = 0; n < 1000000; n++) printf "%s", substr("ACGT", 1 + int(rand() * 4), 1)
}' > dna

"$PROGRAM" train dna --vocab-size 32000 -o long
head -n 1 long | grep -q ' 32000 tokens'
test "$(awk -F '"' 'length($2) > most { most = length($2) } END { print most }' long)" = 256
round_trip dna long u16
