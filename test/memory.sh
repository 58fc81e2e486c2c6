#!/bin/sh
# Measures the memory that the cache really takes, as the peak of a run beyond that of the same run
# with no cache.
set -eu

if ! /usr/bin/time -f %M -o peak true 2> /dev/null; then
  echo "it needs GNU time" > "$SKIP_FILE"
  exit 0
fi

# Prints about 3 MB of different words of each size in turn. One word in 50 keeps coming back, so
# that it stays cached while those around it are dropped.
words() {
  awk -v sizes="$*" 'BEGIN {
    for (padding = "x"; length(padding) < 5000;) padding = padding padding
    count = split(sizes, size)
    for (s = 1; s <= count; s++) {
      for (made = 0; made < 3000000 / (size[s] + 20); made++) {
        word = " "
        for (k = ++serial; length(word) < 6; k = int(k / 26)) word = word sprintf("%c", 97 + k % 26)
        word = word substr(padding, 1, size[s] - 6)
        printf "%s", word
        if (made % 50 == 0) common[++commons] = word
        if (made % 2000 == 0) for (c = 1; c <= commons; c++) printf "%s", common[c]
      }
    }
  }'
}

# Prints the peak of a command, in KB.
peak() {
  /usr/bin/time -f %M -o peak "$PROGRAM" "$@" -m merges -f u16 > /dev/null 2> report ||
    { cat report >&2; exit 1; }
  cat peak
}

# With no merges a word has the most ids that it can.
"$PROGRAM" train --vocab-size 256 -o merges < /dev/null

words 6 6 6 6 > short
words 1030 1030 1030 > long
words 6 9 17 33 65 130 260 1030 4100 6 > changing

for file in short long changing; do
  # Reading in blocks keeps a run smaller than its input.
  uncached=$(peak encode "$file" --cache-memory 0 -o ids)
  decoding=$(peak decode ids)
  echo "$file: encoding with no cache took $uncached KB, and decoding took $decoding KB"
  test "$uncached" -le 6000
  test "$decoding" -le 6000

  # In the largest, the Lru's tables have just doubled, which is when they waste the most.
  for budget in 8192 20000 49200; do
    cached=$(peak encode "$file" --cache-memory "${budget}K" --cache-entries 9999999 -o ids)
    taken=$((cached - uncached))
    echo "$file: the cache took $taken KB of $budget"
    test "$taken" -le "$budget"
  done
done

# Nor is a file held to look for special texts, even if without them it would be one long word.
"$PROGRAM" train --vocab-size 258 --special aaaaa --special '<|end|>' -o merges < /dev/null
head -c 12000000 /dev/zero | tr '\0' a > overlapping
yes '<|end|>' | tr -d '\n' | head -c 12000000 > ends

for file in short overlapping ends; do
  uncached=$(peak encode "$file" --cache-memory 0 -o ids)
  echo "$file: encoding with special tokens and no cache took $uncached KB"
  test "$uncached" -le 6000
done
