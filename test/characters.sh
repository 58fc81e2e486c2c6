#!/bin/sh
# Runs the built program on a large corpus that isn't English, and isn't all UTF-8.
set -eu
export LC_ALL=C

# About 10 MB of words in Chinese characters, with a stray byte or a line separator now and then.
awk 'BEGIN {
  srand(1)
  for (n = 1; n <= 1200000; n++) {
    for (k = int(exp(rand() * 16)); k > 0; k = int(k / 200)) {
      printf "%c%c%c", 228 + k % 5, 184, 128 + int(k % 200 / 5)
    }
    if (n % 7 == 0) printf "%c", 128 + int(rand() * 128)
    printf "%s", (n % 12 ? " " : "\342\200\250\n")
  }
}' > corpus

"$PROGRAM" train corpus --vocab-size 65536 --special "$(printf '\261京\n\355\240\200')" -o merges

# The merges are UTF-8, with a line for each token, and can be searched for a word.
iconv -f UTF-8 -t UTF-16 merges > converted
test "$(wc -l < merges)" = $((1 + 65536 - 256))
grep -qF ' " 丁"' merges
grep -qF ' "\xe2\x80\xa8"' merges
grep -qxF '65535 special "\xb1京\n\xed\xa0\x80"' merges

"$PROGRAM" encode corpus -m merges -f u16 -o ids
"$PROGRAM" decode ids -m merges -f u16 | cmp - corpus

# They give the same ids as they used to be saved, with every byte above 127 escaped.
awk 'BEGIN { for (n = 128; n < 256; n++) escapes[sprintf("%c", n)] = sprintf("\\x%02x", n) } {
  for (at = 1; at <= length($0); at++) {
    byte = substr($0, at, 1)
    printf "%s", (byte in escapes ? escapes[byte] : byte)
  }
  print ""
}' merges > older

grep -qF ' " \xe4\xb8\x81"' older
"$PROGRAM" encode corpus -m older -f u16 | cmp - ids
