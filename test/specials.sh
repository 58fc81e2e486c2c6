#!/bin/sh
# Runs the built program on awkward special texts, on a million of them, and with hundreds of
# thousands of special tokens.
set -eu

# A special text is the argument's exact bytes, even if they aren't UTF-8.
odd=$(printf '\377"\\')
"$PROGRAM" train --vocab-size 257 --special "$odd" -o odd < /dev/null
grep -qxF '256 special "\xff\"\\"' odd
test "$(printf 'a%s' "$odd" | "$PROGRAM" encode -m odd --end-with "$odd" | tr '\n' ,)" = 97,256,256,

# A special text that overlaps itself is counted from the start of the file, in any block.
"$PROGRAM" train --vocab-size 258 --special aaa --special aaaaaaa -o runs < /dev/null
head -c 7000004 /dev/zero | tr '\0' a | "$PROGRAM" encode -m runs | uniq -c > counts
test "$(echo $(cat counts))" = '1000000 257 1 256 1 97'

# Each run from here on takes about a second, and would take minutes if it tried the tokens in turn.
bpe() { timeout 30 "$PROGRAM" "$@" || { echo "$1 failed or took too long" >&2; exit 1; }; }

# A speech model has a special token for each code.
awk 'BEGIN {
  for (n = 0; n < 1000000; n++) {
    printf "<|s_%d|>", n * 7919 % 65536
    print 256 + n * 7919 % 65536 > "expected"
  }
}' > speech

bpe train speech --vocab-size 70000 $(seq -f '--special=<|s_%g|>' 0 65535) -o merges
head -n 1 merges | grep -q " $((256 + 65536)) tokens"
bpe encode speech -m merges -o ids
cmp ids expected

# The time mustn't depend on what the tokens have in common, or on their order, or on whether the
# text only nearly has them. The arguments are how many tokens there are, and awk for token number
# `n`. Every other text is cut short by a byte, and so stays as bytes.
check() {
  awk -v count="$1" 'function token(n) { return '"$2"' }
  BEGIN {
    for (code = 32; code < 127; code++) ids[sprintf("%c", code)] = code
    for (dashes = "-"; length(dashes) < 500;) dashes = dashes dashes
    print "bpe vocabulary of " 256 + count " tokens" > "merges"
    for (n = 0; n < count; n++) print 256 + n " special \"" token(n) "\"" > "merges"
    for (made = 0; size < 4000000; made++) {
      n = made * 7919 % count
      text = token(n)
      if (made % 2) {
        text = substr(text, 1, length(text) - 1)
        for (at = 1; at <= length(text); at++) print ids[substr(text, at, 1)] > "expected"
      } else {
        print 256 + n > "expected"
      }

      printf "%s", text
      size += length(text)
    }
  }' > text

  bpe encode text -m merges -o ids
  cmp ids expected
}

check 300000 '"<|" n "|>"'
check 300000 '"<|" (count - n) "|>"'
check 200000 '"<|a long start that every token shares " n "|>"'
check 200000 '"<|" n " and a long end that every token shares|>"'
check 200000 '"<|" substr(dashes, 1, int(n / 2000)) n % 2000 "|>"'
