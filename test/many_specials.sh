#!/bin/sh
# Runs the built program on a million special texts, with tens of thousands of special tokens.
set -eu

# Each run takes about a second, and would take minutes if it tried the tokens in turn.
bpe() { timeout 30 "$PROGRAM" "$@" || { echo "$1 failed or took too long" >&2; exit 1; }; }

# A speech model has a special token for each code.
awk 'BEGIN {
  for (n = 0; n < 1000000; n++) {
    printf "<|s_%d|>", n * 7919 % 65536
    print 256 + n * 7919 % 65536 > "expected"
  }
}' > speech

bpe train speech --vocab-size 70000 $(seq -f '--special=<|s_%g|>' 0 65535) -o merges
head -n 1 merges | grep -q " $((256 + 65536)) tokens"
bpe encode speech -m merges -o ids
cmp ids expected
