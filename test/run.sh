#!/bin/sh
# Runs each command of the built program, $PROGRAM, once. Every script starts in an empty folder.
set -eu
. "$(dirname "$0")/helpers.sh"

printf 'low low lower' > corpus
expect_exit 0 '' "$PROGRAM" train corpus --vocab-size 259 -o merges
grep -qF '258 32 257 " low"' merges

printf 'low low low lower' > text
expect_exit 0 'cache hit rate: 25.0% (1 of 4 words)' "$PROGRAM" encode text -m merges -o ids
expect_exit 0 '' "$PROGRAM" decode ids -m merges
cmp printed text

expect_exit 0 '' "$PROGRAM" --help
grep -q usage printed
