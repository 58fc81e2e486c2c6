#!/bin/sh
# Tests the output and exit codes of the built program, $PROGRAM. It runs in an empty folder.
set -eu
. "$(dirname "$0")/helpers.sh"

expect_text() {
  grep -qF -- "$2" "$1" || { echo "expected '$2' in $1, but got: $(cat "$1")"; exit 1; }
}

printf 'low low lower' > corpus
expect_exit 0 '' "$PROGRAM" train corpus --vocab-size 259 -o merges
expect_text merges '258 32 257 " low"'

printf 'low low low lower' > text
expect_exit 0 '' "$PROGRAM" encode text -m merges -o ids
expect_text err 'cache hit rate: 25.0% (1 of 4 words)'
expect_exit 0 '' "$PROGRAM" decode ids -m merges
cmp printed text

expect_exit 1 '' "$PROGRAM" encode missing -m merges
expect_text err 'no such file or folder'

# A descriptor that wasn't passed is missing too, although the run will open one with its number.
expect_exit 1 '' "$PROGRAM" encode text /dev/fd/4 -m merges -o new_ids 3<&- 4<&-
expect_text err /dev/fd/4
test ! -e new_ids

cp merges saved
expect_exit 1 '' "$PROGRAM" train /dev/fd/5 --vocab-size 259 -o saved 3<&- 4<&- 5<&-
cmp saved merges

# An input is never overwritten, whether it's named by a link or redirected.
ln -s corpus link
expect_exit 2 '' "$PROGRAM" train link --vocab-size 259 -o corpus
expect_exit 2 '' "$PROGRAM" train --vocab-size 259 -o corpus < link
expect_text corpus 'low low lower'

# Nor is it when a script has already read its first line.
printf 'title\nlow low lower' > titled
{ read -r title; expect_exit 2 '' "$PROGRAM" train --vocab-size 259 -o titled; } < titled
expect_text titled 'low low lower'

# Nor is the result appended to an input, or written over it, through standard output.
for redirection in '>>' '1<>'; do
  expect_exit 2 '' sh -c "\"\$PROGRAM\" encode text -m merges $redirection text"
  expect_text err 'standard output is one of the inputs'
  printf 'low low low lower' | cmp - text
done

# The shell has emptied the last run's merges, so they can be among the inputs.
cp text corpus.txt
for run in first second; do
  "$PROGRAM" train *.txt --vocab-size 259 > merges.txt 2> err
  cmp merges.txt merges
done

expect_exit 0 '' "$PROGRAM" --help
expect_text printed usage
