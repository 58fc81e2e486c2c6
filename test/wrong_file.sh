#!/bin/sh
# Gives each kind of wrong file in place of the merges or the ids. It may be larger than memory, so
# it has to be refused after no more than a few blocks have been read.
set -eu
. "$(dirname "$0")/helpers.sh"

"$PROGRAM" train --vocab-size 256 -o merges < /dev/null 2> err
echo 97 > ids

size=4000000
yes 'Some prose.' | head -c $size > prose
yes | tr -d '\n' | head -c $size > one_word
yes 12345 | head -c $size > text_ids
yes 12345 | tr '\n' , | head -c $size > ids_with_commas
yes | tr 'y\n' '\377\376' | head -c $size > binary

# check_refused MAX_BYTES START WRONG MESSAGE ARGUMENTS...
# Gives a command the file START and then the file WRONG. It has to exit with 1 and the message,
# and may read only MAX_BYTES of what's wrong.
check_refused() {
  max_bytes=$1 start=$2 wrong=$3 message=$4
  shift 4
  cat "$start" "$wrong" | {
    expect_exit 1 "$message" "$PROGRAM" "$@"

    # What the program doesn't read is left in the pipe.
    taken=$((size - $(wc -c)))
    [ "$taken" -le "$max_bytes" ] || fail "$*: read $taken bytes of what's wrong"
  } || fail "That was given $wrong, after: $(tail -c 30 "$start")"
}

check_at_once() { check_refused 300000 /dev/null "$@"; }
check_after() { check_refused 3000000 "$@"; }

for file in prose one_word text_ids ids_with_commas binary; do
  for command in encode decode; do
    check_at_once "$file" 'line 1 of the merges' "$command" ids -m /dev/stdin
  done

  for format in text u16 u32; do check_at_once "$file" '' decode -m merges -f "$format"; done
done

# A file may start well, and then go wrong.
yes 1 | tr -d '\n' | head -c $size > digits
printf 'low low lower' | "$PROGRAM" train --vocab-size 259 -o low 2> err
head -n 1 low > heading
printf 'bpe vocabulary of ' > opening

check_after ids digits 'decimal numbers' decode -m merges
check_after low prose 'line 5 of' encode ids -m /dev/stdin
check_after heading prose 'line 2 of' encode ids -m /dev/stdin
check_after opening digits 'line 1 of' encode ids -m /dev/stdin

# A file may go wrong at any byte, and in any way. Only a special token's text can be of any length.
head -c $size /dev/zero | tr '\0' 0 > zeros
head -c $size /dev/zero | tr '\0' ' ' > spaces
head -c $size /dev/zero | tr '\0' '\r' > returns
printf 'é é' | "$PROGRAM" train --vocab-size 259 --special '<s>' -o good 2> err
special_text=$(($(wc -c < good) - 5))

for cut in $(seq 0 "$(wc -c < good)"); do
  head -c "$cut" good > start
  kinds='prose one_word zeros spaces returns binary'
  if [ "$cut" -ge "$special_text" ] && ! cmp -s start good; then kinds=prose; fi
  for kind in $kinds; do
    check_after start "$kind" "line $((1 + $(wc -l < start))) of" decode ids -m /dev/stdin
  done
done

# A line isn't a special token's if it has another id, or the heading has no room for it.
{ cat heading; printf '257 special "'; } > start
check_after start one_word 'line 2 of' decode ids -m /dev/stdin
{ cat low; printf '259 special "'; } > start
check_after start one_word 'line 5 of' decode ids -m /dev/stdin

# Tokens of megabytes don't let a wrong line go on for as long, even partway through one of theirs.
awk 'BEGIN {
  print "bpe vocabulary of 280 tokens"
  text = "a"
  for (id = 256; id < 280; id++) {
    text = text text
    half = id == 256 ? 97 : id - 1
    print id, half, half, "\"" text "\""
  }
}' > doubling

echo 279 | "$PROGRAM" decode -m doubling | wc -c | grep -qx ' *16777216'
last_line=$(head -n 24 doubling | wc -c)
for more in 0 13 100 1500000 9000000 16777229 16777230; do
  head -c $((last_line + more)) doubling > start
  check_after start one_word 'line 25 of' decode ids -m /dev/stdin
done

for count in 0 1 100000; do
  yes 97 | head -n $count > start
  for kind in prose one_word digits zeros ids_with_commas binary; do
    check_after start "$kind" 'decimal numbers' decode -m merges
  done
done
