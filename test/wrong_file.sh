#!/bin/sh
# Gives each kind of wrong file in place of the merges or the ids. It may be larger than memory, so
# it has to be refused after no more than a few blocks have been read.
set -eu

"$PROGRAM" train --vocab-size 256 -o merges < /dev/null 2> err
echo 97 > ids

size=4000000
yes 'Some prose.' | head -c $size > prose
yes | tr -d '\n' | head -c $size > one_word
yes 12345 | head -c $size > text_ids
yes 12345 | tr '\n' , | head -c $size > ids_with_commas
yes | tr 'y\n' '\377\376' | head -c $size > binary

failures=0

for file in prose one_word text_ids ids_with_commas binary; do
  for arguments in \
    'encode ids -m /dev/stdin' 'decode ids -m /dev/stdin' \
    'decode -m merges -f text' 'decode -m merges -f u16' 'decode -m merges -f u32'
  do
    # What the program doesn't read is left in the pipe.
    cat "$file" | {
      code=0
      "$PROGRAM" $arguments > out 2> err || code=$?
      echo "$code $((size - $(wc -c)))" > outcome
    }

    read -r code taken < outcome
    if [ "$code" != 1 ] || [ "$taken" -gt 300000 ]; then
      echo "$arguments < $file: exited with $code after reading $taken bytes"
      failures=$((failures + 1))
    fi
  done
done

# Gives a command a good start and then a wrong file. It has to print the message, and may read only
# 3 MB of what's wrong.
check_after() {
  start=$1 wrong=$2 message=$3
  shift 3
  cat "$start" "$wrong" | {
    code=0
    "$PROGRAM" "$@" > out 2> err || code=$?
    echo "$code $((size - $(wc -c)))" > outcome
  }

  read -r code taken < outcome
  if [ "$code" != 1 ] || [ "$taken" -gt 3000000 ] || ! grep -q "$message" err; then
    echo "$* < $(tail -c 30 "$start"), $wrong: exited with $code after $taken bytes: $(cat err)"
    failures=$((failures + 1))
  fi
}

yes 1 | tr -d '\n' | head -c $size > digits
printf 'low low lower' | "$PROGRAM" train --vocab-size 259 -o low 2> err
head -n 1 low > heading
printf 'bpe vocabulary of ' > opening

check_after ids digits 'decimal numbers' decode -m merges
check_after low prose 'line 5 of' encode ids -m /dev/stdin
check_after heading prose 'line 2 of' encode ids -m /dev/stdin
check_after opening digits 'line 1 of' encode ids -m /dev/stdin

test "$failures" = 0
