#!/bin/sh
# Gives each command its input in every way that a shell can, and checks that -o is refused just
# when it would replace that input. The simulated machine has no descriptors to try this with.
set -eu

printf 'low low lower\n' > text
"$PROGRAM" train text --vocab-size 259 -o merges 2> err
printf '257\n258\n' > original  # This is both a text and a file of ids.
ln -s in link

failures=0

# Runs a shell line, and checks its exit code and that the input is as it was.
check() {
  rm -f in hard_link
  cp original in
  ln in hard_link
  code=0
  sh -c "$2" > printed 2> err || code=$?
  if [ "$code" != "$1" ] || ! cmp -s in original; then
    echo "$2: expected exit code $1 and the same input, but got $code: $(head -n 1 err)"
    failures=$((failures + 1))
  fi
}

for command in 'train --vocab-size 259' 'encode -m merges' 'decode -m merges'; do
  for source in \
    '%s in' '%s link' '%s hard_link' '%s < in' '%s <> in' '{ read -r first; %s; } < in' \
    '%s /dev/stdin < in' '%s /dev/fd/3 3< in'
  do
    for out in in ./in link hard_link; do
      check 2 "$(printf "$source" "\"\$PROGRAM\" $command -o $out")"
    done

    for out in other /dev/null /dev/stdout; do
      check 0 "$(printf "$source" "\"\$PROGRAM\" $command -o $out")"
    done
  done

  # Standard input isn't an input when a file is named.
  check 0 "\"\$PROGRAM\" $command in -o other < other"
  check 0 "cat in | \"\$PROGRAM\" $command -o other"

  # A device, such as a terminal, can be both, since writing to it replaces nothing.
  check 0 "\"\$PROGRAM\" $command -o /dev/null < /dev/null"
  check 0 "\"\$PROGRAM\" $command -o /dev/null /dev/null"
done

test "$failures" = 0
