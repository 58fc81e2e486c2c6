#!/bin/sh
# Gives each command its input and its output in every way that a shell can, and checks that a run
# is refused just when it would change that input. The simulated machine has no descriptors to try
# this with.
set -eu
. "$(dirname "$0")/helpers.sh"

printf 'low low lower\n' > text
"$PROGRAM" train text --vocab-size 259 -o merges 2> err
printf '257\n258\n' > ids  # This is a text too.
ln -s in link

# Runs a shell line with a copy of $original as `in`. Checks its exit code, that `in` is as it was,
# and that its messages have the third argument, if there is one.
check() {
  rm -f in hard_link
  cp "$original" in
  ln in hard_link
  echo old > other
  expect_exit "$1" "${3-}" sh -c "$2"
  cmp -s in "$original" || fail "$2: changed its input"
}

# Tries every output with a shell line that reads `in`, and has %s where the output goes.
check_outputs() {
  for out in in ./in link hard_link; do
    check 2 "$(printf "$1" "-o $out")" '--out is one of the inputs'
  done

  for out in '>> in' '1<> in' '>> link' '>> hard_link' '-o /dev/stdout >> in' '-o /dev/fd/1 1<> in'
  do
    check 2 "$(printf "$1" "$out")" 'standard output is one of the inputs'

    # Not even the refusal may be written there.
    check 2 "$(printf "$1" "$out 2>&1")"
  done

  for out in '-o other' '-o /dev/null' '-o /dev/stdout' '-o other >> in' '1<> other' '> /dev/null'
  do
    check 0 "$(printf "$1" "$out")"
  done

  # Any other file gets the bytes that -o saves, after its own.
  check 0 "$(printf "$1" '-o saved') && $(printf "$1" '>> other') &&
    { echo old; cat saved; } | cmp - other"
}

bpe='"$PROGRAM"'

original=ids
for command in 'train --vocab-size 259' 'encode -m merges' 'decode -m merges'; do
  run="$bpe $command"
  for line in \
    "$run %s in" "$run %s link" "$run %s hard_link" "$run %s < in" "$run %s <> in" \
    "{ read -r first; $run %s; } < in" "$run %s /dev/stdin < in" "$run %s /dev/fd/3 3< in"
  do
    check_outputs "$line"
  done

  # Standard input isn't an input when a file is named.
  check 0 "$run in -o other < other"
  check 0 "$run in >> other < other"
  check 0 "cat in | $run -o other"
  check 0 "$run in -o saved && cat in | $run | cmp - saved"

  # A device, such as a terminal, can be both, since writing to it replaces nothing.
  check 0 "$run -o /dev/null < /dev/null"
  check 0 "$run -o /dev/null /dev/null"
  check 0 "$run < /dev/null > /dev/null"

  # So can a file that's empty, if it's standard output.
  check 0 "$run other > other"
  check 0 "$run other -o /dev/stdout > other"
done

check_outputs "$bpe train --vocab-size 259 %s text in text"
check_outputs "$bpe encode -m merges %s text in text"

# The shell has emptied the last run's merges, so they can be among the inputs.
cp text corpus.txt
for turn in first second; do
  check 0 "$bpe train *.txt --vocab-size 259 > merges.txt && cmp merges.txt merges"
done

# The earlier files' ids aren't written to a later one, even by an -o that isn't saved whole.
yes low | head -c 1000000 > long
check 2 "$bpe encode -m merges long in -o /dev/fd/3 3>> in"
check 0 ": > other; $bpe encode -m merges long other -o /dev/fd/3 3>> other;
  test \$? = 2 && test ! -s other"

# An empty input that's printed to stays empty as an input, so a run never encodes its own ids.
check 0 "$bpe encode -m merges long in -o saved && $bpe encode -m merges long other in > other &&
  cmp saved other"

# --end-with still adds an end for it.
"$PROGRAM" train text --vocab-size 260 --special END -o with_end 2> err
printf '257\n258\n259\n259\n' > ended
check 0 "printf 'low low' > short && $bpe encode -m with_end short other --end-with END > other &&
  cmp ended other"

# Finds the name of the hidden file that a save to `new` writes, while one waits for its input.
mkfifo pipe
"$PROGRAM" encode pipe -m merges -o new 2> err &
hidden_file=$(exec 4> pipe; ls -d .new.*~)
wait $!

# An input that's missing at the start is named, and nothing is written, whatever may come to have
# its name or its descriptor during the run. A development build keeps descriptors 3 and 4 for
# itself, and so fails here. `stet test --thorough --scripts` makes a real one.
ln -s new dangling
closed='3<&- 4<&- 5<&- 6<&- 7<&- 8<&-'
for missing in none new dangling "$hidden_file" /proc/self/fd/4 $(seq -f /dev/fd/%g 3 8); do
  for line in \
    "train long $missing --vocab-size 259" "encode long $missing -m merges" \
    "decode $missing -m merges" "encode long -m $missing" "decode ids -m $missing"
  do
    for out in '' '-o new' '-o in' '-o /dev/fd/9'; do
      rm -f new
      check 1 "$bpe $line $out $closed 9> ninth; code=\$?;
        test ! -e new -a ! -s printed -a ! -s ninth || exit 9; exit \$code" \
        "\"$missing\": no such file or folder"
    done
  done
done

# Pipes and descriptors that were passed are there.
check 0 "$bpe encode in in in in -m merges -o saved && { cat in > pipe & } && cat in |
  $bpe encode pipe /dev/stdin /dev/fd/4 /dev/fd/5 -m /dev/fd/3 -o other 3< merges 4< in 5<< END &&
$(cat ids)
END
  cmp saved other"

# A pipe that's standard output would give the run its own output too, or never end.
for input in pipe /dev/stdout /dev/fd/3; do
  for line in "train long $input --vocab-size 259" "encode long $input -m merges" \
    "decode $input -m merges" "decode ids -m $input"
  do
    check 2 "cat pipe > /dev/null & timeout 5 $bpe $line > pipe 3< pipe" \
      'standard output is one of the inputs'
  done
done

original=merges
for command in encode decode; do
  check_outputs "$bpe $command ids %s -m in"
  check_outputs "$bpe $command %s -m link < ids"
  check_outputs "$bpe $command ids %s -m /dev/stdin < in"
done
