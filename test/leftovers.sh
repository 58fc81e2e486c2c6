#!/bin/sh
# Kills real saves, and gives what they leave to each command in every way that a shell can. A run
# that saves to the same place has to be refused and change nothing. Any other has to read it.
set -eu
. "$(dirname "$0")/helpers.sh"
export LC_ALL=C

printf 'low low lower' | "$PROGRAM" train --vocab-size 259 -o merges 2> err
printf '257\n258\n' > ids  # This is a text too.
ln -s /dev/stdout to_stdout
mkfifo pipe4 pipe5 pipe6

# Lists every name in work/, with its identity and its size.
names() { ls -AliR work | grep -v '^total\|^d'; }

hidden() { ls -d work/.*~ work/folder/.*~ 2> err || true; }

# Kills up to three saves at once to a path in work/. What the last one leaves is $leftover, and
# `leftover` is a link to it.
interrupt() {
  rm -rf work
  mkdir -p work/folder work/other
  ln -s folder work/linked_folder
  ln -s ../folder/out work/other/link
  pids=
  for descriptor in $(seq 4 $((3 + $2))); do
    hidden > known
    "$PROGRAM" encode "pipe$descriptor" -m merges -o "work/$1" &
    pids="$pids $!"

    # This waits for the run to open its input, which it does once the save has begun.
    eval "exec $descriptor> pipe$descriptor"
  done

  kill -9 $pids
  wait
  exec 4>&- 5>&- 6>&-
  leftover=$(hidden | grep -vxFf known)
  ln -sf "$leftover" leftover
}

# Runs a shell line that reads $leftover, which starts as a copy of the first argument, and saves
# to $out.
check_line() {
  for out in "$same" ./"$same" "$PWD/$same"; do
    cp "$1" "$leftover"
    names > before
    expect_exit 2 'unfinished save' env out="$out" sh -c "$2"
    names | cmp -s - before && cmp -s "$1" "$leftover" || fail "$2, to $out: changed a file"
  done

  # It gives the same as a copy of it does.
  cp "$1" "$leftover"
  leftover=$1 out=expected sh -c "$2" 2> err
  for out in work/other/out work/ou work/out2 work/out.txt work/folder/ou /dev/stdout to_stdout; do
    expect_exit 0 '' env out="$out" sh -c "$2"
    case $out in *stdout) out=printed; esac
    ! grep -q denied err || fail "$2, to $out: $(cat err)"
    cmp -s "$out" expected && cmp -s "$1" "$leftover" || fail "$2, to $out: didn't read it"
  done
}

# Tries every command, with -o as a path that leads to the interrupted save's.
check() {
  same=work/$1
  bpe='"$PROGRAM"'
  for command in 'train --vocab-size 259' 'encode -m merges' 'decode -m merges'; do
    run="$bpe $command -o \"\$out\""
    for line in \
      "$run \"\$leftover\"" "$run leftover" "$run < \"\$leftover\"" "$run <> leftover" \
      "$run /dev/stdin < leftover" "$run /dev/fd/3 3< leftover" \
      "{ read -r first; $run; } < leftover"
    do
      check_line ids "$line"
    done
  done

  check_line ids "$bpe train --vocab-size 259 -o \"\$out\" ids \"\$leftover\" ids"
  check_line ids "$bpe encode -m merges -o \"\$out\" ids \"\$leftover\" ids"
  for command in encode decode; do
    for merges in '"$leftover"' leftover '/dev/stdin < leftover'; do
      check_line merges "$bpe $command ids -o \"\$out\" -m $merges"
    done
  done
}

# A save removes a leftover that isn't an input.
check_removed() {
  "$PROGRAM" decode ids -m merges -o "work/$1"
  [ ! -e "$leftover" ] || fail "$1: the leftover is still there"
}

export leftover

# The output may be new or not, and may be reached by a link, even one that leads to nothing yet.
interrupt out 1
check out
echo old > work/out
check out
check_removed out

interrupt folder/out 1
for path in folder/out linked_folder/out other/link; do check $path; done
check_removed other/link

# A save that began during another has a number in its name.
interrupt out 3
check out

# Only the start of a long name is kept.
for name in "$(printf 'Long.%.0s' $(seq 51))" "$(printf '\377😀%.0s' $(seq 51))"; do
  interrupt "$name" 1
  check "$name"
  check_removed "$name"
done
