#!/bin/sh
# Watches the built program's system calls, to see that it asks only for a recording's length.
set -eu

if ! strace -o /dev/null true 2> /dev/null; then
  echo "strace can't run here" > "$SKIP_FILE"
  exit 0
fi

mkdir -p post/A/2027
for hour in 00 01 02 03 04; do truncate -s 1440512 "post/A/2027/20270101T${hour}0000.raw"; done
mkfifo post/A/2027/20270101T050000.raw
ln -s post link

check_calls() {
  grep '\.raw' calls > on_recordings
  test "$(grep -c 'T0[0-4]0000' on_recordings)" = 5
  if grep -Ev '^[0-9]+ +(statx|newfstatat|fstatat64)\(' on_recordings; then
    echo "those calls do more than look up a length"
    exit 1
  fi
}

strace -f -s 200 -e trace=%file -o calls "$PROGRAM" link > out
grep -qF 'A/*.raw' out
check_calls

strace -f -s 200 -e trace=%file -o calls "$PROGRAM" link --output saved
cmp out saved
check_calls
