#!/bin/sh
# Tries the built program on the real disk. It runs in an empty folder.
set -eu
top=$(pwd -P)

# Runs the program, and compares its exit code with $1 and its output with standard input.
expect() {
  expected_code=$1
  shift
  code=0
  "$PROGRAM" "$@" < /dev/null > out || code=$?
  sed "s|$top||g" out > shown
  diff -u - shown
  [ "$code" = "$expected_code" ] || { echo "$*: exited with $code"; exit 1; }
}

# Each of these leaves a mark if it's run.
tool() {
  printf '#!%s/sh\ntouch "%s/was-run"\n' "$top" "$top" > "$1"
  chmod 755 "$1"
}

cp /bin/sh sh
mkdir broken plain pipe folder folder/cc real hard other
ln -s gone broken/cc
tool plain/cc
chmod 644 plain/cc
mkfifo -m 755 pipe/cc
tool real/cc
ln real/cc hard/cc
tool other/cc
tool "other/$(printf 'caf\351\nwins')"

echo "bench a '$top/broken:$top/plain:$top/pipe:$top/folder:$top/real:$top/hard:$top/other'" > lab
expect 0 which lab <<'END'
bench a
  $'caf\xe9\x0awins'
    wins     $'/other/caf\xe9\x0awins'
      via    /sh
  cc
    skipped  /broken/cc -> /broken/gone (broken link)
    skipped  /plain/cc (no execute permission)
    skipped  /pipe/cc (not a regular file)
    skipped  /folder/cc (not a regular file)
    wins     /real/cc
      via    /sh
    same     /hard/cc (the file at /real/cc)
    hidden   /other/cc
END

echo "want cc '$top/other/cc'" >> lab
expect 0 pin lab "$top/pins" <<'END'
folder /pins
  link cc -> /other/cc
bench a
  use PATH=/pins:/broken:/plain:/pipe:/folder:/real:/hard:/other
  wanted cc
    was      /real/cc
      via    /sh
    wins     /pins/cc -> /other/cc
      via    /sh
END

[ ! -e was-run ] || { echo "a program that was found has been run"; exit 1; }

# A report that couldn't be written isn't passed off as complete.
code=0
"$PROGRAM" which lab > /dev/full 2> errors || code=$?
[ "$code" = 3 ] || { echo "lost output: exited with $code"; exit 1; }
grep -q "the output is incomplete" errors
