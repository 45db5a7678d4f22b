#!/bin/sh
# Tests the output and exit codes of the built program, $PROGRAM. It runs in an empty folder.
set -eu

# Runs a command, saves what it prints in the files out and err, and checks its exit code.
expect_exit() {
  expected_code=$1
  shift
  code=0
  "$@" > out 2> err || code=$?
  if [ "$code" != "$expected_code" ]; then
    echo "$*: expected exit code $expected_code, but got $code: $(cat err)"
    exit 1
  fi
}

expect_text() {
  grep -qF -- "$2" "$1" || { echo "expected '$2' in $1, but got: $(cat "$1")"; exit 1; }
}

# A recording with no tracks, before and after.
printf 'REEL\0\0\0\1data\0\0\0\0\0\0\0\0indx\0\0\0\0\0\0\0\1\0' > upload
cp upload in
printf 'REEL\0\0\0\1indx\0\0\0\0\0\0\0\1\0data\0\0\0\0\0\0\0\0' > expected
expect_exit 0 "$PROGRAM" in -
cmp expected out
expect_exit 0 "$PROGRAM" in in
cmp expected in

echo 'not a recording' > text
expect_exit 1 "$PROGRAM" text new
expect_text err "isn't a REEL recording"

expect_exit 2 "$PROGRAM" missing new
expect_text err 'no such file or folder'

# The index may be at the end, so the input has to be a file.
mkfifo pipe
expect_exit 2 "$PROGRAM" pipe new
expect_text err "it's a pipe"
expect_exit 2 "$PROGRAM" . new
expect_text err "it's a folder"

# The failures left no output, and no temporary file.
[ "$(LC_ALL=C ls -Am)" = 'err, expected, in, out, pipe, text, upload' ]

# Printing into the input would damage it, however the stream and the file are named.
ln in hard
ln -s in soft
for stream in '- 1' '/dev/stdout 1' '/dev/fd/1 1' '/dev/fd/3 3'; do
  for redirect in '>>' '<>'; do
    for name in in hard soft; do
      expect_exit 2 sh -c "\"\$PROGRAM\" $name $stream$redirect in"
      cmp expected in
      expect_exit 2 sh -c "\"\$PROGRAM\" --to 1 $name $stream$redirect in"
      expect_text err "an excerpt can't replace its input"
      cmp expected in
    done
  done
done

for name in in hard soft "$PWD/in"; do
  expect_exit 2 "$PROGRAM" --to 1 in "$name"
  expect_text err "an excerpt can't replace its input"
  cmp expected in
done

# A run in place leaves a file alone while it's open for writing, even one that isn't valid yet.
for contents in text upload; do
  cat "$contents" > in
  for name in in hard soft "$PWD/in"; do
    expect_exit 2 "$PROGRAM" in "$name"
    expect_text err 'another program has it open for writing'
    cmp "$contents" "$name"
  done 3>> in
done

# It goes ahead if the file is only being read, or if a refusal would be printed into it.
for redirect in '3<' '2>>'; do
  cat upload > in
  expect_exit 0 sh -c "\"\$PROGRAM\" in in $redirect in"
  cmp expected in
done

# The report is left out if it would end up in the recording, but a failure's message isn't.
"$PROGRAM" upload - > both 2>&1
cmp expected both
"$PROGRAM" upload - 2>&1 | cmp expected -
expect_exit 1 sh -c '"$PROGRAM" text - 2>&1'
expect_text out "isn't a REEL recording"

expect_exit 0 "$PROGRAM" --help
expect_text out usage
