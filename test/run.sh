#!/bin/sh
# Tests the output and exit codes of the built program, $PROGRAM. It runs in an empty folder.
set -eu

# Runs a command, saves what it prints in the files out and err, and checks its exit code.
expect_exit() {
  expected_code=$1
  shift
  code=0
  "$@" > out 2> err || code=$?
  if [ "$code" != "$expected_code" ]; then
    echo "$*: expected exit code $expected_code, but got $code: $(cat err)"
    exit 1
  fi
}

expect_text() {
  grep -qF -- "$2" "$1" || { echo "expected '$2' in $1, but got: $(cat "$1")"; exit 1; }
}

printf 'time,caller,callee\n23:52,Ann,Bob\n' > night.csv
expect_exit 0 "$PROGRAM" night.csv
expect_text out 'Ann to Bob at 11:52 p.m.'

# The log is safe from --out, whether it's named through a link or redirected.
cp night.csv original.csv
ln -s night.csv link.csv
expect_exit 2 "$PROGRAM" night.csv -o link.csv
expect_exit 2 "$PROGRAM" - -o night.csv < night.csv
expect_text err 'would overwrite the log'
expect_exit 2 "$PROGRAM" --print log -o night.csv < night.csv
expect_text err 'would overwrite the log'
cmp night.csv original.csv

# An export is safe even from an invented log, which can still go to a new file or a stream.
printf 'time,direction,number,seconds\n' > ann.csv
ln -s ann.csv phone.csv
expect_exit 2 "$PROGRAM" --print log -o phone.csv
expect_text err 'would overwrite the export'
expect_text ann.csv direction
expect_exit 0 "$PROGRAM" --print log -o invented.csv
expect_exit 0 "$PROGRAM" --print log -o /dev/stdout
cmp out invented.csv
"$PROGRAM" --print log -o /dev/stdout | cmp - invented.csv

expect_exit 0 "$PROGRAM" - -o packet.svg < night.csv
expect_text packet.svg 'Ann to Bob at 11:52 p.m.'

# Any other file is kept, by whatever name, and nothing is left beside it.
mkdir notes
echo 'Buy milk' > notes/list
ln -s notes/list soft
ln notes/list hard
for name in notes/list soft hard; do
  expect_exit 2 "$PROGRAM" -o "$name"
  expect_text err "would overwrite a file that isn't a packet or advice"
  echo 'Buy milk' | cmp - "$name"
done
[ "$(ls -A notes)" = list ]

# A stream is added to, even when it leads to such a file.
for name in /dev/stdout /dev/fd/1 /proc/self/fd/1 /dev/stderr /dev/fd/2 /proc/self/fd/2; do
  cp notes/list added
  "$PROGRAM" --print log -o "$name" >> added 2>&1
  cat notes/list invented.csv | cmp - added
done
expect_exit 0 "$PROGRAM" -o /dev/null

# A place that can't be written is the output's fault, whether the log is read or invented.
ln -s loop loop
expect_exit 3 "$PROGRAM" -o loop
expect_exit 3 "$PROGRAM" night.csv -o loop

# A pipe is one file too, and isn't waited for twice. Two pipes are two files.
mkfifo pipe
timeout 20 sh -c 'cat ann.csv > pipe' &
expect_exit 2 timeout 20 "$PROGRAM" --phone Ann=pipe --phone Bob=./pipe
expect_text err 'Ann and Bob have the same file'
wait
cat ann.csv | expect_exit 2 "$PROGRAM" --phone Ann=/dev/stdin --phone Bob=/dev/stdin
expect_text err 'Ann and Bob have the same file'
timeout 20 sh -c 'cat ann.csv > pipe' &
cat ann.csv | expect_exit 0 timeout 20 "$PROGRAM" --phone Ann=pipe --phone Bob=/dev/stdin
wait

expect_exit 2 "$PROGRAM" missing
expect_text err 'no such file or folder'

expect_exit 0 "$PROGRAM" --help
expect_text out usage
