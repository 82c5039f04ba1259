#!/bin/sh
# Tests the output and exit codes of the built program, $PROGRAM. It runs in an empty folder.
set -eu

# Runs a command, saves what it prints in the files out and err, and checks its exit code.
expect_exit() {
  expected_code=$1
  shift
  code=0
  "$@" > out 2> err || code=$?
  if [ "$code" != "$expected_code" ]; then
    echo "$*: expected exit code $expected_code, but got $code: $(cat err)"
    exit 1
  fi
}

expect_text() {
  grep -qF -- "$2" "$1" || { echo "expected '$2' in $1, but got: $(cat "$1")"; exit 1; }
}

printf 'tension 4 4 1\nsteam 8 8 3\n' > duties
printf 'cycle 8\nframe 4\n0 tension 0 1\n0 steam 0 3\n1 tension 1 1\n' > table
expect_exit 0 "$PROGRAM" check duties table
expect_text out 'every deadline is met'

sed '$d' table > cut
expect_exit 1 "$PROGRAM" check duties cut
expect_text err 'job 1 of tension gets 0'

for one in - /dev/stdin /dev/fd/0; do
  for other in - /dev/stdin /dev/fd/0; do
    cat duties table | expect_exit 2 "$PROGRAM" check $one $other
    expect_text err 'mill: only one of the two files can be standard input'
    test ! -s out
  done

  cat duties | expect_exit 0 "$PROGRAM" check $one table
  cat table | expect_exit 0 "$PROGRAM" check duties $one
done

examples=$(dirname "$0")/../examples

# README.md begins with this example.
expect_exit 0 "$PROGRAM" plan "$examples/two-duties.txt"
mv out table
cmp - table <<END
cycle 8
frame 4
# frames duty job time
0 tension 0 1
0 steam 0 3
1 tension 1 1
1 steam 0 2
END
expect_exit 0 "$PROGRAM" check "$examples/two-duties.txt" table
expect_text out 'every deadline is met: 3 jobs in 2 frames of length 4'

expect_exit 0 "$PROGRAM" plan "$examples/mill.txt"
mv out table
expect_exit 0 "$PROGRAM" check "$examples/mill.txt" table
expect_text out 'every deadline is met: 32 jobs in 10 frames of length 2000'

expect_exit 0 "$PROGRAM" plan "$examples/control-loop.txt"
mv out table
expect_exit 0 "$PROGRAM" check "$examples/control-loop.txt" table
expect_text out 'every deadline is met: 4 jobs in 4 frames of length 2'

expect_exit 1 "$PROGRAM" plan "$examples/overloaded.txt"
expect_text err 'jobs that need 4250 can run only in frames 0-3999'
test ! -s out

expect_exit 2 "$PROGRAM" check duties missing
expect_text err 'no such file or folder'

expect_exit 0 "$PROGRAM" --help
expect_text out usage
