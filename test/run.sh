#!/bin/sh
# Runs the built program, $PROGRAM, on the example and on a file that it has to refuse.
set -eu
examples="$(dirname "$0")/../examples"

# Runs a command, saves what it prints in the files out and err, and checks its exit code.
expect_exit() {
  expected_code=$1
  shift
  code=0
  "$@" > out 2> err || code=$?
  if [ "$code" != "$expected_code" ]; then
    echo "$*: expected exit code $expected_code, but got $code: $(cat err)"
    exit 1
  fi
}

cp "$examples/conveyor.json" joints.json
expect_exit 1 "$PROGRAM" joints.json
diff "$examples/conveyor.txt" out

sed 's/force_n/force/' joints.json > misspelled.json
expect_exit 2 "$PROGRAM" misspelled.json
grep -qF 'joints[0].loads[0]' err
test ! -s out

# A report that couldn't be written mustn't look like a finished one.
if [ -w /dev/full ]; then
  expect_exit 3 sh -c '"$PROGRAM" joints.json > /dev/full'
fi

# Descriptor 4 is a pipe whose reader has gone.
mkfifo pipe
exec 3<> pipe 4> pipe 3<&-
expect_exit 3 sh -c '"$PROGRAM" joints.json >&4'
