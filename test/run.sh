#!/bin/sh
# Tests the output and exit codes of the built program, $PROGRAM. It runs in an empty folder.
set -e
set -u

# Runs a command, saves what it prints in the files out and err, and checks its exit code.
expect_exit() {
  expected_code=$1
  shift
  code=0
  "$@" > out 2> err || code=$?
  if [ "$code" != "$expected_code" ]; then
    echo "$*: expected exit code $expected_code, but got $code: $(cat err)"
    exit 1
  fi
}

expect_text() {
  grep -qF -- "$2" "$1" || { echo "expected '$2' in $1, but got: $(cat "$1")"; exit 1; }
}

expect_exit 2 "$PROGRAM" missing
expect_text err 'no such file or folder'

expect_exit 0 "$PROGRAM" --help
expect_text out usage

examples=$(dirname "$0")/../examples
expect_exit 1 "$PROGRAM" "$examples/two-fuse-saloon.plan"
expect_text out 'SHORT: battery to ground'
expect_text out 'OVERLOADED: green wire from A4 to dash'
expect_text out 'It gets 5.4 V of 12 V, by a back path through lamp left-stop and lamp right-tail.'
expect_text out 'UNPROTECTED: red wire from side-switch to tails'
expect_text out 'Found 12 faults in 55 tested combinations.'

# A fault's switch positions reproduce it.
expect_exit 1 "$PROGRAM" "$examples/two-fuse-saloon.plan" --only 'ignition=on fan=auto'
expect_text out 'SHORT: battery to ground'

# With every wire marked as the factory's, only the unprotected ones drop out of the report.
sed '/^wire /s/$/ factory/' "$examples/two-fuse-saloon.plan" > marked.plan
expect_exit 1 "$PROGRAM" marked.plan
expect_text out 'OVERLOADED: green wire from A4 to dash'
expect_text out 'Found 6 faults in 55 tested combinations.'
expect_text out 'Faults left out for factory wires: 6.'

expect_exit 0 "$PROGRAM" - < "$examples/fog-lamp.plan"
expect_text out 'Wires protected on every tested path: 3 of 3.'

expect_exit 0 "$PROGRAM" "$examples/fan-relay.plan"
expect_exit 0 "$PROGRAM" "$examples/fan-relay.plan" --only 'ignition=on thermostat=hot then thermostat=hot'
expect_text out 'Nothing is on.'

# A report that can't be written isn't taken for a pass.
if [ -w /dev/full ]; then
  expect_exit 3 sh -c '"$0" "$1" > /dev/full' "$PROGRAM" "$examples/fog-lamp.plan"
fi
