#!/bin/sh
# Tests the output and exit codes of the built program, $PROGRAM. It runs in an empty folder.
set -eu

# Runs a command, saves what it prints in the files out and err, and checks its exit code.
expect_exit() {
  expected_code=$1
  shift
  code=0
  "$@" > out 2> err || code=$?
  if [ "$code" != "$expected_code" ]; then
    echo "$*: expected exit code $expected_code, but got $code: $(cat err)"
    exit 1
  fi
}

expect_text() {
  grep -qF -- "$2" "$1" || { echo "expected '$2' in $1, but got: $(cat "$1")"; exit 1; }
}

# One part in 10^30 of the PET leaves on each pass, and in the end all of it does.
cat > slow <<'END'
feed infeed -> drum: PET 3, glass 1
machine drum
  out   -> bales: PET 0.000000000000000000000000000001, glass 1
  again -> drum: rest
bin bales wants PET
END
expect_exit 0 "$PROGRAM" slow
expect_text out 'bales  PET       4.000  75.000%  100.000%'

sed 's/PET 0.0*1/PET 0/' slow > trap
expect_exit 1 "$PROGRAM" trap
expect_text err 'PET can never leave the loop of drum'

{ cat slow; echo 'limit bales: purity at least 76%'; } > missed
expect_exit 4 "$PROGRAM" missed
expect_text out 'MISSED   bales  purity   at least  76.000%  75.000%'

if [ -w /dev/full ]; then
  expect_exit 3 sh -c '"$PROGRAM" missed > /dev/full'
  expect_exit 3 sh -c '"$PROGRAM" slow > /dev/full'
  expect_text err 'the report is incomplete'
fi

expect_exit 2 "$PROGRAM" missing
expect_text err 'no such file or folder'

expect_exit 0 "$PROGRAM" --help
expect_text out usage
