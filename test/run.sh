#!/bin/sh
# Tests the output and exit codes of the built program, $PROGRAM. It runs in an empty folder.
set -eu

# Runs a command, saves what it prints in the files out and err, and checks its exit code.
expect_exit() {
  expected_code=$1
  shift
  code=0
  "$@" > out 2> err || code=$?
  if [ "$code" != "$expected_code" ]; then
    echo "$*: expected exit code $expected_code, but got $code: $(cat err)"
    exit 1
  fi
}

expect_text() {
  grep -qF -- "$2" "$1" || { echo "expected '$2' in $1, but got: $(cat "$1")"; exit 1; }
}

printf 'kind,name,amount\ncolor,Navy,100\nsize,S,1\nsize,M,1\nsize,L,1\n' > order.csv
expect_exit 0 "$PROGRAM" --allowance 10 order.csv
expect_text out 'Navy   37  37  37    111'

expect_exit 1 "$PROGRAM" < /dev/null
expect_text err 'kind,name,amount'

expect_exit 2 "$PROGRAM" missing
expect_text err 'no such file or folder'

# Python can't start if the program is copied without its folder, or renamed.
name=$(basename "$PROGRAM")
cp "$PROGRAM" .
expect_exit 2 "./$name" order.csv
expect_text err "$name.foreign"
expect_text err 'is missing'

cp -RP "$PROGRAM.foreign" .
expect_exit 0 "./$name" order.csv
mv "$name" renamed
expect_exit 2 ./renamed order.csv
expect_text err 'renamed.foreign'
expect_text err 'is missing'

expect_exit 0 "$PROGRAM" --help
expect_text out usage
