#!/bin/sh
# Checks the built program's exit code and message for some failures of each kind, above all those
# that need real files and pipes. src/tests/mistakes.tests has other mistakes in a file.
set -eu

# Takes where to send the output, the exit code, the message, and then the program's arguments.
expect_failure() {
  output=$1
  expected="$2 settle: $3"
  shift 3
  code=0
  "$PROGRAM" "$@" > "$output" 2> err || code=$?
  if [ "$code $(cat err)" != "$expected" ] || [ -s "$output" ]; then
    echo "$*: expected '$expected' and no output, but got '$code $(cat err)'"
    exit 1
  fi
}

# Exit code 1 is for a mistake in the file.
expect_mistake() { printf "Ann has 5\n$1\n" | expect_failure out 1 "line 2: $2" -; }

expect_mistake 'Caf\351 has 1' "this isn't UTF-8 text"
expect_mistake 'Bo\033 has 1' 'this has a control character in it'
expect_mistake '# Agreed\342\200\250Ann owes Bo 1' \
  'this has an unusual line break in it. Replace it with an ordinary one'
expect_mistake 'Ann pays Bo 1' 'expected "NAME has AMOUNT" or "NAME owes NAME AMOUNT"'
expect_mistake 'Bo has 12,50' 'expected an amount such as 1250 or 1,250.50, but found "12,50"'
expect_mistake 'Bo has 92233720368547758' 'the amounts add up to more than 92,233,720,368,547,758.07'
expect_mistake 'ann has 1' 'an earlier line already says what ann has'
expect_mistake 'Ann owes Ann 1' "Ann can't owe itself"

# 2 is for a wrong command line, a file that can't be read, or a --for that names no party.
echo 'Ann has 5' > book
expect_failure out 2 "--exact can't be used with --for (see --help)" --exact --for Ann book
expect_failure out 2 '"missing.txt": no such file or folder' missing.txt
expect_failure out 2 'the file has no party called "Zelda"' --for Zelda book

# 3 is for output that couldn't be written.
lost='the output is incomplete: "standard output"'
expect_failure /dev/full 3 "$lost: the disk is full" - < book
expect_failure /dev/full 3 "$lost: the disk is full" --help

# The report is far more than a pipe holds, so its reader has gone before it's all written.
seq -f 'Party %g has 1' 100000 > many
mkfifo pipe
true < pipe &
expect_failure pipe 3 "$lost: it's closed" many
