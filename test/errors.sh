#!/bin/sh
# Checks the exit code and the message of the built program for each way that a run can fail.
set -eu

# Takes a file's contents, where to send the output, the exit code and the message.
expect_failure() {
  code=0
  printf "$1" | "$PROGRAM" - > "$2" 2> err || code=$?
  if [ "$code" != "$3" ] || [ "$(cat err)" != "settle: $4" ] || [ -s "$2" ]; then
    echo "$1: expected exit code $3 and '$4', but got $code and '$(cat err)'"
    exit 1
  fi
}

expect_mistake() { expect_failure "Ann has 5\n$1\n" out 1 "line 2: $2"; }

expect_mistake 'Caf\351 has 1' "this isn't UTF-8 text"
expect_mistake 'Bo\033 has 1' 'this has a control character in it'
expect_mistake '# Agreed\342\200\250Ann owes Bo 1' \
  'this has an unusual line break in it. Replace it with an ordinary one'
expect_mistake 'Ann pays Bo 1' 'expected "NAME has AMOUNT" or "NAME owes NAME AMOUNT"'
expect_mistake 'Bo has 12,50' 'expected an amount such as 1250 or 1,250.50, but found "12,50"'
expect_mistake 'Bo has 92233720368547758' 'the amounts add up to more than 92,233,720,368,547,758.07'
expect_mistake 'ann has 1' 'an earlier line already says what ann has'
expect_mistake 'Ann owes Ann 1' "Ann can't owe itself"

expect_failure 'Ann has 5\n' /dev/full 3 \
  'the output is incomplete: "standard output": the disk is full'

code=0
"$PROGRAM" --help > /dev/full 2> err || code=$?
expected='3 settle: the output is incomplete: "standard output": the disk is full'
if [ "$code $(cat err)" != "$expected" ]; then
  echo "--help to a full disk: expected '$expected', but got '$code $(cat err)'"
  exit 1
fi

# The report is far more than a pipe holds, so its reader has gone before it's all written.
seq -f 'Party %g has 1' 100000 > many
{ code=0; "$PROGRAM" many 2> err || code=$?; echo "$code" > code; } | true
expected="3 settle: the output is incomplete: \"standard output\": it's closed"
if [ "$(cat code) $(cat err)" != "$expected" ]; then
  echo "a closed pipe: expected '$expected', but got '$(cat code) $(cat err)'"
  exit 1
fi
