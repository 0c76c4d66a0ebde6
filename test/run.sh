#!/bin/sh
# Runs each command of the built program, $PROGRAM, in an empty folder.
set -eu

# Runs the program, and checks its exit code and that it printed the text.
expect() {
  expected_code=$1
  expected_text=$2
  shift 2
  code=0
  "$PROGRAM" --room room "$@" > printed 2>&1 || code=$?
  if [ "$code" != "$expected_code" ] || ! grep -qF -- "$expected_text" printed; then
    echo "$*: expected $expected_code and '$expected_text', but got $code and: $(cat printed)"
    exit 1
  fi
}

mkdir room
echo 'From Acme Ltd' | expect 0 '#1 Parcel A has arrived' deliver sales A
grep -q '^>From Acme Ltd$' room/sales.mbox
echo 'Second call' | expect 0 '#2 Parcel A is still waiting' remind sales A
expect 0 '1 reminder' list sales
expect 0 '#3 Parcel A was collected' collect sales A
expect 3 "parcel A isn't waiting" collect sales A
expect 1 'no such file' collect typo A
test ! -e room/typo.mbox

# A reader whose output is lost stays where it was.
if "$PROGRAM" --room room read sales ann > /dev/full 2> /dev/null; then exit 1; fi
expect 0 '    From Acme Ltd' read sales ann

# The new files have the old one's mode.
chmod 640 room/sales.mbox
expect 0 'retired: 1 notice, 1 reminder, 1 mark' compact sales
test "$(stat -c %a room/sales.mbox room/.sales.last room/history/sales/* | uniq)" = 640

# An emptied mailbox isn't picked out as having mail, and isn't missing.
test -z "$(find room -maxdepth 1 -name '*.mbox' -size +0)"
printed=$("$PROGRAM" --room room list sales 2>&1)
test -z "$printed"

# flock(1) takes the same lock.
(
  flock 9
  echo late | expect 75 sales.mbox --wait 50ms deliver sales B
) 9>> room/sales.mbox

# README.md's way to edit a mailbox keeps a compaction out as well.
(
  flock 9
  expect 75 .sales.lock --wait 50ms compact sales
) 9< room/.sales.lock
