#!/bin/sh
# Checks that all that $PROGRAM makes in a shared room can be used by the room's whole group.
set -eu

# This has to differ from the group that our files would get anyway.
if [ "$(id -u)" = 0 ]; then
  group=$(($(id -g) + 1))
elif ! group=$(id -G | tr ' ' '\n' | grep -m 1 -vx "$(id -g)"); then
  echo "this user has only one group" > "$SKIP_FILE"
  exit 0
fi

# Uses every command that makes or replaces a file.
work_in() {
  for command in "deliver sales A" "read sales ann" "collect sales A" "compact sales"; do
    "$PROGRAM" --room "$1" $command < /dev/null > /dev/null
  done
}

# Compares the mode, the group and the name of all that `find` lists with standard input.
expect_found() {
  find "$@" -printf '%m %G %P\n' | LC_ALL=C sort -k 3 > found
  diff - found
}

check_setgid_room() {
  umask "$1"
  room=room$1 file="$2 $group" folder="$3 $group"
  mkdir "$room"
  chgrp "$group" "$room"
  chmod g+s "$room"

  work_in "$room"
  work_in "$room"
  expect_found "$room" -mindepth 1 <<END
$file .sales.last
$folder .sales.lock
$folder history
$folder history/sales
$file history/sales/000001-through-2.mbox
$file history/sales/000002-through-4.mbox
$folder readers
$folder readers/sales
$folder readers/sales/ann
$file readers/sales/ann/place
$file sales.mbox
END
}

check_setgid_room 002 664 2775
check_setgid_room 007 660 2770

# With no setgid room and a strict umask, the group and the mode can only come from the old files.
mkdir plain
"$PROGRAM" --room plain deliver sales B < /dev/null > /dev/null
"$PROGRAM" --room plain read sales ann > /dev/null
chgrp "$group" plain/sales.mbox plain/readers/sales/ann/place
umask 077
work_in plain
expect_found plain -type f <<END
660 $group history/sales/000001-through-3.mbox
660 $group readers/sales/ann/place
660 $group sales.mbox
END

# So can those of an emptied mailbox and its saved record.
"$PROGRAM" --room plain collect sales B > /dev/null
"$PROGRAM" --room plain compact sales > /dev/null
test ! -s plain/sales.mbox
expect_found plain -maxdepth 1 -type f <<END
660 $group .sales.last
660 $group sales.mbox
END

# strace gives the refusal that Linux gives to an owner who isn't in the mailbox's group.
strace -o /dev/null true 2> /dev/null || exit 0
"$PROGRAM" --room plain deliver sales C < /dev/null > /dev/null
"$PROGRAM" --room plain collect sales C > /dev/null
list_files() { find plain -type f -printf '%m %G %i %s %P\n' | LC_ALL=C sort; }
list_files > before
code=0
strace -o /dev/null -e inject=fchown:error=EPERM "$PROGRAM" --room plain compact sales 2> printed ||
  code=$?
test "$code" = 1
grep -qF "sales.mbox\": can't give new files its group ($group) and mode (660)" printed
list_files | diff before -
