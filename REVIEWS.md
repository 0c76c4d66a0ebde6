# Reviews

## 2027-01-08, at 4c5226f

I found two bugs. Each needs someone to change the history folder by hand. I found none where only
mailroom touches the room.

### Bugs

**1. A compaction whose history file is removed just before the swap loses the messages, and reports
success.** Here a job archives the history and clears it as a compaction runs. The `flock` only holds
the swap back, so that it happens every time. A plain `rm` 0.1 s into the run did the same.

    head -c 100000000 /dev/zero | mailroom deliver sales BIG
    echo x | mailroom deliver sales A
    mailroom collect sales A
    mailroom compact sales &
    until ls history/sales/*.pending 2>/dev/null; do :; done
    flock sales.mbox sh -c 'tar cf old.tar history; sleep 2; rm history/sales/*'
    wait $!

- Right: the run fails and A stays in the mailbox, as happens if the file is removed a moment
  earlier. NOTES.md's rule 4 says that what leaves the mailbox is in the history, and README.md listed
  an archived history folder during a compaction as tested.
- Seen: it exits with 0 and prints `history: history/sales/000001-through-3.mbox`, a file that never
  existed. A's notice and mark aren't in the mailbox, the history or old.tar, and `trace sales A` says
  "no record of parcel A". With `rm -r history/sales` it exits with 1, but they're lost all the same.

**2. A compaction deletes or renames someone else's file whose name ends in `.pending`.** Kill a
compaction once .sales.draft exists. Then run `echo mine > history/sales/claims.pending`, and
`mailroom compact sales`.

- Right: the file is left alone. README.md said of an interrupted run's files that "Nothing else is
  removed", and `log` says of this one that "no compaction gives that name".
- Seen: it's deleted, with exit code 0 and no warning. With no draft there, it's renamed to `claims`.
  If that name is taken, the compaction fails with "it already exists".

### Gaps for the owner to decide

README.md or NOTES.md names or warns against most of these. I saw each in the built program.

- **If a mailbox loses its last messages, readers miss new notices with no warning.** Deliver A and B,
  collect B, read as ann, and compact. Delete "This mailbox was compacted" from the file, and deliver C
  and D. They get numbers 2 and 3 again, though the history's name says 3, and ann is shown neither.
  Notices are also missed after deleting a damaged last message by hand, after restoring a backup, and
  when an empty mailbox loses both .sales.last and its history.
- **An archived `.pending` file may be the only copy, or a duplicate, and its name doesn't say which.**
  Moving history/sales to another disk during a compaction gave each, depending on the moment. I put a
  duplicate back after the next run, and `log` printed 287,407 lines for 250,000 marks. The run after
  that published it. A restored backup doubles lines too.
- **`--retire-unreadable` can empty a mailbox whose parcel is still on the shelf.** Adding `Status: RO`
  to a notice, as a mail program would, makes it unreadable. `list` then leaves it out, with a warning,
  and that option retires it and reports `emptied:`.
- **Missing history looks like no history.** With a file archived, or cut short between two messages,
  `log` leaves out its collections with no warning, and `trace` shows only part, or says "no record".
- **Another program's append is lost** if it opened the mailbox before the swap, even if it takes the lock.
- **A reader is never shown a notice that's repaired after they've read past it.**

### Tried, and right

- Two runs of 40 s, with 2 and with 24 writers, beside two compactors, two readers and lookups: 43,000
  messages, 10,000 compactions, 2,400 of them killed, and 976 emptyings. Bodies had separators, whole
  messages and invalid UTF-8. Each message reached the history once, no number was reused, no read
  repeated one, and no lookup missed or repeated one.
- Odd labels, departments, names and dates, the longest names, and a label that's used again.
- Closed and full streams, signals during a delivery, a file size limit, and a mailbox piped into itself.
- Symbolic and hard links, a named pipe, a torn mark, and the owner, group and ACL after an emptying.
- A million waiting parcels (under 3 s a command), and a body of 200 MB (under 6 s). The slowest was
  `log` with a million marks in both the history and a restored mailbox, at 17 s.

Nothing ran as a second user, or through a real power cut.

## 2027-01-08, at 3015b57

This looked where the review above didn't, and found three more bugs. The code hasn't changed, so bugs
1 and 2 are still open, and the numbers go on from them.

### Bugs

**3. README.md's way of repairing a mailbox can lose acknowledged notices.** This is its command, with
one save, as 20 deliveries wait. `vi` was Debian's Vim 9.0. Keep every core busy, and use a room outside
the system's temporary folder, since Vim saves differently there.

    seq 3000000 | mailroom deliver sales BIG
    mkdir -p .sales.lock
    for i in $(seq 20); do (sleep 0.5; echo x | mailroom deliver sales N-$i) & done > receipts
    flock .sales.lock flock sales.mbox vi -c 'sleep 1' -c wq sales.mbox
    wait; wc -l receipts; grep -ac 'notice N-' sales.mbox

- Right: 20 receipts and 20 notices. README.md says that this keeps deliveries out, and NOTES.md's rule 1
  says that an acknowledged notice is never lost.
- Seen: in 8 of 20 runs, between 2 and 10 receipts were printed and none of those notices was stored.
  `list` gave no warning. With everything on one idle core, 4 of 20 runs lost notices. So did 2 of 8
  there with 10,000 short notices in place of BIG, and those deliveries exited with 0, with numbers
  already in use. The rate varies, so repeat it: a second batch on busy cores lost a notice in 1 run of 10.
- On four idle cores nothing was lost, but at least 14 of the 20 deliveries failed each time, instead of
  waiting. Such a delivery exits with 1 and says "it has changed since it was read".

**4. A compaction can shut a mailbox's group out, and still succeed.** Say that the mailroom's account
owns sales.mbox, and the file has the department's group, which that account isn't in. I ran as no second
user, so here `strace` gives the refusal that Linux would give that account.

    echo x | mailroom deliver sales A; mailroom collect sales A
    chgrp 1234 sales.mbox; chmod 660 sales.mbox
    strace -o /dev/null -e inject=fchown:error=EPERM mailroom compact sales
    stat -c '%a %g %n' sales.mbox .sales.last history/sales/*

- Right: the mailbox still has group 1234 and mode 660, even if the run has to fail. TICKET.md says "It
  keeps its group and permissions", and NOTES.md makes no exception either.
- Seen: it exits with 0, and all three files have the compactor's group and mode 600. The only sign is "A
  saved file has fewer permissions or fewer attributes than it had before. (said once)", which names
  no file.

**5. On some disks, one killed compaction makes every later one fail.** It takes a file system that
lacks `RENAME_NOREPLACE`, which the lookups do allow for. I had none, so `strace` stands in for it.

    echo x | mailroom deliver sales A; mailroom collect sales A
    strace -o /dev/null -e inject=renameat2:error=EINVAL -e inject=unlinkat:signal=KILL:when=2 \
      mailroom compact sales
    mailroom compact sales

- Right: the second run finishes the first one's work. README.md says of its files, "After a crash, leave
  them for the next one to settle".
- Seen: each later run exits with 1, saying of 000001-through-2.mbox that "it already exists", so nothing
  more is retired. No message is lost, and `log` stays right. Unlike bug 2, only mailroom touched the room.

### Gaps for the owner to decide

I saw each in the built program.

- **One damaged byte can hide an undamaged notice.** Deliver A, collect A, deliver B, and change the
  mark's last byte to NUL. `list` warns, and shows A but not B. `--retire-unreadable` then takes B's whole
  notice out of the mailbox, and `trace sales B` says "no record".
- **Numbers can repeat though .sales.last has the right one.** With a parcel waiting, the history all
  archived and the mailbox's record damaged, the next notice got number 8, while .sales.last said 43.
  README.md does say to keep the newest history file.
- **A copy of a room that leaves out the dot files, as `cp -a room/*` does, can double messages.** After a
  compaction that was killed before its swap, `log` in the copy printed the mark twice, with no warning.
- **`read` moves the place once its output fits in the pipe.** With three new notices and a `head -1`
  that started late, ann saw one and was never shown the others.

### Tried, and right

- 4,465 runs of the built program, with EIO, EINTR, a lasting ENOSPC, SIGKILL or SIGTERM at each system
  call in turn, other than those for starting, exiting, memory and signals. They covered three kinds of
  compaction and every other command but `remind`. No message was lost or doubled, no write that exited
  with 1 was stored, and the next `trace`, `read` and `compact` worked.
- 64 writers at full speed (28,646 notices) held up no `collect`, `compact` or `log` for more than 0.4 s.
  A `--wait` that runs out at the swap exits with 75, and leaves no draft or pending file.
- Non-blocking input and output, a folder as input, a deleted working folder, a room's name that isn't
  UTF-8, a time zone on another date, bad `--wait` values, and labels and names that look like options.
- A folder, a pipe, a dangling link and names with control characters in the history folder.
- A body of 2.2 GB (9 s and 6.3 GB of memory to deliver), 50 MB each of `>`, tabs and `From ` lines, and
  500 MB of NULs at a mailbox's end.

Still, nothing has run as a second user, or through a real power cut.
