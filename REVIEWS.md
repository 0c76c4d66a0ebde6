# Reviews

## 2027-01-08, at 4c5226f

I found two bugs. Each needs someone to change the history folder by hand. I found none where only
mailroom touches the room.

### Bugs

**1. A compaction whose history file is removed just before the swap loses the messages, and reports
success.** Here a job archives the history and clears it as a compaction runs. The `flock` only holds
the swap back, so that it happens every time. A plain `rm` 0.1 s into the run did the same.

    head -c 100000000 /dev/zero | mailroom deliver sales BIG
    echo x | mailroom deliver sales A
    mailroom collect sales A
    mailroom compact sales &
    until ls history/sales/*.pending 2>/dev/null; do :; done
    flock sales.mbox sh -c 'tar cf old.tar history; sleep 2; rm history/sales/*'
    wait $!

- Right: the run fails and A stays in the mailbox, as happens if the file is removed a moment
  earlier. NOTES.md's rule 4 says that what leaves the mailbox is in the history, and README.md listed
  an archived history folder during a compaction as tested.
- Seen: it exits with 0 and prints `history: history/sales/000001-through-3.mbox`, a file that never
  existed. A's notice and mark aren't in the mailbox, the history or old.tar, and `trace sales A` says
  "no record of parcel A". With `rm -r history/sales` it exits with 1, but they're lost all the same.

**2. A compaction deletes or renames someone else's file whose name ends in `.pending`.** Kill a
compaction once .sales.draft exists. Then run `echo mine > history/sales/claims.pending`, and
`mailroom compact sales`.

- Right: the file is left alone. README.md said of an interrupted run's files that "Nothing else is
  removed", and `log` says of this one that "no compaction gives that name".
- Seen: it's deleted, with exit code 0 and no warning. With no draft there, it's renamed to `claims`.
  If that name is taken, the compaction fails with "it already exists".

### Gaps for the owner to decide

README.md or NOTES.md names or warns against most of these. I saw each in the built program.

- **If a mailbox loses its last messages, readers miss new notices with no warning.** Deliver A and B,
  collect B, read as ann, and compact. Delete "This mailbox was compacted" from the file, and deliver C
  and D. They get numbers 2 and 3 again, though the history's name says 3, and ann is shown neither.
  Notices are also missed after deleting a damaged last message by hand, after restoring a backup, and
  when an empty mailbox loses both .sales.last and its history.
- **An archived `.pending` file may be the only copy, or a duplicate, and its name doesn't say which.**
  Moving history/sales to another disk during a compaction gave each, depending on the moment. I put a
  duplicate back after the next run, and `log` printed 287,407 lines for 250,000 marks. The run after
  that published it. A restored backup doubles lines too.
- **`--retire-unreadable` can empty a mailbox whose parcel is still on the shelf.** Adding `Status: RO`
  to a notice, as a mail program would, makes it unreadable. `list` then leaves it out, with a warning,
  and that option retires it and reports `emptied:`.
- **Missing history looks like no history.** With a file archived, or cut short between two messages,
  `log` leaves out its collections with no warning, and `trace` shows only part, or says "no record".
- **Another program's append is lost** if it opened the mailbox before the swap, even if it takes the lock.
- **A reader is never shown a notice that's repaired after they've read past it.**

### Tried, and right

- Two runs of 40 s, with 2 and with 24 writers, beside two compactors, two readers and lookups: 43,000
  messages, 10,000 compactions, 2,400 of them killed, and 976 emptyings. Bodies had separators, whole
  messages and invalid UTF-8. Each message reached the history once, no number was reused, no read
  repeated one, and no lookup missed or repeated one.
- Odd labels, departments, names and dates, the longest names, and a label that's used again.
- Closed and full streams, signals during a delivery, a file size limit, and a mailbox piped into itself.
- Symbolic and hard links, a named pipe, a torn mark, and the owner, group and ACL after an emptying.
- A million waiting parcels (under 3 s a command), and a body of 200 MB (under 6 s). The slowest was
  `log` with a million marks in both the history and a restored mailbox, at 17 s.

Nothing ran as a second user, or through a real power cut.
