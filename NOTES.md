# Notes

## Open questions
- The spec doesn't name a file format. It speaks of message separators, so a mailbox is an mbox
  file (mboxrd), which mail programs can read.
- Do other programs append to the mailboxes? We assume that all deliveries go through this tool.
  Other mail is kept as unreadable text, and rule 1 doesn't cover a program that appends without
  the lock, or without checking that its file still has the mailbox's name. So a script that opens
  the file, waits in `flock` and then appends can lose its mail with no warning. To cover that, a
  compaction would have to rewrite the file in place, and deliveries would wait for it.
- Should a reader who is behind be shown what was retired meanwhile? We assume not, since those
  parcels have been collected.
- Should a parcel that's collected during a compaction be retired by that run? We carry its mark
  over and leave it to the next run, so that nothing is copied again under the lock.
- Do people repair mailboxes by hand while compactions run? We assume that they take the locks, as
  README.md shows. Otherwise a run undoes a repair to text that it has already copied. To notice
  that, it would have to read the unreadable text again under the lock.
- Should a reader be shown a damaged message that's repaired after they've read past it? We don't,
  since a place is one number. They were warned of the unreadable text.
- Should numbers go on from the highest ever used after a restore from a backup? We go on from the
  backup's last, so a reader whose place was kept can miss new notices. The alternative is a counter
  outside the mailbox, which each delivery would have to sync.
- Should a compaction put a divider between two unreadable texts that it brings together? We add
  nothing. So a blank line from another program can complete a message that was torn just before its
  own, and that message then counts, though it was never acknowledged.

## Rules that always hold
1. A notice or a mark that was acknowledged is never lost, even if it came during a compaction.
2. An uncollected parcel's notice and reminders stay in the mailbox, byte for byte and in order.
3. Nothing in a notice's body can split it, or pass for another message.
4. What leaves the mailbox is in the history folder exactly once, even after a crash.
5. A compaction never makes a reader see a message again, or miss one that's still in the mailbox.
6. Deliveries don't wait while a compaction copies the mailbox.

## Other rules
- A department's name has at most 248 bytes.
- A parcel's label is ASCII with no spaces, and case matters.
- A second notice for a waiting parcel joins the first, and one mark finishes both. So a delivery
  that wasn't acknowledged can be repeated. After the mark, the label is free for a new parcel.
- Only `deliver` creates a mailbox, and no command creates the room.
- Message numbers rise within a department, and skip ahead after unreadable text, so that a damaged
  message's number isn't used again.
- A read that fails leaves the reader's place alone, so the next may repeat messages.
- A reader whose place is damaged or past the mailbox's end is refused. Once new messages reach
  that place, the refusal ends and those are skipped. So after restoring a mailbox from a backup,
  restore or remove its readers' places too.
- A compaction leaves a record of its own in the mailbox, which readers and reports don't show.
- A compaction with nothing to retire doesn't replace the file. Two compactions take turns.
- The new mailbox and the history file get the old mailbox's group and permissions.
- If the mailbox is edited between a compaction's two passes, that run fails and changes nothing.
- A compaction that stops after its swap may print no report, and the next doesn't print it either.
- History files are numbered from the highest that's still in the folder.
- A department's first delivery, and a delivery or a read at an unreadable end, may list its history
  folder, and fail if that's there but can't be listed.
- A warning about unreadable text doesn't change the exit code.
- Symbolic links inside the room aren't followed.
