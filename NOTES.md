# Notes

## Open questions
- The spec doesn't name a file format. It speaks of message separators, so a mailbox is an mbox
  file (mboxrd), which mail programs can read.
- Do other programs append to the mailboxes? We assume that all deliveries go through this tool.
  Other mail is kept as unreadable text, and rule 1 doesn't cover a program that appends without
  the lock, or without checking that its file still has the mailbox's name.
- Should a reader who is behind be shown what was retired meanwhile? We assume not, since those
  parcels have been collected.
- Should a parcel that's collected during a compaction be retired by that run? We carry its mark
  over and leave it to the next run, so that nothing is copied again under the lock.

## Rules that always hold
1. A notice or a mark that was acknowledged is never lost, even if it came during a compaction.
2. An uncollected parcel's notice and reminders stay in the mailbox, byte for byte and in order.
3. Nothing in a notice's body can split it, or pass for another message.
4. What leaves the mailbox is in the history folder exactly once, even after a crash.
5. A compaction never makes a reader see a message again, or miss one that's still in the mailbox.
6. Deliveries don't wait while a compaction copies the mailbox.

## Other rules
- A parcel's label is ASCII with no spaces, and case matters.
- A second notice for a waiting parcel joins the first, and one mark finishes both. So a delivery
  that wasn't acknowledged can be repeated. After the mark, the label is free for a new parcel.
- Only `deliver` creates a mailbox, and no command creates the room.
- Message numbers rise within a department, and skip ahead after unreadable text, so that a damaged
  message's number isn't used again.
- A read that fails leaves the reader's place alone, so the next may repeat messages.
- A reader whose place is damaged or past the mailbox's end is refused until its file is removed.
  After restoring a mailbox from a backup, restore or remove its readers' places too.
- A compaction leaves a record of its own in the mailbox, which readers and reports don't show.
- A compaction with nothing to retire doesn't replace the file. Two compactions take turns.
- The new mailbox and the history file get the old mailbox's group and permissions.
- If a damaged message is repaired during a compaction, that run may fail, and then changes nothing.
- A warning about unreadable text doesn't change the exit code.
- Symbolic links inside the room aren't followed.
