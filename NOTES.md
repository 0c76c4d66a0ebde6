# Notes

## Open questions
- The spec doesn't name a file format. It speaks of message separators, so a mailbox is an mbox
  file (mboxrd), which mail programs can read.

## Rules that always hold
1. A notice or a mark that was acknowledged is never lost, even if it came during a compaction.
2. An uncollected parcel's notice and reminders stay in the mailbox, byte for byte and in order.
3. Nothing in a notice's body can split it, or pass for another message.
4. What leaves the mailbox is in the history folder exactly once, even after a crash.
5. A compaction never makes a reader see a message again, or miss one that's still in the mailbox.
6. Deliveries don't wait while a compaction copies the mailbox.
