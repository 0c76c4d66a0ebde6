# Notes

## Rules that always hold
1. A notice or a mark that was acknowledged is never lost, even if it came during a compaction.
2. An uncollected parcel's notice and reminders stay in the mailbox, byte for byte and in order.
3. Nothing in a notice's body can split it, or pass for another message.
4. What leaves the mailbox is in the history folder exactly once, even after a crash.
5. A compaction never makes a reader see a message again, or miss one that's still in the mailbox.
6. Deliveries don't wait while a compaction copies the mailbox.
7. A compaction, whether finished, running or killed, never makes a lookup (`trace` or `log`) miss a
   message, or show one twice.
8. A lookup changes no file, and holds nobody up while it searches or prints.
9. No name or body can pass for another message or another line of the log.
10. A report says `emptied:` exactly when that run replaced the mailbox with a file of 0 bytes.
11. A mailbox with a waiting parcel is never emptied.
12. An acknowledged message is never lost by repairing or archiving as README.md says.
13. A compaction never changes the mailbox's group or mode, or a file that isn't its own.
14. A new message's number is above those of the mailbox's last message, the messages in its last
    8 KiB, an intact saved record and the history's names, as far as its sender may read them.

## Other rules
- A mailbox is an mbox file (mboxrd). No other program appends to it, and any other text that's
  found there is kept as unreadable.
- A department's name has at most 248 bytes.
- A parcel's label is ASCII with no spaces, and case matters.
- A second notice for a waiting parcel joins the first, and one mark finishes both. So a delivery
  that wasn't acknowledged can be repeated. After the mark, the label is free for a new parcel.
- Only `deliver` creates a mailbox, and no command creates the room.
- Message numbers rise within a department, and skip ahead after unreadable text, so that a damaged
  message's number isn't used again.
- The last number used is the highest that the mailbox, an intact saved record or a history file's
  name gives, even after a restore from a backup. A skip starts from there. The pending file of a run
  that hasn't swapped counts too, but adds nothing to a skip.
- A reader isn't shown what was retired while they were behind, or a damaged message that's repaired
  after they've read past it.
- A read that fails leaves the reader's place alone, so the next may repeat messages.
- A reader whose place is damaged or above the last number used is refused. Once new messages reach
  that place, the refusal ends and those are skipped.
- A compaction that retires something, and leaves no notice, reminder, mark or unreadable text,
  leaves a file of 0 bytes. What arrives before the swap counts as left.
- Any other compaction that retires something leaves a record of its own in the mailbox, which
  readers and reports don't show.
- Numbers and readers' places outlast an emptied mailbox, even if all its history is archived. For
  that, a compaction that keeps nothing saves its record beside the mailbox, and later ones renew it.
- A compaction with nothing to retire doesn't replace the file, even if that holds only an earlier
  record. Two compactions take turns.
- A parcel that's collected during a compaction is retired by the next one.
- A compaction undoes a repair that was made without the locks, to text that it has already copied.
- A compaction puts nothing between two unreadable texts that it brings together. If they then make
  an intact message, it counts, though it was never acknowledged.
- The new mailbox, the history file and the saved record get the group and the whole mode that the
  old mailbox has at the swap. A run that can't give them those exits with 1, names the mailbox, and
  changes none of the three, whatever the mode is. It may leave the empty folders that it made.
- If the mailbox is edited between a compaction's two passes, that run fails and changes nothing.
- A compaction whose history file is removed, replaced or moved out of its folder before the run has
  the lock for its swap exits with 1, names that file, and leaves the mailbox as it was. If the
  folder is gone too, its draft stays for the next run to remove. If the folder is only renamed, the
  file is published there.
- A compaction that stops after its swap may print no report, and the next doesn't print it either.
- A history file is one whose name is spelled as a compaction spells it, with or without `.pending`.
  Any other, such as 1-through-5.mbox, gives no number, and only gets a warning from a lookup.
- History files are numbered from the highest that's still in the folder.
- A command that needs the last number does without the saved record or the history folder if it's
  denied, a link or the wrong kind of file. But it fails if that's the saved record and the mailbox has
  no intact message. It also fails if that's the folder, and the mailbox has an unreadable end, or is
  empty with no intact saved record. Any other error in reading them fails the command.
- A warning about unreadable text doesn't change the exit code.
- Symbolic links inside the room aren't followed.
- A mark has a name only if its whole body is the line `Collected by NAME`, with a name that `--by`
  accepts. Spaces around a name are kept.
- A name's "control characters" and "spaces" are Unicode's (Cc and White_Space). So a name may have a
  line separator or a direction mark. It's stored as given, and `log` shows such a character as
  U+FFFD, as `read` does.
- A line of the log counts only the messages in its mark's own file, since `list` never saw those
  that had been retired before.
- A notice that's repaired after its mark was retired doesn't count in that mark's line of the log.
  It waits for a mark of its own.
- If a history file is archived while a lookup runs, the lookup fails and names the file, unless it
  has finished with it.
- A lookup shows a repaired message in order of number, whichever file it's in.
- A lookup skips the pending file of a run that hasn't swapped, with no warning.
- As it starts, a lookup waits for a delivery that's being written, as `list` does.
