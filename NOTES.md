# Notes

## Rules that always hold
1. An acknowledged message is never lost, even if it came during a compaction, or the room is repaired
   or archived as README.md says.
2. An uncollected parcel's notice and reminders stay in the mailbox, byte for byte and in order.
3. No body or name can split a message, or pass for another message or another line of the log.
4. What leaves the mailbox is in the history folder exactly once, even after a crash.
5. A compaction never makes a reader see a message again, or miss one that's still in the mailbox.
6. Deliveries don't wait while a compaction copies the mailbox.
7. A compaction, whether finished, running or killed, never makes a lookup miss a message, or show one
   twice.
8. A lookup changes no file, and holds nobody up while it searches or prints.
9. A compaction empties the mailbox, and reports `emptied:`, exactly when it retires something and
   leaves no notice, reminder, mark or unreadable text. What arrives before the swap counts as left, so
   a mailbox with a waiting parcel is never emptied.
10. A compaction never changes the mailbox's group or mode, or a file that isn't its own.
11. A new message's number is above those of the mailbox's last message, the messages in its last
    8 KiB, an intact .sales.last and the history's names, as far as its sender may read them. That
    holds even after a restore, or once the mailbox is emptied and all its history is archived.

## Other rules

### Names and messages
- A department's name has at most 248 bytes. A parcel's label is ASCII with no spaces, and case matters.
- Only `deliver` creates a mailbox, and no command creates the room or follows a link inside it.
- A second notice for a waiting parcel joins the first, and one mark finishes both. So a delivery that
  wasn't acknowledged can be repeated. After the mark, the label is free for a new parcel.
- `--by` refuses a name that's blank or has a control character, going by Unicode's White_Space and Cc.
  Any other is stored as given, spaces included. `log` and `read` show a line separator or a direction
  mark as U+FFFD.
- A mark has a name only if its whole body is the line `Collected by NAME`, with a name that `--by`
  accepts.
- A warning about unreadable text doesn't change the exit code.

### Numbers
- After unreadable text at the mailbox's end, numbers skip ahead from the last one used, so that a
  damaged message's isn't used again. The pending file of a run that hasn't swapped counts as used, but
  nothing skips ahead from it.
- A compaction that keeps nothing saves its record as .sales.last, and all later ones renew that file.
- A command that needs the last number does without .sales.last or the history folder if it's denied, a
  link or the wrong kind of file. But it fails if that's .sales.last, and the mailbox has no intact
  message. It also fails if that's the folder, and the mailbox has an unreadable end, or is empty with
  no intact .sales.last. Any other error in reading them fails the command.

### Readers
- A reader isn't shown what was retired while they were behind.
- A read that fails leaves the reader's place alone, so the next may repeat messages.
- A reader whose place is damaged or above the last number used is refused. Once new messages reach
  that place, the refusal ends and those are skipped.

### Compactions
- Two compactions take turns. One with nothing to retire doesn't replace the mailbox, even if that holds
  only an earlier record. Reports don't count records.
- A parcel that's collected during a compaction is retired by the next one.
- If the mailbox is edited without the locks between a compaction's two passes, the run fails and
  changes nothing. A later edit to text that it has already copied is undone.
- A compaction puts nothing between two unreadable texts that it brings together. If they then make an
  intact message, it counts, though it was never acknowledged.
- The new files get the group and the whole mode that the mailbox has at the swap. A run that can't
  give them those names the mailbox as it fails, and may leave the empty folders that it made.
- A compaction whose history file is removed, replaced or moved out of its folder before the run has
  the lock for its swap exits with 1, names that file, and leaves the mailbox as it was. If the folder
  is gone too, its draft stays for the next run to remove. If the folder is only renamed, the file is
  published there.
- A compaction that stops after its swap may print no report, and the next doesn't print it either.
- A history file is one whose name is spelled as a compaction spells it, with or without `.pending`.
  Any other, such as 1-through-5.mbox, gives no number. A new file's run number goes on from the
  highest that's still in the folder.

### Lookups
- As it starts, a lookup waits for a delivery that's being written.
- It skips the pending file of a run that hasn't swapped, with no warning.
- If a history file is archived while it runs, it fails and names the file, unless it has finished
  with it.
- A line of the log counts only the messages in its mark's own file. So a notice that's repaired after
  its mark was retired doesn't count there, and waits for a mark of its own.
