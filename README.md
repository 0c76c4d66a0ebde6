# mailroom

Keeps each department's parcel notices in one mbox file, and moves those of collected parcels to a
history folder while deliveries go on. It's for Linux, on a local disk.

Build it with `stet release -o out/mailroom`, and put out/ on your PATH. Then, in an empty folder:

    echo 'From Acme Ltd, on shelf 4' | mailroom deliver sales P-17
    echo 'A long tube' | mailroom deliver sales P-18
    echo 'Please fetch it by Friday' | mailroom remind sales P-18
    mailroom read sales ann       # prints what's new to ann, and keeps her place
    mailroom collect sales P-17
    mailroom list sales           # the parcels that are still waiting
    mailroom compact sales

The last one prints this, with a `caught up:` line too if messages arrived as it ran:

    kept: 1 notice, 1 reminder, 0 marks (427 bytes)
    retired: 1 notice, 0 reminders, 1 mark (413 bytes)
    history: history/sales/000001-through-4.mbox

If it retires something and nothing is left, the mailbox becomes a file of 0 bytes, and the report
ends with `emptied: sales.mbox`. So `find . -maxdepth 1 -name '*.mbox' -size +0` shows who has
something to look at. A mailbox that holds only an earlier "This mailbox was compacted" has nothing
to retire, so it stays as it is until its next parcel is retired.

`--room FOLDER` uses another folder, and `--wait 30s` limits each wait for a lock. The exit code is
1 for a failure, 2 for a wrong command line, 3 if the parcel isn't waiting (for `trace`, if there's no
record of it), and 75 if a wait ran out. It's 101 or 141 if output was lost, and then a message may
have been stored all the same.

## What became of a parcel

    mailroom collect sales P-18 --by 'front desk'   # records who took it
    mailroom trace sales P-18                       # its messages, and whether it's waiting
    mailroom log sales --from 2027-01-05 --to 2027-01-31

`log` prints a line for each mark. Either date may be left out. They're days in UTC, both are
included, and they go by the time of collection.

    P-18 since 2027-01-04T09:00:00Z, 1 reminder, collected 2027-01-05T23:59:59Z by front desk

Both lookups search the history and the mailbox, and print in order of number. They need only
permission to read, are right during a compaction or after a killed one, and hold nobody up as they
search or print. They have two limits:
- **Archived files aren't searched.** They count again once they're back under their own names. A file
  with any other name, such as a compressed copy, is skipped with a warning.
- **After a mailbox is restored from a backup,** messages may show twice or out of order.

On ten years of daily files (3,653 files, 5.1 million messages, 1 GB), `trace` took 1.1 s and `log`
3.7 s, each in about 2 MB of memory. As with `list`, memory grows with the parcels that were waiting
at one time: `log` took 39 MB for 200,000.

## Files

| Path | What it holds |
|-|-|
| sales.mbox | The mailbox. Each message has a checksum, so open it read-only in a mail program. |
| history/sales/ | An mbox file for each compaction. You may archive or delete old ones, as shown below. Keep the newest, since its name gives the last number if the mailbox is damaged. |
| readers/sales/ann/place | The number of the last message that ann was shown. |
| .sales.last | The latest compaction's record, once one has kept nothing. It gives an empty mailbox's last number, even if all the history is archived, so back it up and move it with the mailbox. |
| .sales.lock/ | An empty folder, which a compaction locks. It stays, and never goes stale. |
| .sales.draft, history/sales/\*-through-\*.mbox.pending | A compaction's work. After a crash, leave them for the next one to settle. |
| .sales.next, .sales.edit | A new .sales.last as it's written, and a mailbox's copy as it's repaired. If one is left behind, it's ignored and later replaced. |

If several users share a room, give it a setgid group, and have them all use umask 002 or 007.
Otherwise the folders that one of them makes may shut the others out.

A compaction keeps the mailbox's group and mode, and gives them to its history file and .sales.last.
If it can't, as when you aren't in that group and the room isn't setgid, it exits with 1 and leaves
them all as they were. Root or a member of the group can then compact. Unless that's root, the new
files are theirs, so a former owner has only the access that the group or everyone has.

## How a compaction works

Writers only append, under the mailbox's `flock`. A compaction sorts the file into a draft and a
history file without that lock. Then it locks, copies the last arrivals and marks, and renames the
draft over the mailbox. A writer that was waiting may still hold the old file. So once it has a lock,
it checks that the name still leads to that file, and otherwise starts again. **Any other program
that appends has to make the same check,** so have scripts call `mailroom deliver`.

Compacting 1 GB (5.4 million messages, all retired) took 3.6 s and 15 MB of memory. The 3,400
deliveries made meanwhile typically took 1 ms, and the slowest in three runs took 0.3 s.

Text that isn't an intact message, such as half a delivery after a power cut, gets a warning and
stays in the mailbox. Once you've looked at it, `mailroom compact sales --retire-unreadable` moves it
to the history.

## Numbers

A new message's number is above those that the mailbox, an intact .sales.last and the history files'
names give, even after a restore from a backup. It skips further ahead after unreadable text. Ten years
of daily history files add about 3 ms to a delivery. Someone who may not read .sales.last or the
history folder can still deliver to a mailbox that ends in an intact message. Their numbers then go by
what they can read.

If the mailbox is empty, .sales.last is damaged and no history file gives a number, `deliver` stores
nothing and exits with 1. To go on, restore the latest .sales.last or put back the newest history file.
If you have neither, make an empty history file whose name has a number as high as any that was used
(see `cat .sales.last readers/sales/*/place`), as in this one for 5000:

    mkdir -p history/sales
    touch history/sales/000001-through-5000.mbox

## Repairing a mailbox

Never open the mailbox itself in an editor. Run this in the room, and edit the copy that it opens:

    mkdir -p .sales.lock
    flock .sales.lock flock sales.mbox sh -ec '
      cp -p --remove-destination sales.mbox .sales.edit
      ${EDITOR:-vi} .sales.edit
      cp --attributes-only --preserve=mode,ownership sales.mbox .sales.edit
      chgrp --reference=sales.mbox .sales.edit
      sync .sales.edit
      mv .sales.edit sales.mbox
      sync .'

Save as often as you like. Other commands wait until the editor exits. Those that write then reach the
repaired mailbox, which has the old one's group and permissions, and a `list` or a `read` that was
waiting still shows the old one. If a step before the `mv` fails, or the editor does (`:cq` in Vim),
the mailbox stays as it was.
- Run it as root or as a member of the mailbox's group. A member becomes the file's owner, so if its
  owner isn't a member, run it as root.
- Keep the messages in their order.

## Archiving the history

This moves all but the newest history file to a new folder, which you may put anywhere:

    mkdir -p .sales.lock
    flock .sales.lock sh -ec '
      archive=$(mktemp -d ../sales-archive-XXXXXX)
      old=$(ls history/sales | grep -Ex "[0-9]+-through-[0-9]+[.]mbox" | head -n -1)
      for name in $old; do cp -p "history/sales/$name" "$archive"; done
      sync -f "$archive"
      for name in $old; do rm "history/sales/$name"; done
      echo "$archive"'

It takes turns with compactions, and deliveries go on. **Never remove a compaction's `.pending` file,**
as `rm history/sales/*` would. If that happens before the run has the lock for its swap, it fails and
leaves the mailbox as it was. From then on, or if the run was killed after its swap, the file is the
only copy of what was retired, and nothing warns that it's gone.

## Limits

- **Numbers that no file shows any more are used again,** and readers who had passed them miss those
  notices. That can follow deleting a mailbox's last message, even a damaged one, restoring a backup
  that lacks messages since the last compaction, or an empty mailbox losing both .sales.last and its
  history. Remove the readers' places afterward, or raise the number as Numbers shows.
- **A delivery reads only the mailbox's last message and its last 8 KiB.** If a repair leaves a higher
  number further back, and no other file shows it, it's missed until a compaction next retires
  something. Keep the messages in order as you repair, or raise the number as Numbers shows.
- **A reader isn't shown a notice that's repaired after they've read past it.** `list` and `trace` show
  it, and removing their place shows them the whole mailbox again.
- **`read` moves the place once its output is written,** even into a pipe that's never read, as with
  `| head -1`. Send it to a file, or remove the place to see the messages again.
- **`--retire-unreadable` retires the damaged notice of a waiting parcel,** and may then empty the
  mailbox. A mail program damages a notice just by adding `Status: RO`. So repair such text first.
- **A damaged line break at a message's end hides the next message too,** which then counts as
  unreadable text. Put the line break back, by the repair above.
- **Missing history looks like no history.** If a file is archived, or cut between two messages, `log`
  and `trace` leave its messages out with no warning. Put it back, or restore it.
- **An archived `.pending` file may be the only copy or a duplicate,** and its name doesn't say which.
  Archiving as above never takes one. If you have one, put it back only if `trace` lacks its messages,
  and without that ending. A duplicate doubles lines in `log`, as a restored mailbox does.
- **A copy of a room without its dot files can double messages,** and lacks .sales.last. Copy with
  `cp -a room/. copy`, and not `room/*`.
- **Another program's append is lost** if it opened the mailbox before a swap, even if it takes the
  lock. Have it call `mailroom deliver`.
- **On a file system that lacks `RENAME_NOREPLACE`, a killed compaction can stop all later ones,** which
  say that a history file "already exists". Nothing is lost. If `ls -i` shows that this file and its
  `.pending` name are the same file, remove the `.pending` name. That's the one time to remove it.

## What's proved, and what's tested

Here, a message is an intact one. A damaged notice is just unreadable text, even if its parcel is still
waiting. A compaction's *snapshot* is the mailbox as the run found it, its *draft* is the new mailbox,
and its *record* is the message "This mailbox was compacted".

All the proofs have these limits:
- They assume that nothing writes over a mailbox's bytes during a command.
- Those about writing cover which calls are made, with what, and in what order. They don't cover
  another program moving or removing a file meanwhile.
- That a command acts on the department, label, reader and options that you typed is only tested. So
  is what it prints, including `list` and a report's counts, except as Names says below.

Proved:
- **Messages.** Whatever its label and body are, a stored message has exactly one separator. If it's
  dated in the years 0 to 9999, it reads back exactly, and once it's appended after a whole line, it's
  found as one more message and the earlier ones are found as before. Appending after half a line is
  only tested.
- **Scans.** A scan of a file covers each byte once and in order. If it begins at the start of a line,
  it passes over no message and makes none up.
- **Deliveries.** The message that's acknowledged was appended and synced, and a notice's or a
  reminder's body is exactly what was given. If the mailbox's numbers rise, its number is above them
  all. That it's the right kind of message is only tested, and so is refusing a parcel that isn't
  waiting.
- **Copying.** A compaction writes each message or unreadable text whole, once and in order, to the
  draft or the history file. The draft gets exactly the notices and reminders with no later mark for
  their parcel in the snapshot, and unreadable text unless that's to be retired. The mailbox isn't
  locked as it's copied, and the snapshot never ends in a delivery that's still being written. That a
  long arrival is also copied without the lock is only tested.
- **The swap.** The draft replaces the mailbox under the old file's lock, after the history file is
  synced. By then, all that has arrived since the snapshot has been copied to the draft and synced,
  except a line break that ends the snapshot's half line. The history file was seen to be still in its
  folder once the run had that lock. That a waiting writer then moves to the new file is only tested.
- **Permissions.** Before the draft or a new .sales.last takes its place, it's seen to have the group
  and the mode that the mailbox has under the swap's lock. So is the history file, before the swap.
  That's checked on every run. That a run which fails the check changes nothing is only tested.
- **Emptying.** The draft is cut to 0 bytes only if every notice and reminder in the snapshot has a
  later mark, no notice, reminder or mark has arrived since, and the run's record is synced beside the
  mailbox. The cut is synced before the swap, and a run that succeeds counts as emptied just if it
  made that cut. That it does so whenever nothing is left, and that unreadable text prevents it unless
  it's retired, are only tested.
- **After a crash.** If a draft was left, the next compaction removes the `.pending` files, then the
  draft, and nothing else. If not, it syncs the swap and gives them all their final names. It touches
  no file there whose name no compaction gives. That it knows each name that one does give, and that
  these steps keep each message exactly once, are only tested.
- **Readers.** If the mailbox's numbers rise, a read picks exactly the messages above the reader's
  place, other than compactions' records, each once and in order. It saves the highest number as the
  new place, after the output is written and the mailbox is synced. Which places are refused as too
  high is only tested.
- **Names.** The name that `collect` puts in a mark's body reads back exactly, and a mark without one
  reads back as none. Whatever its body is, a mark's line of the log has no ASCII control character
  but the line break that ends it. Refusing a bad name is only tested.
- **Lookups.** They change no file, and hold no lock once they've begun to search and print. In each
  stretch of a file that they search, they pick exactly the messages with the label, or the marks in
  the period, each once and in the file's order. They open the mailbox, list the history, and then
  check that the mailbox hasn't been replaced. That they search all the right files, merge them by
  number, and find each message exactly once beside a compaction is only tested.
- **Numbers.** If a mailbox's numbers rise, they still do once a message is appended after a whole
  line, and a compaction's record has a number as high as any in its snapshot. A new message's number
  is also above those that were read from .sales.last and the history files' names. Reading those
  correctly, and when a delivery does without them, are only tested. So are that numbers rise across a
  compaction, even one that empties the mailbox, and that a damaged message's number isn't used again.

Tested:
- The files' bytes, the reports, the lookups and the readers' places, against a plain model on
  generated commands.
- Numbers and readers' places, on generated commands with torn and damaged messages in between.
- The same, for each mix of a mailbox, .sales.last and history that are behind, ahead, damaged or denied.
- The order of a lookup's messages, once damaged ones have been repaired.
- Deliveries, marks, reads and lookups that overlap a compaction, with a pause at each file operation.
- An emptying that's overlapped or stopped at each step, and its numbers and readers' places once the
  history is archived.
- A torn end or an edit during a compaction, and its history file or folder being removed, replaced or
  renamed at each step before the swap.
- A kill, a power cut or a failing disk at each step of a delivery or a compaction, in simulation.
- The built program, with a waiter that holds the replaced file, a crowd of writers beside
  compactions that are killed, and a mailbox of over 100 MB.
- The built lookups, on ten years of files with 64 descriptors, with output that nobody reads, and
  beside compactions that are killed. Their memory was only measured by hand.
- The commands above for repairing a mailbox, with editors that save in four ways, as others wait.
  Those for archiving, beside a compaction that's held up and ones that are killed.
- The group and the mode of each file and folder in a shared room. Compactions by an owner, a member
  and an outsider, and a chmod or a chgrp at each step, in simulation. No test of the built program
  runs as a second user.

Checked at run time: each message's checksum, that a compaction's two passes read bytes with the same
checksum, and just before the swap, that nothing else has replaced the mailbox, that the history file
is still there, and that the new files have the mailbox's group and mode.
