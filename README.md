# mailroom

A company's mailroom tells each department of its parcels by adding notices to that department's
mailbox file. This tool delivers those notices and marks parcels as collected. It also *compacts* a
mailbox, which moves the collected parcels' messages to a history folder while deliveries go on, so
that the file doesn't grow forever. It runs on Linux, with its files on a local disk.

## Getting started

Build it with `stet release -o out/mailroom`, and put out/ on your PATH. The mailboxes are kept in a
folder called the *room*. Run these in an empty folder:

    echo 'From Acme Ltd, on shelf 4' | mailroom deliver sales P-17
    echo 'A long tube' | mailroom deliver sales P-18
    echo 'Please fetch it by Friday' | mailroom remind sales P-18
    mailroom read sales ann       # prints what's new to ann, and keeps her place
    mailroom collect sales P-17
    mailroom list sales           # lists the parcels that are still waiting
    mailroom compact sales

The compaction keeps P-18 and retires P-17. Its report looks like this, though the sizes can differ
by a few bytes, and it has a `caught up:` line too if messages arrived as it ran:

    kept: 1 notice, 1 reminder, 0 marks (427 bytes)
    retired: 1 notice, 0 reminders, 1 mark (413 bytes)
    history: history/sales/000001-through-4.mbox

If a compaction retires something and nothing is left, the mailbox becomes a file of 0 bytes, and the
report ends with `emptied: sales.mbox`. So `find . -maxdepth 1 -name '*.mbox' -size +0` shows who has
something to look at. If something is left, the compaction adds a *record* of its own, "This mailbox
was compacted", which readers aren't shown.

You can record who took a parcel, and look up what became of it. In the same folder, run:

    mailroom collect sales P-18 --by 'front desk'
    mailroom trace sales P-18     # prints its messages, and whether it's waiting
    mailroom log sales --from "$(date -u -d '7 days ago' +%F)"

The log has a line for each collection, with your own times in place of these:

    P-17 since 2027-01-08T09:00:00Z, 0 reminders, collected 2027-01-08T09:02:00Z
    P-18 since 2027-01-08T09:01:00Z, 1 reminder, collected 2027-01-08T09:05:00Z by front desk

`--from` and `--to` are both optional. Each takes a day in UTC, such as 2027-01-08, includes that day,
and goes by the time of collection. The two *lookups*, `trace` and `log`, search both the history and
the mailbox, and print in order of message number. They need only permission to read, and are right
even during a compaction.

With any command, `--room FOLDER` uses another folder, and `--wait 30s` limits each wait for a lock.

| Exit code | Meaning |
|-|-|
| 1 | The command failed. |
| 2 | The command line was wrong. |
| 3 | The parcel isn't waiting, or `trace` found no record of it. |
| 75 | A wait ran out. |
| 101 or 141 | Output was lost. A message may have been stored all the same. |

## Looking after a room

| Path | What it is |
|-|-|
| sales.mbox | This is the mailbox, in mboxrd format. Each message has a checksum, so open it read-only in a mail program. |
| history/sales/ | This has an mbox file for each compaction. You may archive or delete old ones, but keep the newest, since its name gives the last message number. |
| readers/sales/ann/place | This has the number of the last message that ann was shown. |
| .sales.last | This gives an empty mailbox's last number, even if all its history is archived. Back it up and move it with the mailbox. |
| .sales.lock/ | A compaction locks this empty folder. It stays, and never goes stale. |
| .sales.draft, history/sales/\*.mbox.pending | These are a compaction's work. After a crash, leave them for the next one to settle. |
| .sales.next, .sales.edit | These are a new .sales.last and a mailbox under repair. One that's left behind is ignored, and later replaced. |

### Sharing a room

Give a shared room a setgid group, and have all its users set umask 002 or 007. Otherwise the folders
that one of them makes may shut the others out.

A compaction gives its new files the mailbox's group and mode. If it can't, as when you aren't in that
group and the room isn't setgid, it exits with 1 and leaves the old files as they were. Root or a
member of the group can then compact. A member becomes the new files' owner, so a former owner has
only the access that the group or everyone has.

### Repairing a mailbox

Text that isn't an intact message, such as half a delivery after a power cut, is called *unreadable*.
It gets a warning, and stays in the mailbox until you repair it, or move it to the history with
`mailroom compact sales --retire-unreadable`.

Never open the mailbox itself in an editor. Run this in the room, and edit the copy that it opens,
keeping the messages in their order:

    mkdir -p .sales.lock
    flock .sales.lock flock sales.mbox sh -ec '
      cp -p --remove-destination sales.mbox .sales.edit
      ${EDITOR:-vi} .sales.edit
      cp --attributes-only --preserve=mode,ownership sales.mbox .sales.edit
      chgrp --reference=sales.mbox .sales.edit
      sync .sales.edit
      mv .sales.edit sales.mbox
      sync .'

Run it as root, or as a member of the mailbox's group if its owner is one too, since a member becomes
the file's owner. Save as often as you like. Other commands wait until the editor exits. Those that
write then reach the repaired mailbox, which keeps its group and permissions. A `list` or a `read`
that was waiting still shows the old one. If the editor fails (`:cq` in Vim), or any step before the
`mv` does, the mailbox stays as it was.

### Archiving the history

This moves all but the newest history file to a new folder, which you may put anywhere. It takes turns
with compactions, and deliveries go on.

    mkdir -p .sales.lock
    flock .sales.lock sh -ec '
      archive=$(mktemp -d ../sales-archive-XXXXXX)
      old=$(ls history/sales | grep -Ex "[0-9]+-through-[0-9]+[.]mbox" | head -n -1)
      for name in $old; do cp -p "history/sales/$name" "$archive"; done
      sync -f "$archive"
      for name in $old; do rm "history/sales/$name"; done
      echo "$archive"'

**Never remove a compaction's `.pending` file,** as `rm history/sales/*` would. It may be the only copy
of what was retired. A run notices that it's gone only until it takes the lock to replace the mailbox.

### Raising the message number

Messages are numbered within a department, and readers keep their places by number. A new number is
above those that the mailbox's end, .sales.last and the history files' names give. If the mailbox is
empty, .sales.last is damaged and no history file gives a number, `deliver` stores nothing and exits
with 1. To go on, restore the latest .sales.last or put back the newest history file.

If you have neither, or need to raise the number for another reason, make an empty history file whose
name has a number as high as any that was used (see `cat .sales.last readers/sales/*/place`). After
this one, numbers are above 5000:

    mkdir -p history/sales
    touch history/sales/000001-through-5000.mbox

## Limits

- **A delivery reads only the mailbox's last message and its last 8 KiB.** If a repair leaves a higher
  number further back, and no other file shows it, it's missed until a compaction next retires
  something. Keep the messages in order as you repair, or raise the number as shown above.
- **Numbers that no file shows any more are used again,** and readers who had passed them miss those
  notices. That can follow deleting a mailbox's last message, even a damaged one, restoring a backup
  that lacks messages since the last compaction, or an empty mailbox losing both .sales.last and its
  history. Remove the readers' places afterward, or raise the number.
- **Someone who may not read .sales.last or the history gets numbers that go by what they can read.**
  They can still deliver to a mailbox that ends in an intact message. Let them read both.
- **A reader isn't shown a notice that's repaired after they've read past it.** `list` and `trace` show
  it, and removing their place shows them the whole mailbox again.
- **`read` moves the place once its output is written,** even into a pipe that's never read, as with
  `| head -1`. Send it to a file, or remove the place to see the messages again.
- **`--retire-unreadable` retires the damaged notice of a waiting parcel,** and may then empty the
  mailbox. A mail program damages a notice just by adding `Status: RO`. So repair such text first.
- **A damaged line break at a message's end hides the next message too,** which then counts as
  unreadable text. Put the line break back, by the repair above.
- **Missing history looks like no history.** If a file is archived, or cut between two messages, the
  lookups leave its messages out with no warning. Put it back under its own name, since one with any
  other name, such as a compressed copy, is skipped with a warning.
- **After a mailbox is restored from a backup, the lookups may show messages twice or out of order.**
  To avoid that, use the history from the same backup, keep the newer files elsewhere, and raise the
  number.
- **An archived `.pending` file may be the only copy or a duplicate,** and its name doesn't say which.
  Archiving as above never takes one. If you have one, put it back only if `trace` lacks its messages,
  and without that ending. A duplicate doubles lines in `log`.
- **A copy of a room without its dot files can double messages,** and lacks .sales.last. Copy with
  `cp -a room/. copy`, and not `room/*`.
- **Another program's append is lost** if it opened the mailbox before a compaction replaced it, even
  if it takes the lock. Have it call `mailroom deliver`.
- **On a file system that lacks `RENAME_NOREPLACE`, a killed compaction can stop all later ones,** which
  say that a history file "already exists". Nothing is lost. If `ls -i` shows that this file and its
  `.pending` name are the same file, remove the `.pending` name. That's the one time to remove it.

## What's proved, and what's tested

A proof covers every input, but these assume that nothing writes over a mailbox's bytes during a
command. Those about writing cover which calls are made and in what order, and not another program
moving a file meanwhile. Here a *message* is an intact one, so a damaged notice is just unreadable text.

These things are proved:
- **No body can split a message.** One that's dated in the years 0 to 9999 reads back exactly, and if
  it's appended after a whole line, it's found as just one more. A scan from the start of a line passes
  over no message, and makes none up.
- **An acknowledged message has been appended and synced.** A notice's or a reminder's body is exactly
  what was given.
- **A compaction keeps exactly the waiting parcels' notices and reminders** of the mailbox that it
  found, and unreadable text unless that's to be retired. It writes the rest to the history file. Each
  is copied whole, once and in order, with no lock on the mailbox.
- **A message that arrives during a compaction is copied to the new mailbox.** That file and the
  history file are synced before the old mailbox is replaced, which happens under its lock.
- **A mailbox is emptied only if no parcel is waiting,** no notice, reminder or mark has arrived, and
  .sales.last has been saved. A run that succeeds counts as emptied just if it did that.
- **After a crash, the next compaction discards or publishes each `.pending` file that it
  recognizes,** going by whether .sales.draft was left. It touches no history file whose name no
  compaction gives.
- **A read picks exactly the messages above the reader's place,** each once and in order, if the
  mailbox's numbers rise. It leaves out compactions' own records, and moves the place only once its
  output is written.
- **A new number is above those that were read from .sales.last and the history's names.** If the
  mailbox's numbers rise, it's above all of those too, and a compaction's record has a number as high
  as any in the mailbox that it found.
- **A collector's name reads back exactly,** and no mark puts an ASCII control character inside its
  line of the log.
- **A lookup changes no file, and holds no lock as it searches and prints.** In each stretch of a file
  that it searches, it picks exactly the matching messages, each once and in order.

Some rules are checked on every run. Each message has to match its checksum, and a compaction's two
passes have to read bytes with the same checksum. Just before it replaces the mailbox, it checks that
nothing else has, that its history file is still there, and that the new files have the mailbox's group
and mode.

These things are only tested:
- A command acts on what you typed, refuses a bad name or a parcel that isn't waiting, and prints the
  right lines and counts. Generated commands are compared with a plain model.
- A writer that was waiting moves to the new mailbox, and a long arrival is copied without the lock.
  The tests pause a command before each of its file operations, and run others meanwhile.
- Each message is kept exactly once through a kill, a power cut or a failing disk, which are simulated
  at each step. A delivery after half a line is intact, and a compaction recognizes its own files.
- A mailbox is emptied whenever nothing is left, and not while it keeps unreadable text.
- Numbers and readers' places outlast compactions, damage and archiving, and a place that's too high is
  refused. The numbers in .sales.last and the history's names are read correctly. The tests try each
  mix of those and a mailbox that are behind, ahead, damaged or denied.
- A lookup searches the right files, merges them by number, and finds each message once beside a
  compaction.
- A compaction that can't keep the group and the mode changes nothing. Other users are only simulated.
- The built program works in a crowd of writers and killed compactions, on a mailbox of over 100 MB,
  and on ten years of history. This page's examples run as they're printed.

`stet prove --thorough` runs the proofs, and `stet test --thorough --scripts` runs the tests.

## How it works

Writers only append, under the mailbox's `flock`. A compaction sorts the file into a draft and a
history file without that lock. Then it locks, copies the last arrivals, and renames the draft over the
mailbox, which is called the *swap*. A writer that was waiting may still hold the old file. So once it
has a lock, it checks that the name still leads to that file, and otherwise starts again.

Compacting 1 GB (5.4 million messages) took 3.6 s and 15 MB of memory. Deliveries meanwhile typically
took 1 ms, and at most 0.3 s. On ten years of daily history (3,653 files, 1 GB), `trace` took 1.1 s and
`log` 3.7 s, each in about 2 MB, and a delivery took 3 ms longer. The memory of `list` and `log` grows
with the parcels that were waiting at one time, to 39 MB for a log of 200,000.

Each module in src/ says at its top what it's for. The tests beside them are grouped by subject, with
their shared helpers in scene.tests and pausing.tests. NOTES.md has the rules that a change must keep.
