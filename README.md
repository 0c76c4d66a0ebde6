# mailroom

Keeps each department's parcel notices in one mbox file, and moves those of collected parcels to a
history folder while deliveries go on. It's for Linux, on a local disk.

Build it with `stet release -o out/mailroom`, and put out/ on your PATH. Then, in an empty folder:

    echo 'From Acme Ltd, on shelf 4' | mailroom deliver sales P-17
    echo 'A long tube' | mailroom deliver sales P-18
    echo 'Please fetch it by Friday' | mailroom remind sales P-18
    mailroom read sales ann       # prints what's new to ann, and keeps her place
    mailroom collect sales P-17
    mailroom list sales           # the parcels that are still waiting
    mailroom compact sales

The last one prints this, with a `caught up:` line too if messages arrived as it ran:

    kept: 1 notice, 1 reminder, 0 marks (427 bytes)
    retired: 1 notice, 0 reminders, 1 mark (413 bytes)
    history: history/sales/000001-through-4.mbox

`--room FOLDER` uses another folder, and `--wait 30s` limits each wait for a lock. The exit code is
1 for a failure, 2 for a wrong command line, 3 if the parcel isn't waiting, and 75 if a wait ran out.

## Files

| Path | What it holds |
|-|-|
| sales.mbox | The mailbox. Each message has a checksum, so open it read-only in a mail program. |
| history/sales/ | An mbox file for each compaction. You may archive or delete old ones. |
| readers/sales/ann/place | The number of the last message that ann was shown. |
| .sales.draft, history/sales/*.pending | A compaction's work. After a crash, leave them for the next one to settle. |

If several users share a room, give it a setgid group, and have them all use umask 002 or 007.

## How a compaction works

Writers only append, under the mailbox's `flock`. A compaction sorts the file into a draft and a
history file without that lock. Then it locks, copies the last arrivals and marks, and renames the
draft over the mailbox. A writer that was waiting may still hold the old file. So once it has a lock,
it checks that the name still leads to that file, and otherwise starts again. **Any other program
that appends has to make the same check,** so have scripts call `mailroom deliver`.

Compacting 1 GB (4.6 million messages) took 3.2 s and 22 MB of memory. The 4,600 deliveries made
meanwhile typically took 1 ms, and the slowest 74 ms.

Text that isn't an intact message, such as half a delivery after a power cut, gets a warning and
stays in the mailbox. Once you've looked at it, `mailroom compact sales --retire-unreadable` moves it
to the history.

## What's proved, and what's tested

Proved:
- No line of a quoted body looks like a separator, and unquoting gives the body back exactly.
  Writing the headers and splitting the file are only tested.
- Of the messages that a compaction has read, it picks to stay exactly the notices and reminders
  whose parcel has no later collected mark. Reading and copying them are only tested.
- A compaction syncs the history file before the swap, and swaps only after catching up to a size
  that it read while holding the lock. A message is synced before it's acknowledged. These proofs are
  about the order of the calls. That this order loses nothing is only tested.

Tested:
- The files' bytes, the reports and the readers' places, against a plain model on generated commands.
- Deliveries, marks and reads that overlap a compaction, with a pause at each file operation.
- A kill, a power cut or a failing disk at each step of a delivery or a compaction, in simulation.
- The built program, with a waiter that holds the replaced file, a crowd of writers beside
  compactions that are killed, and a mailbox of over 100 MB.

Checked at run time: each message's checksum, and that nothing else has replaced the mailbox just
before the swap.
