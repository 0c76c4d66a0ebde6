// Shows each reader the messages that are new to them.
//
// A reader's place is the number of the last message that they were shown. It isn't an offset, so
// a compaction has no places to move.
import io
import ./display
import ./entries { Scan }
import ./mailbox { Mailbox, Name, Snapshot }
import ./message

// The place isn't a number, or the mailbox ends before it, as after a restore from a backup.
pub data LostPlace { path: Text }

const place_file = "place"

// Prints the new messages, and only then moves the reader's place, so that a failure can repeat a
// message but never skip one. Returns how many unreadable bytes were among them.
pub fn print_unread(box: Mailbox, reader: Name) -> Size {
  folder = box.open_side_folder("readers/{box.department}/{reader}")
  _lock = folder.lock(box.wait)
  place = load_place(folder)
  snapshot = box.snapshot()
  start = offset_after(snapshot, place) else fail lost_place(folder)

  var reached = place, unreadable_bytes = 0, scan = Scan(snapshot.file, start, snapshot.size)
  io.with_stdout(
    add => while scan.next() is some(entry) {
      if entry.intact is some(found) {
        if found.header.event is not :compacted {
          add(display.full_text(found.header, found.body(scan.bytes())))
        }

        reached = found.header.number
      } else {
        unreadable_bytes += entry.size()
      }
    }
  )

  if reached != place {
    // A deliverer may have been killed before its sync. If a power cut then took its message, the
    // next would get the same number, and this reader would miss it.
    snapshot.file.sync()
    box.room.sync()
    folder.save(place_file, "{reached}\n")
  }

  unreadable_bytes
}

fn lost_place(folder: io.Folder) -> LostPlace { LostPlace { path: folder.name_of(place_file) } }

fn load_place(folder: io.Folder) -> Size {
  saved = folder.read(place_file) catch io.Error { reason: :missing, .. } { return 0 }
  message.parse_size(saved.trim()) else fail lost_place(folder)
}

// Returns where the messages after `place` begin, or none if the mailbox never got that far.
fn offset_after(snapshot: Snapshot, place: Size) -> Size? {
  if place == 0 { return 0 }
  seen = entries.find_last(snapshot.file, snapshot.size, highest: place)
  offset = seen?.end else 0
  if offset == snapshot.size and seen?.header.number != place { none } else { offset }
}
