// Shows each reader the messages that are new to them.
//
// A reader's place is the number of the last message that they were shown. It isn't an offset, so
// a compaction has no places to move.
import io
import ./display
import ./entries { Scan, are_above, are_at_most, header_at, is_boundary, message_at, numbers_rise }
import ./mailbox { Mailbox, Name, Snapshot }
import ./message { Message }
import ./numbering

// The place isn't a number, or is above the last that's known to have been used.
pub data LostPlace { path: Text }

// A reader's new place, and how many unreadable bytes were on the way to it.
data Progress { reached: Size, unreadable_bytes: Size = 0 }

const place_file = "place"

// Prints the new messages, and only then moves the reader's place, so that a failure can repeat a
// message but never skip one. Returns how many unreadable bytes were among them.
pub fn print_unread(box: Mailbox, reader: Name) -> Size {
  claim never uses files except [
    files.read,
    Mailbox.open_side_folder,
    Mailbox.snapshot,
    io.Folder.lock,
    io.File.sync,
    io.Folder.sync,
    io.Folder.save,
  ]

  claim before load_place(folder) { io.Folder.lock(folder, _, false) returned _ }
  claim before show_after(_, place, _) { load_place returned place }

  // The place moves just past what was shown, once that has been printed and is on the disk.
  claim before io.Folder.save(folder, name, saved, _, _) {
    load_place(folder) returned _
      and name == place_file
      and io.with_stdout returned _
      and io.Folder.sync(box.room, "") returned _
      and any show_after(snapshot, _, _) returned some(progress) {
        saved == saved_place(progress.reached) and io.File.sync(snapshot.file) returned _
      }
  }

  claim if succeeds {
    any show_after(_, place, _) returned outcome {
      if outcome is some(progress) {
        progress.reached == place or io.Folder.save(durable: true) returned _
      } else {
        any numbering.find_used(_, _, _) returned used { place <= used.last }
      }
    }
  }

  folder = box.open_side_folder("readers/{box.department}/{reader}")
  _lock = folder.lock(box.wait)
  place = load_place(folder)
  snapshot = box.snapshot()

  var shown: Progress? = none
  io.with_stdout(add => shown = show_after(snapshot, place, add))
  progress = shown else Progress { reached: place }

  if progress.reached != place {
    // A deliverer may have been killed before its sync. If a power cut then took its message, the
    // next would get the same number, and this reader would miss it.
    snapshot.file.sync()
    box.room.sync()
    folder.save(place_file, "{progress.reached}\n")
  } else if is_in_doubt(place, snapshot, shown) {
    // The next message has to come after the place, or this reader would miss it.
    if place > numbering.find_used(box, snapshot.file, snapshot.size).last {
      fail lost_place(folder)
    }
  }

  progress.unreadable_bytes
}

// Whether no message in the mailbox vouches for a place that a read hasn't moved.
fn is_in_doubt(place: Size, snapshot: Snapshot, shown: Progress?) -> Bool {
  // The mailbox's last message is below the place, as it may be after a repair or a restore.
  progress = shown else return true

  // The mailbox ends in unreadable text, which may or may not have reached the place.
  if progress.unreadable_bytes > 0 { return true }

  // The mailbox has been emptied since this reader was shown something.
  snapshot.size == 0 and place > 0
}

// Returns none if the mailbox never got as far as `place`. An empty one can't tell.
fn show_after(snapshot: Snapshot, place: Size, add: fn([u8]) fails io.Error) -> Progress? {
  // It shows only messages whose numbers are above the place, each once and in order.
  claim before show(at, found, bytes, _) {
    (every show(earlier, _, _, _) returned _ { earlier < at }) and every contents: List<u8> {
      if snapshot.holds(contents) {
        message_at(contents, at) == found
          and appears_at(contents, bytes, at)
          and is_new(contents, at, place)
      }
    }
  }

  // It shows them all, and the new place is the highest number that it came to.
  claim every contents: List<u8> {
    if succeeds
        and result is some(progress)
        and snapshot.holds(contents)
        and numbers_rise(contents) {
      has_shown_all(contents, snapshot.size, place)
        and is_highest(progress.reached, contents, snapshot.size, place)
    }
  }

  // It returns none only for a place that's above every number.
  claim every contents: List<u8> {
    if succeeds and result is none and snapshot.holds(contents) and numbers_rise(contents) {
      are_at_most(contents, place - 1)
    }
  }

  start = try offset_after(snapshot, place)
  var progress = Progress { reached: place }, scan = Scan(snapshot.file, start, snapshot.size)
  while scan.next() is some(entry) {
    invariant identical(scan.file, snapshot.file) and scan.at >= start
    invariant every contents: List<u8> {
      if snapshot.holds(contents) {
        scan.follows(contents)
          and is_boundary(contents, scan.at)
          and (place == 0 or are_above(contents, start, snapshot.size, place))
      }
    }

    invariant every contents: List<u8> {
      if snapshot.holds(contents) and numbers_rise(contents) {
        has_shown_all(contents, scan.at, place)
          and is_highest(progress.reached, contents, scan.at, place)
      }
    }

    if entry.intact is some(found) {
      if found.header.event is not :compacted { show(entry.at, found, scan.bytes(), add) }
      progress.reached = found.header.number
    } else {
      progress.unreadable_bytes += entry.size()
    }
  }

  progress
}

// The offset is only for the claims above.
fn show(_at: Int, found: Message, bytes: [u8], add: fn([u8]) fails io.Error) {
  require bytes.size == found.size

  add(display.full_text(found.header, found.body(bytes)))
}

fn lost_place(folder: io.Folder) -> LostPlace { LostPlace { path: folder.name_of(place_file) } }

fn load_place(folder: io.Folder) -> Size {
  claim every place: Size {
    if succeeds and any io.Folder.read(_, _, _) returned saved { saved == saved_place(place) } {
      result == place
    }
  }

  saved = folder.read(place_file) catch io.Error { reason: :missing, .. } { return 0 }
  message.parse_size(saved.trim()) else fail lost_place(folder)
}

// Returns where the messages after `place` begin, or none if the mailbox never got that far.
fn offset_after(snapshot: Snapshot, place: Size) -> Size? {
  claim every contents: List<u8> {
    if succeeds and result is some(offset) and snapshot.holds(contents) {
      is_boundary(contents, offset)
        and if place == 0 { offset == 0 } else { are_above(contents, offset, snapshot.size, place) }
    }
  }

  claim every contents: List<u8> {
    if succeeds and snapshot.holds(contents) and numbers_rise(contents) {
      if result is some(offset) {
        is_highest(place, contents, offset, place)
      } else {
        are_at_most(contents, place - 1)
      }
    }
  }

  if place == 0 or snapshot.size == 0 { return 0 }
  seen = entries.read_tail(snapshot.file, snapshot.size, up_to: place).last
  offset = seen?.end else 0
  if offset == snapshot.size and seen?.header.number != place { none } else { offset }
}

spec fn saved_place(place: Size) -> [u8] { decimal(place) + "\n" }

// A place of 0 means that the reader has seen nothing.
spec fn is_new(contents: [u8], at: Int, place: Int) -> Bool {
  header_at(contents, at) is some(header)
    and header.event is not :compacted
    and (place == 0 or header.number > place)
}

spec fn has_shown_all(contents: [u8], end: Size, place: Int) -> Bool {
  every at in 0..end { not is_new(contents, at, place) or show(at) returned _ }
}

// It's the highest of the old place and the numbers of the messages before `end`.
spec fn is_highest(number: Int, contents: [u8], end: Int, place: Int) -> Bool {
  number >= place
    and (every at in 0..end {
      if header_at(contents, at) is some(header) { header.number <= number }
    })
    and (number == place or any at in 0..end {
      header_at(contents, at) is some(header) and header.number == number
    })
}
