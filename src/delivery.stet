// Adds messages to a mailbox. Each is durable by the time that its header is returned.
import io
import ./collector { Collector }
import ./entries { Scan, are_at_most, numbers_rise }
import ./mailbox { Mailbox }
import ./message { Event, Header, Parcel }
import ./numbering
import ./pieces { reads_as }
import ./shelf { Shelf }

pub data NotWaiting { parcel: Parcel }

// Of the mailbox it reads only the end, so it's as quick for a long one as for a short one.
pub fn deliver(box: Mailbox, parcel: Parcel, body: [u8]) -> Header {
  append(box, box.take_turn(), :notice(parcel), body)
}

pub fn remind(box: Mailbox, parcel: Parcel, body: [u8]) -> Header {
  append(box, turn_for_waiting(box, parcel), :reminder(parcel), body)
}

pub fn collect(box: Mailbox, parcel: Parcel, name: Collector?) -> Header {
  claim before append(_, _, _, body) { collector.named_in(body) == name }

  append(box, turn_for_waiting(box, parcel), :collected(parcel), collector.mark_body(name))
}

// Returns a turn during which the parcel is waiting. It reads the mailbox before it takes the lock,
// and under the lock only what has arrived since.
fn turn_for_waiting(box: Mailbox, parcel: Parcel) -> io.Appender {
  loop {
    snapshot = box.snapshot()
    var shelf = Shelf.new()
    record_parcel(edit shelf, parcel, snapshot.file, 0, snapshot.size)

    turn = box.take_turn()

    // If the file has been replaced, the snapshot's offsets mean nothing in the new one.
    if not turn.file.stat().is_same_file(snapshot.file.stat()) { continue }

    record_parcel(edit shelf, parcel, turn.file, snapshot.size, turn.size)
    if not shelf.parcels.has(parcel) { fail NotWaiting { parcel } }
    return turn
  }
}

fn record_parcel(edit shelf: Shelf, parcel: Parcel, file: io.File, from: Size, to: Size) {
  require shelf.last_at < from
  claim if succeeds { shelf.last_at < to }

  var scan = Scan(file, from, to)
  while scan.next() is some(entry) {
    invariant shelf.last_at < scan.at and scan.end() == to

    if entry.header() is some(header) and header.event.is_about(parcel) {
      shelf.record(entry.at, header.event, header.sent)
    }
  }
}

fn append(box: Mailbox, take turn: io.Appender, event: Event, body: [u8]) -> Header {
  claim before io.Appender.sync(_) { io.Appender.add returned _ }
  claim if succeeds { io.Appender.sync returned _ }
  claim never uses files except [files.read, io.Appender.add, io.Appender.sync]

  // It adds the message that it acknowledges, on a line of its own, and nothing else.
  claim io.Appender.add.calls.size <= 1
  claim every contents: List<u8> {
    if succeeds and contents.size == turn.size and reads_as(turn.file, contents) {
      result.event == event and any io.Appender.add(_, added) returned _ {
        added == entries.line_break_after(contents) + message.encode(result, body)
      }
    }
  }

  // If the numbers have risen so far, the new one is above them all.
  claim every contents: List<u8> {
    if succeeds
        and contents.size == turn.size
        and reads_as(turn.file, contents)
        and numbers_rise(contents) {
      are_at_most(contents, result.number - 1)
    }
  }

  // It's above what the room's other files show as used, too.
  claim if succeeds {
    any numbering.find_used(asked, _, _) returned used {
      identical(asked, box) and used.last < result.number
    }
  }

  number = numbering.for_message(box, turn.file, turn.size)
  header = Header { number, sent: Clock.now(), event }
  line_break = entries.missing_line_break(turn.file, turn.size)
  turn.add(concat([line_break, message.encode(header, body)]))
  turn.sync()
  header
}
