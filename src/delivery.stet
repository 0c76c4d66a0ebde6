// Adds messages to a mailbox. Each is durable by the time that its header is returned.
import io
import ./entries
import ./mailbox { Mailbox }
import ./message { Event, Header, Parcel }

// Reads only the end of the mailbox, so it's as quick for a long one as for a short one.
pub fn deliver(box: Mailbox, parcel: Parcel, body: [u8]) -> Header {
  append(box.take_turn(), :notice(parcel), body)
}

fn append(take turn: io.Appender, event: Event, body: [u8]) -> Header {
  header = Header { number: next_number(turn), sent: Clock.now(), event }
  line_break = entries.missing_line_break(turn.file, turn.size)
  turn.add(concat([line_break, message.encode(header, body)]))
  turn.sync()
  header
}

// Unreadable text at the end may once have been messages that a reader has seen. The reader would
// miss a new one with the same number, so this skips as many numbers as could fit in that text.
fn next_number(turn: io.Appender) -> Size {
  last = entries.find_last(turn.file, turn.size, _ => true)
  unreadable_bytes = turn.size - (last?.end else 0)
  (last?.header.number else 0) + unreadable_bytes.ceil_div(message.min_bytes) + 1
}
