// Splits a mailbox file into entries, with only one of them in memory at a time.
import io
import streams
import ./message { Header, Message }

// Every byte of a mailbox is in exactly one entry. Unreadable text may be what a crash left of a
// delivery, a damaged message or another program's mail.
pub type Entry = intact(Message) | unreadable([u8])

pub data Found { header: Header, end: Size }

const separator = "\nFrom "
const first_window_bytes = 8192

pub fn Entry.bytes(self) -> [u8] {
  match self {
    :intact(found) => found.bytes
    :unreadable(bytes) => bytes
  }
}

// Visits each entry between two offsets, with the offset at which it starts. Both are sizes that
// the file has had, so it fails with `changed` if something has cut the file.
pub fn scan<E>(file: io.File, from: Size, to: Size, visit: fn(Size, Entry) fails E | io.Error) {
  if to < from { fail file.error(:changed) }

  // The first `searched` bytes of the buffer begin no separator, so a long body is searched once.
  var input = streams.Buffer.starting_at(from), searched = 0
  file.read_with(at: from, max_bytes: to - from, chunk => {
    input.push(chunk)
    while input.buffered()[searched..].find_bytes(separator) is some(offset) {
      size = searched + offset + 1
      visit_piece(input.position(), input.buffered()[..size], visit)
      input.skip(size)
      searched = 0
    }

    searched = max(input.size() - separator.size, 0)
  })

  if input.end_position() != to { fail file.error(:changed) }
  visit_piece(input.position(), input.buffered(), visit)
}

// A piece runs from one separator to the next. It may have more than a message in it, since a
// crash can stop the next delivery before that has written its separator.
fn visit_piece<E>(at: Size, piece: [u8], visit: fn(Size, Entry) fails E) {
  var used = 0
  if message.decode(piece) is some(found) {
    used = found.bytes.size
    visit(at, :intact(found))
  }

  if used < piece.size { visit(at + used, :unreadable(piece[used..])) }
}

// Finds the last message before `end` that's wanted, reading little more than what follows it.
pub fn find_last(file: io.File, end: Size, is_wanted: fn(Header) -> Bool) -> Found? {
  var window = first_window_bytes
  loop {
    from = max(end - window, 0)
    var last: Found? = none
    scan(file, from, end, (at, entry) => {
      // A window may open just after the '>' of a message that's quoted in another's body.
      starts_a_line = at == 0 or at > from
      if starts_a_line and entry is :intact(found) and is_wanted(found.header) {
        last = Found { header: found.header, end: at + found.bytes.size }
      }
    })

    if last is not none or from == 0 { return last }
    window *= 2
  }
}

// What to write at `end` so that a separator can follow. A crash may have left half a line there.
pub fn missing_line_break(file: io.File, end: Size) -> Text {
  if end == 0 { return "" }
  last_byte = file.read_exact(end - 1, 1) else fail file.error(:changed)
  if last_byte[0] == '\n' { "" } else { "\n" }
}
