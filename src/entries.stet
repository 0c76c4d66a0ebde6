// Splits a mailbox file into entries, with only one of them in memory at a time.
import io
import ./message { Header, Message }
import ./pieces { Cursor, piece_at, reads_as }
import ./quoting { is_separator_at }

// Every byte of a mailbox is in exactly one entry. One that isn't an intact message is unreadable
// text, which may be what a crash left of a delivery, a damaged message or another program's mail.
pub data Entry { at: Size, end: Size, intact: Message? } where at <= end

// A pass over a file's entries, which has got as far as `at`. The cursor stays at the start of the
// latest entry, so that it still has that entry's bytes.
pub type Scan { pub readonly file: read io.File, pub readonly at: Size, cursor: Cursor }
  claim @cursor.at <= @at <= @cursor.at + @cursor.buffered().size

pub data Found { header: Header, at: Size, end: Size }

// `highest_near` is the highest number among the messages that start in the last `tail_bytes`,
// or 0. It's above the last message's only if a repair has left them out of order.
pub data Tail { last: Found? = none, highest_near: Size = 0 }

// README.md promises that a delivery goes by the numbers in the last 8 KiB.
const tail_bytes = 8 << 10

pub fn Entry.size(self) -> Size { @end - @at }

pub fn Entry.header(self) -> read Header? {
  if @intact is some(found) { found.header } else { none }
}

// The intact message that starts at this offset, if one does.
pub spec fn message_at(contents: [u8], at: Int) -> Message? {
  opaque

  claim if result is not none { is_separator_at(contents, at) }

  if not is_separator_at(contents, at) or contents.size > Size.max_items() { return none }
  message.decode(piece_at(contents, at))
}

pub spec fn header_at(contents: [u8], at: Int) -> Header? { message_at(contents, at)?.header }

// Whether a scan that starts here sees the same messages as one from the file's start.
pub spec fn is_boundary(contents: [u8], at: Int) -> Bool {
  at == 0 or at == contents.size or contents.get(at - 1) == '\n'
}

// No message starts further inside it. At a boundary, it's intact just if a message starts there,
// and then it's the whole of that message.
pub spec fn Entry.is_in(self, contents: [u8]) -> Bool {
  is_boundary(contents, @end)
    and (not is_boundary(contents, @at) or @intact == message_at(contents, @at))
    and (if @intact is some(found) { @end == @at + found.size })
    and every inner in @at + 1..@end { message_at(contents, inner) is none }
}

pub spec fn Scan.end(self) -> Int { @cursor.end }

pub spec fn Scan.follows(self, contents: [u8]) -> Bool { @cursor.follows(contents) }

// Both offsets are sizes that the file has had, so this and `next` fail with `changed` if something
// has cut the file.
pub fn Scan.new(file: io.File, at: Size, end: Size) -> Scan {
  if end < at { fail file.error(:changed) }
  Scan { file, at, cursor: Cursor(at, end) }
}

// The bytes of the latest entry.
pub fn Scan.bytes(self) -> [u8] { @cursor.buffered()[..@at - @cursor.at] }

pub fn Scan.next(edit self) -> Entry? {
  claim never uses files except [io.File.read_exact]
  claim identical(@file, old @file) and @end() == (old self).end()

  // The entries are the file's bytes, each once and in order. No message is passed over or made up.
  claim if succeeds {
    if result is some(entry) {
      entry.at == old @at
        and entry.end == @at
        and old @at < @at
        and if entry.intact is some(found) { found.size == @bytes().size }
    } else {
      @at == old @at and @at == @end()
    }
  }

  claim every contents: List<u8> {
    if succeeds and reads_as(@file, contents) and (old self).follows(contents) {
      @follows(contents)
        and if result is some(entry) {
          @bytes() == contents[entry.at..entry.end] and entry.is_in(contents)
        } else {
          @at == contents.size
        }
    }
  }

  @cursor.skip(@at - @cursor.at)
  if @at == @cursor.end { return none }

  piece_size = @cursor.read_piece(@file)
  entry = first_entry(@at, @cursor.buffered()[..piece_size])
  @at = entry.end
  entry
}

// A piece may have more than a message in it, since a crash can stop the next delivery before that
// has written its separator.
fn first_entry(at: Size, piece: [u8]) -> Entry {
  require not piece.is_empty(), Size.of(at + piece.size) is not none
  claim result.at == at and at < result.end <= at + piece.size
  claim if result.intact is some(found) { found.size == result.size() }
  claim every contents: List<u8> {
    if at < contents.size and piece == piece_at(contents, at) { result.is_in(contents) }
  }

  intact = message.decode(piece)
  Entry { at, end: at + (intact?.size else piece.size), intact }
}

// Numbers never fall through the file. Only a compaction's record repeats one.
pub spec fn numbers_rise(contents: [u8]) -> Bool {
  every later_at in 0..contents.size {
    every at in 0..later_at {
      if header_at(contents, at) is some(header) and header_at(contents, later_at) is some(later) {
        header.number < later.number
          or (header.number == later.number and later.event is :compacted)
      }
    }
  }
}

pub spec fn are_at_most(contents: [u8], number: Int) -> Bool {
  every at in 0..contents.size {
    if header_at(contents, at) is some(header) { header.number <= number }
  }
}

// Every message that starts between these offsets has a higher number.
pub spec fn are_above(contents: [u8], start: Int, end: Int, number: Int) -> Bool {
  every at in start..end {
    if header_at(contents, at) is some(header) { header.number > number }
  }
}

// It's a message of the file, and no other starts inside it.
pub spec fn Found.is_in(self, contents: [u8]) -> Bool {
  header_at(contents, @at) == @header
    and @at < @end <= contents.size
    and is_boundary(contents, @end)
    and every inner in @at + 1..@end { message_at(contents, inner) is none }
}

// Looks for the last message before `end`, and passes over any whose number is above `up_to`. It
// reads little more than what follows that message.
pub fn read_tail(file: io.File, end: Size, up_to: Int = Int.max_value()) -> Tail {
  claim never uses files except [files.read]
  claim every contents: List<u8> {
    if succeeds and contents.size == end and reads_as(file, contents) {
      is_last(result.last, contents, 0, end, up_to)
    }
  }

  var window = tail_bytes
  var tail = search_window(file, max(end - window, 0), end, up_to)

  // A wider window only serves to find the last message, and doesn't change `highest_near`.
  while tail.last is none and window < end {
    window *= 2
    tail.last = search_window(file, max(end - window, 0), end, up_to).last
  }

  tail
}

fn search_window(file: io.File, from: Size, end: Size, up_to: Int) -> Tail {
  spec start = if from == 0 { 0 } else { from + 1 }
  claim every contents: List<u8> {
    if succeeds and contents.size == end and reads_as(file, contents) {
      is_last(result.last, contents, start, end, up_to)
    }
  }

  var tail = Tail {}, scan = Scan(file, from, end)
  while scan.next() is some(entry) {
    invariant identical(scan.file, file)
      and scan.at >= from
      and (scan.at > from or tail.last is none)
    invariant every contents: List<u8> {
      if contents.size == end and reads_as(file, contents) {
        scan.follows(contents)
          and (scan.at == from or is_boundary(contents, scan.at))
          and is_last(tail.last, contents, start, scan.at, up_to)
      }
    }

    if entry.surely_starts_a_line(from)
        and entry.header() is some(header)
        and header.number <= up_to {
      tail.last = Found { header, at: entry.at, end: entry.end }
      tail.highest_near = max(tail.highest_near, header.number)
    }
  }

  tail
}

// A window may open just after the '>' of a message that's quoted in another's body.
fn Entry.surely_starts_a_line(self, window_at: Size) -> Bool { @at == 0 or @at > window_at }

spec fn is_last(last: Found?, contents: [u8], start: Int, end: Int, up_to: Int) -> Bool {
  found = last else return are_above(contents, start, end, up_to)
  found.is_in(contents)
    and found.header.number <= up_to
    and are_above(contents, found.end, end, up_to)
}

// What to write at `end` so that a separator can follow. A crash may have left half a line there.
pub fn missing_line_break(file: io.File, end: Size) -> Text {
  claim every contents: List<u8> {
    if succeeds and contents.size == end and reads_as(file, contents) {
      result == line_break_after(contents)
    }
  }

  if end == 0 { return "" }
  last_byte = file.read_exact(end - 1, 1) else fail file.error(:changed)
  if last_byte[0] == '\n' { "" } else { "\n" }
}

// Where the new text starts in a file that has grown from `size` to `end`. A line break that was
// missing belongs to the half line before it.
pub fn start_of_arrivals(file: io.File, size: Size, end: Size) -> Size {
  claim never uses files except [files.read]
  claim every contents: List<u8> {
    if succeeds and contents.size == end and reads_as(file, contents) {
      ends_half_a_line = not is_boundary(contents, size) and contents.get(size) == '\n'
      result == if ends_half_a_line { size + 1 } else { size }
    }
  }

  if size == 0 or end <= size { return size }
  seam = file.read_exact(size - 1, 2) else fail file.error(:changed)
  if seam[0] != '\n' and seam[1] == '\n' { size + 1 } else { size }
}

pub spec fn line_break_after(contents: [u8]) -> [u8] {
  if contents.size == 0 or contents.ends_with("\n") { "" } else { "\n" }
}

// Whatever its body is, a message that's added after a whole line is found as exactly one more
// message, and the earlier ones are found as before.
pub proof fn appending_adds_one_message(contents: [u8], grown: [u8], header: Header, body: [u8]) {
  require grown == contents + message.encode(header, body), grown.size <= Size.max_items()
  require line_break_after(contents) == "", message.has_four_digit_year(header.sent)
  claim every at in 0..contents.size { message_at(grown, at) == message_at(contents, at) }
  claim message_at(grown, contents.size) is some(found)
    and found.header == header
    and found.size == grown.size - contents.size
  claim every at in contents.size + 1..grown.size { message_at(grown, at) is none }

  prove every at in 0..contents.size { message_at(grown, at) == message_at(contents, at) } by {
    earlier_message_is_unchanged(contents, grown, at)
  }
}

// So numbers go on rising if each new message's is above all the others.
pub proof fn appending_keeps_numbers_rising(
  contents: [u8],
  grown: [u8],
  header: Header,
  body: [u8],
) {
  require grown == contents + message.encode(header, body), grown.size <= Size.max_items()
  require line_break_after(contents) == "", message.has_four_digit_year(header.sent)
  require numbers_rise(contents), are_at_most(contents, header.number - 1)
  claim numbers_rise(grown)

  appending_adds_one_message(contents, grown, header, body)
}

proof fn earlier_message_is_unchanged(contents: [u8], grown: [u8], at: Int) {
  require contents.is_prefix_of(grown), is_separator_at(grown, contents.size)
  require 0 <= at < contents.size, grown.size <= Size.max_items()
  claim message_at(grown, at) == message_at(contents, at)
}
