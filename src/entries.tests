import system { FakeDisk }

with Fs, Disk, FileInfo, FileControl = FakeDisk.new()

fn notice(number: Size, body: [u8]) -> List<u8> {
  message.encode(Header { number, sent: Moment.epoch(), event: :notice("P") }, body)
}

fn file_of(contents: [u8]) -> io.File {
  io.save("box", contents)
  io.open("box")
}

// Returns the intact messages' numbers, and checks that the entries add up to the file.
fn scanned_numbers(contents: [u8]) -> List<Size> {
  file = file_of(contents)
  var numbers = List<Size>(), joined = List<u8>(), scan = Scan(file, 0, contents.size)
  while scan.next() is some(entry) {
    expect entry.at == joined.size
    joined.extend(scan.bytes())
    if entry.header() is some(header) { numbers.push(header.number) }
  }

  expect joined == contents
  numbers
}

type BodyPart = from | mark | newline | carriage_return | whole_message

fn BodyPart.bytes(self) -> List<u8> {
  match self {
    :from => "From ".bytes
    :mark => ">".bytes
    :newline => "\n".bytes
    :carriage_return => "\r".bytes
    :whole_message => notice(99, "forged")
  }
}

test "no body splits its notice" (parts: List<BodyPart>) {
  body = parts.flat_map(part => part.bytes())
  expect scanned_numbers(notice(1, body) + notice(2, body)) == [1, 2]
}

test "a delivery that was cut short doesn't harm its neighbors" {
  torn = notice(2, "lost\n")
  for size in 0..torn.size - 1 {
    expect scanned_numbers(concat([notice(1, "a"), torn[..size]])) == [1]
    expect scanned_numbers(concat([notice(1, "a"), torn[..size], "\n", notice(3, "c")])) == [1, 3]
  }
}

test "a separator is found where it spans two reads" {
  overhead = notice(1, "").size
  for power in 12..=18 {
    for short_by in 0..16 {
      body = List.filled((1 << power) - overhead - short_by, u8('x'))
      expect scanned_numbers(notice(1, body) + notice(2, "")) == [1, 2]
    }
  }
}

test "a file that has been cut is reported" {
  file = file_of("short")
  expect Scan(file, 100, 5) fails io.Error { reason: :changed, .. }
  var scan = Scan(file, 0, 100)
  expect scan.next() fails io.Error { reason: :changed, .. }
}

test "the search for the last message looks past a long message" {
  first = notice(1, "")
  contents = first + notice(2, "x".repeat(3 * tail_bytes))
  file = file_of(contents)
  expect read_tail(file, contents.size).last?.end == contents.size
  expect read_tail(file, contents.size, up_to: 1).last?.end == first.size
  expect read_tail(file, contents.size, up_to: 0).last is none
}

test "a quoted message at the edge of the tail is neither the last nor the highest" {
  forged = notice(99, "")
  contents = notice(1, concat([forged, "x".repeat(tail_bytes - forged.size - 2)]))
  expect contents.last_items(tail_bytes).starts_with(forged)
  tail = read_tail(file_of(contents), contents.size)
  expect tail.last?.header.number == 1 and tail.highest_near == 0
}

test "a number that's out of order counts if it starts less than 8 KiB from the end" {
  distance = each(8191, 8192)
  repaired = notice(43, "")
  filler = distance - repaired.size - notice(8, "x".repeat(1000)).size + 1000
  contents = concat([notice(1, ""), repaired, notice(8, "x".repeat(filler))])
  expect contents.last_items(distance).starts_with(repaired)
  expect read_tail(file_of(contents), contents.size).highest_near
    == if distance < 8192 { 43 } else { 8 }
}
