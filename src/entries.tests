import system { FakeDisk }

with Fs, Disk, FileInfo, FileControl = FakeDisk.new()

fn notice(number: Size, body: [u8]) -> List<u8> {
  message.encode(Header { number, sent: Moment.epoch(), event: :notice("P") }, body)
}

fn file_of(contents: [u8]) -> io.File {
  io.save("box", contents)
  io.open("box")
}

// Returns the intact messages' numbers, and checks that the entries add up to the file.
fn scanned_numbers(contents: [u8]) -> List<Size> {
  file = file_of(contents)
  var numbers = List<Size>(), joined = List<u8>(), scan = Scan(file, 0, contents.size)
  while scan.next() is some(entry) {
    expect entry.at == joined.size
    joined.extend(scan.bytes())
    if entry.header() is some(header) { numbers.push(header.number) }
  }

  expect joined == contents
  numbers
}

type BodyPart = from | mark | newline | carriage_return | whole_message

fn BodyPart.bytes(self) -> List<u8> {
  match self {
    :from => "From ".bytes
    :mark => ">".bytes
    :newline => "\n".bytes
    :carriage_return => "\r".bytes
    :whole_message => notice(99, "forged")
  }
}

test "no body splits its notice" (parts: List<BodyPart>) {
  body = parts.flat_map(part => part.bytes())
  expect scanned_numbers(notice(1, body) + notice(2, body)) == [1, 2]
}

test "a delivery that was cut short doesn't harm its neighbors" {
  torn = notice(2, "lost\n")
  for size in 0..torn.size - 1 {
    expect scanned_numbers(concat([notice(1, "a"), torn[..size]])) == [1]
    expect scanned_numbers(concat([notice(1, "a"), torn[..size], "\n", notice(3, "c")])) == [1, 3]
  }
}

test "a separator is found where it spans two reads" {
  overhead = notice(1, "").size
  for power in 12..=18 {
    for short_by in 0..16 {
      body = List.filled((1 << power) - overhead - short_by, u8('x'))
      expect scanned_numbers(notice(1, body) + notice(2, "")) == [1, 2]
    }
  }
}

test "a file that has been cut is reported" {
  file = file_of("short")
  expect Scan(file, 100, 5) fails io.Error { reason: :changed, .. }
  var scan = Scan(file, 0, 100)
  expect scan.next() fails io.Error { reason: :changed, .. }
}

test "find_last looks past a long message" {
  first = notice(1, "")
  contents = first + notice(2, "x".repeat(3 * first_window_bytes))
  file = file_of(contents)
  expect find_last(file, contents.size)?.end == contents.size
  expect find_last(file, contents.size, highest: 1)?.end == first.size
  expect find_last(file, contents.size, highest: 0) is none
}

test "find_last isn't fooled by a quoted message at the edge of its window" {
  forged = notice(99, "")
  contents = notice(1, concat([forged, "x".repeat(first_window_bytes - forged.size - 2)]))
  expect contents.last_items(first_window_bytes).starts_with(forged)
  expect find_last(file_of(contents), contents.size)?.header.number == 1
}

test "highest_near isn't fooled by a quoted message at the edge of its window" {
  forged = notice(99, "")
  contents = notice(1, concat([forged, "x".repeat(first_window_bytes - forged.size - 2)]))
  expect contents.last_items(first_window_bytes).starts_with(forged)
  expect highest_near(file_of(contents), contents.size) == 0
}
