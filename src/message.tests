import zone

fn sample_header() -> Header {
  Header { number: 7, sent: Moment.from_seconds(1_803_891_600), event: :notice("P-17") }
}

fn sample() -> List<u8> { encode(sample_header(), "Shelf 4\nFrom Acme Ltd\n") }

test "the stored form of a message" {
  expect sample().utf8() == """
    From mailroom Mon Mar  1 09:00:00 2027
    X-Mailroom: 8c46eb2e 23 7 2027-03-01T09:00:00.000Z notice P-17
    Date: Mon, 01 Mar 2027 09:00:00 GMT
    From: mailroom
    Subject: Parcel P-17 has arrived

    Shelf 4
    >From Acme Ltd


    """
}

test "a separator has the date in the form that mail programs expect" (sent: Moment) {
  expect separator_line(sent) == zone.format("From mailroom %a %b %e %T %Y", sent).bytes
}

test "a message reads back exactly, whatever follows it" (
  number: Size,
  event: Event,
  body: List<u8>,
  rest: List<u8>,
) {
  header = Header { ..sample_header(), number, event }
  bytes = encode(header, body)
  expect bytes.size >= min_bytes

  text = bytes + rest
  expect decode(text) is some(found)
    and found.header == header
    and found.body(text) == body
    and found.size == bytes.size
}

test "a message that's cut short is refused" {
  bytes = sample()
  for size in 0..bytes.size { expect decode(bytes[..size]) is none }
}

test "a message with any one byte changed is refused" {
  var bytes = sample()
  for at, original in sample() {
    for value in 0..256 {
      bytes[at] = u8(value)
      expect (decode(bytes) is none) == (value != original)
    }

    bytes[at] = original
  }
}

test "a message with a date beyond the years 0 to 9999 still reads back" {
  sent = Moment.from_ms(each(time.min_millis - 1, time.max_millis + 1, 2 * time.max_millis))
  bytes = encode(Header { ..sample_header(), sent }, "body")
  expect decode(bytes) is some(found) and found.size == bytes.size
}

fn with_checksum_mended(text: [u8]) -> List<u8> {
  at = (text.find_bytes(field_name) else panic("it has no checksum")) + field_name.size
  (before, after) = (text[..at], text[at + checksum_digits..])
  concat([before, checksum(before, after), after])
}

test "even with a good checksum, a message needs its separator and its last line break" {
  expect decode(with_checksum_mended(sample().replace("Shelf", "Floor"))) is not none
  expect decode(with_checksum_mended(sample()[1..])) is none
  expect decode(with_checksum_mended(sample().replace("Ltd\n\n", "Ltd\n>"))) is none
}
