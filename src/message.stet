// One message, and its bytes in a mailbox:
//
//     From mailroom Mon Mar  1 09:00:00 2027
//     X-Mailroom: CHECKSUM BODY-SIZE NUMBER TIME notice P-17
//     Date: Mon, 01 Mar 2027 09:00:00 GMT
//     From: mailroom
//     Subject: Parcel P-17 has arrived
//
//     The quoted body, and then an empty line.
//
// The checksum covers every byte but its own. Date, From and Subject are only for mail programs.
part proofs/message

import crc
import time
import ./quoting { is_separator_at }

pub type Parcel = Text
  where not it.is_empty() and it.bytes.all(byte => '!' <= byte <= '~'),
    "must be ASCII letters, digits or punctuation"

pub type Event = notice(Parcel) | reminder(Parcel) | collected(Parcel) | compacted

// Numbers rise through a mailbox. Unlike offsets, they don't change when it's compacted.
pub data Header { number: Size, sent: Moment, event: Event }

// Its offsets are in the text that it was decoded from.
pub type Message {
  pub readonly header: Header,
  pub readonly size: Size,
  body_at: Size,
  body_end: Size,
}
  claim @body_at <= @body_end < @size

pub const min_bytes = 150  // No message is shorter.

const field_name = "X-Mailroom: "
const checksum_digits = 8

pub fn Event.subject(self) -> Text {
  claim is_one_line(result)

  match self {
    :notice(parcel) => "Parcel {parcel} has arrived"
    :reminder(parcel) => "Parcel {parcel} is still waiting"
    :collected(parcel) => "Parcel {parcel} was collected"
    :compacted => "This mailbox was compacted"
  }
}

pub fn Event.is_about(self, parcel: Parcel) -> Bool {
  match self {
    :notice(about) | :reminder(about) | :collected(about) => about == parcel
    :compacted => false
  }
}

fn Event.words(self) -> Text {
  claim is_one_line(result)
  claim parse_event(result) == self

  match self {
    :notice(parcel) => "notice {parcel}"
    :reminder(parcel) => "reminder {parcel}"
    :collected(parcel) => "collected {parcel}"
    :compacted => "compacted"
  }
}

fn parse_event(words: [u8]) -> Event? {
  if words == "compacted".bytes { return :compacted }
  (kind, rest) = (try words.utf8()).cut(' ')
  parcel = try Parcel.of(try rest)
  match kind {
    "notice" => :notice(parcel)
    "reminder" => :reminder(parcel)
    "collected" => :collected(parcel)
    else => none
  }
}

pub fn Message.body(self, text: [u8]) -> List<u8> {
  require text.size >= @size

  quoting.unquote(text[@body_at..@body_end])
}

// What follows a body, so that the message ends in an empty line.
fn ending(body: [u8]) -> Str {
  if body.is_empty() or body.ends_with("\n") { "\n" } else { "\n\n" }
}

fn checksum(before: [u8], after: [u8]) -> Text {
  claim result.size == checksum_digits
  claim every byte in result { byte > ' ' }

  crc.crc32c(crc.crc32c(0, before), after).hex(checksum_digits)
}

// Rearranges "Mon, 01 Mar 2027 09:00:00 GMT", since a proof can't tell what `zone.format` writes.
fn separator_line(sent: Moment) -> List<u8> {
  claim result.size == 38 and result.starts_with("From ") and is_one_line(result)

  var date = time.format_http(sent).into_bytes()
  if date[5] == '0' { date[5] = ' ' }
  (weekday, day, month, year, clock) =
    (date[..3], date[4..7], date[7..11], date[11..16], date[16..25])
  concat(["From mailroom ", weekday, month, day, clock, year])
}

fn Header.words(self) -> Text {
  claim is_one_line(result)
  claim if has_four_digit_year(@sent) { parse_header(result) == self } by {
    number_reads_back(@number, 0)
    rest = time.format(@sent) + " " + @event.words()
    cuts_at(result, decimal(@number), ' ', rest)
    cuts_at(rest, time.format(@sent), ' ', @event.words())
  }

  "{@number} {time.format(@sent)} {@event.words()}"
}

fn Header.mail_fields(self) -> Text {
  claim has_no_separator(result) and is_paragraph(result)

  "Date: {time.format_http(@sent)}\nFrom: mailroom\nSubject: {@event.subject()}\n\n"
}

pub fn encode(header: Header, body: [u8]) -> List<u8> {
  // Whatever the label and the body are, its only separator is its first line, and the next
  // message will start on a line of its own.
  claim every at in 0..result.size { is_separator_at(result, at) == (at == 0) }
  claim result.ends_with("\n")
  claim result.size >= min_bytes

  // All of it reads back, as one message.
  claim if has_four_digit_year(header.sent) {
    decode(result) is some(found)
      and found.size == result.size
      and found.header == header
      and found.body(result) == body
  }

  quoted_body = quoting.quote(body)
  (first_line, words, fields) = (separator_line(header.sent), header.words(), header.mail_fields())
  before = concat([first_line, "\n", field_name])
  after = concat([" {quoted_body.size} {words}\n", fields, quoted_body, ending(quoted_body)])
  text = concat([before, checksum(before, after), after])

  proof {
    parts = Parts { first_line, words, fields, quoted_body, sum: checksum(before, after) }
    quoting.no_line_is_a_separator(body)
    has_one_separator(text, parts)
    quoting.quoting_loses_nothing(body)
    if has_four_digit_year(header.sent) { decodes(text, parts, before, after) }
  }

  text
}

// Returns the message that `text` begins with, or none if it doesn't begin with an intact one.
pub fn decode(text: [u8]) -> Message? {
  claim if result is some(found) {
    text.starts_with("From ") and text.get(found.size - 1) == '\n'
  }

  if not text.starts_with("From ") { return none }
  field_at = (try text.find('\n')) + 1
  field = try text[field_at..].cut('\n').0.strip_prefix(field_name)
  (stated_checksum, some(after_checksum)) = field.cut(' ') else return none
  (body_size, some(header)) = after_checksum.cut(' ') else return none

  body_at = (try text.find_bytes("\n\n")) + 2
  body_end = body_at + try parse_size(body_size)
  quoted_body = try text.slice(body_at, body_end)
  bytes = try text.slice(0, body_end + ending(quoted_body).size)
  if not bytes.ends_with("\n") { return none }

  checksum_at = field_at + field_name.size
  after = try bytes.slice(checksum_at + checksum_digits, bytes.size)
  if stated_checksum != checksum(bytes[..checksum_at], after).bytes { return none }

  Message { header: try parse_header(header), size: bytes.size, body_at, body_end }
}

fn parse_header(words: [u8]) -> Header? {
  (number, some(after_number)) = words.cut(' ') else return none
  (sent, some(event)) = after_number.cut(' ') else return none
  Header {
    number: try parse_size(number),
    sent: try time.parse(sent),
    event: try parse_event(event),
  }
}

pub fn parse_size(digits: [u8]) -> Size? { Size.of(try digits.parse_digits(10)) }

// The time library's claims stop at these years.
pub spec fn has_four_digit_year(sent: Moment) -> Bool {
  time.min_millis <= sent.ms() <= time.max_millis
}
