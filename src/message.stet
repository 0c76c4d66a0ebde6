// One message, and its bytes in a mailbox:
//
//     From mailroom Mon Mar  1 09:00:00 2027
//     X-Mailroom: CHECKSUM BODY-SIZE NUMBER TIME notice P-17
//     Date: Mon, 01 Mar 2027 09:00:00 GMT
//     From: mailroom
//     Subject: Parcel P-17 has arrived
//
//     The quoted body, and then an empty line.
//
// The checksum covers every byte but its own. Date, From and Subject are only for mail programs.
import crc
import time
import ./quoting { is_separator_at }

pub type Parcel = Text
  where not it.is_empty() and it.bytes.all(byte => '!' <= byte <= '~'),
    "must be ASCII letters, digits or punctuation"

pub type Event = notice(Parcel) | reminder(Parcel) | collected(Parcel) | compacted

// Numbers rise through a mailbox. Unlike offsets, they don't change when it's compacted.
pub data Header { number: Size, sent: Moment, event: Event }

pub type Message { pub readonly header: Header, pub readonly bytes: [u8], quoted_body: [u8] }

pub const min_bytes = 150  // No message is shorter.

const field_name = "X-Mailroom: "
const checksum_digits = 8

pub fn Event.subject(self) -> Text {
  claim is_one_line(result)

  match self {
    :notice(parcel) => "Parcel {parcel} has arrived"
    :reminder(parcel) => "Parcel {parcel} is still waiting"
    :collected(parcel) => "Parcel {parcel} was collected"
    :compacted => "This mailbox was compacted"
  }
}

pub fn Event.is_about(self, parcel: Parcel) -> Bool {
  match self {
    :notice(about) | :reminder(about) | :collected(about) => about == parcel
    :compacted => false
  }
}

fn Event.words(self) -> Text {
  claim is_one_line(result)

  match self {
    :notice(parcel) => "notice {parcel}"
    :reminder(parcel) => "reminder {parcel}"
    :collected(parcel) => "collected {parcel}"
    :compacted => "compacted"
  }
}

fn parse_event(words: [u8]) -> Event? {
  if words == "compacted".bytes { return :compacted }
  (kind, rest) = (try words.utf8()).cut(' ')
  parcel = try Parcel.of(try rest)
  match kind {
    "notice" => :notice(parcel)
    "reminder" => :reminder(parcel)
    "collected" => :collected(parcel)
    else => none
  }
}

pub fn Message.body(self) -> List<u8> { quoting.unquote(@quoted_body) }

// What follows a body, so that the message ends in an empty line.
fn ending(body: [u8]) -> Str {
  if body.is_empty() or body.ends_with("\n") { "\n" } else { "\n\n" }
}

fn checksum(before: [u8], after: [u8]) -> Text {
  claim result.size == checksum_digits
  claim every byte in result { byte > ' ' }

  crc.crc32c(crc.crc32c(0, before), after).hex(checksum_digits)
}

// Rearranges "Mon, 01 Mar 2027 09:00:00 GMT", since a proof can't tell what `zone.format` writes.
fn separator_line(sent: Moment) -> List<u8> {
  claim result.size == 38 and result.starts_with("From ") and is_one_line(result)

  var date = time.format_http(sent).into_bytes()
  if date[5] == '0' { date[5] = ' ' }
  (weekday, day, month, year, clock) =
    (date[..3], date[4..7], date[7..11], date[11..16], date[16..25])
  concat(["From mailroom ", weekday, month, day, clock, year])
}

fn Header.words(self) -> Text {
  claim is_one_line(result)

  "{@number} {time.format(@sent)} {@event.words()}"
}

fn Header.mail_fields(self) -> Text {
  claim has_no_separator(result) and result.ends_with("\n\n")

  "Date: {time.format_http(@sent)}\nFrom: mailroom\nSubject: {@event.subject()}\n\n"
}

pub fn encode(header: Header, body: [u8]) -> List<u8> {
  // Whatever the label and the body are, its only separator is its first line, and the next
  // message will start on a line of its own.
  claim every at in 0..result.size { is_separator_at(result, at) == (at == 0) }
  claim result.ends_with("\n")
  claim result.size >= min_bytes

  quoted_body = quoting.quote(body)
  before = concat([separator_line(header.sent), "\n", field_name])
  field = " {quoted_body.size} {header.words()}\n"
  mail = concat([header.mail_fields(), quoted_body, ending(quoted_body)])
  after = concat([field, mail])

  proof {
    quoting.no_line_is_a_separator(body)
    joins_at_line_break(quoted_body, ending(quoted_body))
    joins_at_line_break(header.mail_fields(), quoted_body + ending(quoted_body))
    prove has_no_separator(mail)
    line = field_name + checksum(before, after) + field
    prove has_no_separator(line)
    joins_at_line_break(line, mail)
    follows_separator(separator_line(header.sent), line + mail)
    prove before + checksum(before, after) + after
      == separator_line(header.sent) + "\n" + (line + mail)
  }

  concat([before, checksum(before, after), after])
}

// Returns the message that `text` begins with, or none if it doesn't begin with an intact one.
pub fn decode(text: [u8]) -> Message? {
  field_at = (try text.find('\n')) + 1
  field = try text[field_at..].cut('\n').0.strip_prefix(field_name)
  (stated_checksum, some(after_checksum)) = field.cut(' ') else return none
  (body_size, some(header)) = after_checksum.cut(' ') else return none

  body_at = (try text.find_bytes("\n\n")) + 2
  body_end = body_at + try parse_size(body_size)
  quoted_body = try text.slice(body_at, body_end)
  bytes = try text.slice(0, body_end + ending(quoted_body).size)

  checksum_at = field_at + field_name.size
  after = try bytes.slice(checksum_at + checksum_digits, bytes.size)
  if stated_checksum != checksum(bytes[..checksum_at], after).bytes { return none }

  Message { header: try parse_header(header), bytes, quoted_body }
}

fn parse_header(words: [u8]) -> Header? {
  (number, some(after_number)) = words.cut(' ') else return none
  (sent, some(event)) = after_number.cut(' ') else return none
  Header {
    number: try parse_size(number),
    sent: try time.parse(sent),
    event: try parse_event(event),
  }
}

pub fn parse_size(digits: [u8]) -> Size? { Size.of(try digits.parse_digits(10)) }

spec fn is_one_line(text: [u8]) -> Bool {
  every byte in text { byte != '\n' }
}

spec fn has_no_separator(text: [u8]) -> Bool {
  every at in 0..text.size { not is_separator_at(text, at) }
}

proof fn joins_at_line_break(first: [u8], second: [u8]) {
  require has_no_separator(first), has_no_separator(second)
  require first.ends_with("\n") or second.starts_with("\n")
  claim has_no_separator(first + second)

  prove every at in 0..first.size + second.size { not is_separator_at(first + second, at) } by {
    prove not is_separator_at(first, at) and not is_separator_at(second, at - first.size)
  }
}

proof fn follows_separator(line: [u8], rest: [u8]) {
  require line.starts_with("From "), is_one_line(line), has_no_separator(rest)
  claim every at in 0..line.size + 1 + rest.size {
    is_separator_at(line + "\n" + rest, at) == (at == 0)
  } by {
    prove not is_separator_at(rest, at - line.size - 1)
  }
}
