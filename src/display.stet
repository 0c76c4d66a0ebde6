// What the commands print.
import printf
import time
import ./collector
import ./compaction { Report }
import ./message { Header, Parcel }
import ./shelf { Shelf, Waiting }
import ./tally { Tally }

fn timestamp(moment: Moment) -> Text { time.Timestamp.of(moment).format_fixed(0) }

pub fn receipt(header: Header) -> Text { "#{header.number} {header.event.subject()}" }

// The body is indented, so that none of its lines can pass for a heading.
pub fn full_text(header: Header, body: [u8]) -> Text {
  var text = "{receipt(header)} ({timestamp(header.sent)})\n"
  for line in body.utf8_lossy().lines() {
    safe = line.split('\t').map(cell => printf.replace_control_chars(cell)).join("\t")
    text.add("    {safe}\n")
  }

  text
}

// A line for each waiting parcel, in the order that they arrived.
pub fn waiting_lines(shelf: Shelf) -> List<Text> {
  in_order = shelf.parcels.entry_list().sorted_by(entry => entry.value.first_at)
  in_order.map(entry => waiting_line(entry.key, entry.value))
}

fn waiting_line(parcel: Parcel, waiting: Waiting) -> Text {
  reminders = waiting.reminders.with_noun("reminder", "reminders")
  "{parcel} since {timestamp(waiting.since)}, {reminders}"
}

// `waited` is none if the mark is all that's left of the parcel's messages.
pub fn log_line(parcel: Parcel, waited: Waiting?, collected: Moment, mark_body: [u8]) -> Text {
  // Whatever the body is, this is one line, with no other ASCII control character.
  claim result.ends_with("\n")
  claim every at in 0..result.size - 1 { result[at] >= ' ' and result[at] != 127 }

  var line =
    waited.map(waiting => waiting_line(parcel, waiting)) else "{parcel} since unknown, 0 reminders"
  line.add(", collected {timestamp(collected)}")
  if collector.named_in(mark_body) is some(name) { line.add(" by {name}") }
  printf.replace_control_chars(line) + "\n"
}

pub fn report_lines(report: Report, mailbox_path: Str) -> List<Text> {
  var lines: List<Text> = ["kept: {counts(report.kept)}"]
  if report.caught_up != (Tally {}) { lines.push("caught up: {counts(report.caught_up)}") }
  lines.push("retired: {counts(report.retired)}")
  if report.history_path is some(path) { lines.push("history: {path}") }
  if report.is_emptied { lines.push("emptied: {mailbox_path}") }
  lines
}

fn counts(tally: Tally) -> Text {
  notices = tally.notices.with_noun("notice", "notices")
  reminders = tally.reminders.with_noun("reminder", "reminders")
  marks = tally.marks.with_noun("mark", "marks")
  text = "{notices}, {reminders}, {marks} ({tally.message_bytes.with_noun("byte", "bytes")})"
  if tally.unreadable_bytes == 0 { return text }
  "{text}, and {tally.unreadable_bytes.with_noun("unreadable byte", "unreadable bytes")}"
}

pub fn warn_of_unreadable(path: Str, bytes: Size) {
  if bytes > 0 {
    Log.line("mailroom: {path}: bytes that aren't an intact message: {bytes}")
  }
}

pub fn warn_of_skipped(path: Str) {
  Log.line("mailroom: {path}: skipped, since no compaction gives that name")
}
