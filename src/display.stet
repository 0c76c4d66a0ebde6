// What the commands print.
import printf
import time
import ./compaction { Report }
import ./message { Header }
import ./shelf { Shelf }
import ./tally { Tally }

fn timestamp(moment: Moment) -> Text { time.Timestamp.of(moment).format_fixed(0) }

pub fn receipt(header: Header) -> Text { "#{header.number} {header.event.subject()}" }

// The body is indented, so that none of its lines can pass for a heading.
pub fn full_text(header: Header, body: [u8]) -> Text {
  var text = "{receipt(header)} ({timestamp(header.sent)})\n"
  for line in body.utf8_lossy().lines() {
    safe = line.split('\t').map(cell => printf.replace_control_chars(cell)).join("\t")
    text.add("    {safe}\n")
  }

  text
}

// A line for each waiting parcel, in the order that they arrived.
pub fn waiting_lines(shelf: Shelf) -> List<Text> {
  shelf.parcels.entry_list().sorted_by(entry => entry.value.first_at).map(entry => {
    reminders = entry.value.reminders.with_noun("reminder", "reminders")
    "{entry.key} since {timestamp(entry.value.since)}, {reminders}"
  })
}

pub fn report_lines(report: Report) -> List<Text> {
  var lines: List<Text> = ["kept: {counts(report.kept)}"]
  if report.caught_up != (Tally {}) { lines.push("caught up: {counts(report.caught_up)}") }
  lines.push("retired: {counts(report.retired)}")
  if report.history_path is some(path) { lines.push("history: {path}") }
  lines
}

fn counts(tally: Tally) -> Text {
  notices = tally.notices.with_noun("notice", "notices")
  reminders = tally.reminders.with_noun("reminder", "reminders")
  marks = tally.marks.with_noun("mark", "marks")
  text = "{notices}, {reminders}, {marks} ({tally.message_bytes.with_noun("byte", "bytes")})"
  if tally.unreadable_bytes == 0 { return text }
  "{text}, and {tally.unreadable_bytes.with_noun("unreadable byte", "unreadable bytes")}"
}

pub fn warn_of_unreadable(path: Str, bytes: Size) {
  if bytes > 0 {
    Log.line("mailroom: {path}: bytes that aren't an intact message: {bytes}")
  }
}

pub fn warn_of_skipped(path: Str) {
  Log.line("mailroom: {path}: skipped, since no compaction gives that name")
}
