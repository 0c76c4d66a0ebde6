// Helpers for tests that run the real main on a simulated machine.
import io
import time
import extra/mbox
import server/scenarios {
  CommandResult, main_host, read_file_bytes, remove_file, run_command, write_file,
}
import ./main as mailroom
import ./message { Event, Header }

pub fn with_mailroom(scene: fn()) { scenarios.run(mailroom.main, autostart: false, scene) }

// Runs a command that has to succeed, and returns what it printed.
pub fn output_of(arguments: Str, input: [u8] = []) -> Text {
  outcome = run_command(arguments, input)
  expect outcome == CommandResult { ..outcome, exit_code: 0 }
  outcome.stdout
}

pub fn run_all(commands: [Str]) {
  for command in commands { _ = output_of(command) }
}

// Leaves parcel A for a compaction to retire, and B for it to keep.
pub fn fill_mailbox(has_reminders: Bool = false) {
  run_all(["deliver sales A", "deliver sales B"])
  if has_reminders { run_all(["remind sales A", "remind sales B"]) }
  run_all(["collect sales A"])
}

// Leaves nothing for a compaction to keep, and ann at the end.
pub fn finish_all() {
  run_all(["deliver sales A", "collect sales A", "read sales ann"])
}

// Uses two numbers, and leaves the mailbox empty.
pub fn empty_mailbox() {
  run_all(["deliver sales A", "collect sales A", "compact sales"])
  expect stored().is_empty()
}

pub fn deliver_and_get_number() -> Int { numbers_in(output_of("deliver sales Z"))[0] }

pub fn each_lookup(parcel: Str) -> Text { each("trace sales {parcel}", "log sales") }

pub fn encoded(
  number: Size,
  event: Event,
  sent: Str = "1970-01-01T00:00:00Z",
  body: Str = "",
) -> List<u8> {
  message.encode(Header { number, sent: time.parse(sent) else panic("bad time"), event }, body)
}

pub fn stored(path: Str = "sales.mbox") -> List<u8> {
  read_file_bytes(path) else panic("the file is missing")
}

// Does what someone at a shell on the mailroom's machine might.
pub fn by_hand<T: Owned>(work: fn() -> T fails io.Error) -> T {
  main_host().run_function(() => work() catch e { panic("{e}") })
}

pub fn append_raw(text: [u8]) { write_file("sales.mbox", stored() + text) }

pub fn edit_file(path: Str, from: Str, to: Str) { write_file(path, stored(path).replace(from, to)) }

// The subjects in a file, according to an mbox reader that isn't ours.
pub fn subjects(path: Str = "sales.mbox") -> List<Text> {
  messages = mbox.parse(stored(path)) catch _ { panic("it isn't an mbox file") }
  messages.filter_map(found => {
    subject = try found.bytes.cut_bytes("\nSubject: Parcel ").1
    subject.cut('\n').0.utf8_lossy()
  })
}

// Reads as this reader, and returns the numbers of the messages that were shown.
pub fn unread(reader: Str) -> List<Int> { numbers_in(output_of("read sales {reader}")) }

pub fn numbers_in(printed: Str) -> List<Int> {
  printed.lines().filter_map(line => (try line.strip_prefix("#")).cut(' ').0.to_int())
}

pub fn history_paths() -> List<Text> {
  paths = main_host().edit_disk(disk => disk.files.keys())
  paths.filter(path => path.starts_with("history/sales/")).sorted()
}

pub fn archive_history() {
  for path in history_paths() { remove_file(path) }
}

pub fn history_subjects() -> List<Text> { history_paths().flat_map(path => subjects(path)) }
