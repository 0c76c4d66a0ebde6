// The command line of mailroom.
must only panic explicitly

import cli
import io
import system
import time
import ./collector { Collector }
import ./compaction
import ./delivery
import ./display
import ./lookup
import ./mailbox { Department, Mailbox, Name }
import ./message { Header, Parcel }
import ./numbering
import ./permissions
import ./readers
import ./search { Period }

// Keeps each department's parcel notices in one mailbox file.
data Options {
  room: cli.File?,  // the folder that holds the mailboxes (default: the current one)
  wait: Duration?,  // give up after waiting this long for a lock (default: keep waiting)
  command: Command,
}

type Command =
  | deliver(department: Department, parcel: Parcel)  // add a notice, whose body is standard input
  | remind(department: Department, parcel: Parcel)  // add a reminder, whose body is standard input
  | collect(department: Department, parcel: Parcel, CollectOptions)  // mark a parcel as collected
  | list(department: Department)  // list the parcels that are waiting
  | read(department: Department, reader: Name)  // print the messages that are new to a reader
  | compact(department: Department, CompactOptions)  // move collected parcels to the history
  | trace(department: Department, parcel: Parcel)  // print all of a parcel's messages
  | log(department: Department, LogOptions)  // list the parcels that were collected

data CollectOptions {
  name: cli.AnyText?,  // record who took the parcel
}
  where name is none or parse_collector(name) is not none,
    "--by must be UTF-8 text that isn't blank and has no control character"

data CompactOptions {
  retire_unreadable: Bool,  // also move text that isn't an intact message
}

data LogOptions {
  from: time.Date?,  // leave out what was collected before this day, in UTC
  to: time.Date?,    // leave out what was collected after this day
} where not (from is some(first) and to is some(last) and first > last), "--from is after --to"

CollectOptions is cli.Cli { name as "--by NAME" }
CompactOptions is cli.Cli
LogOptions is cli.Cli { from as "--from DATE", to as "--to DATE" }
Options is cli.Cli { room as "--room FOLDER", command as "COMMAND" }

// Lookups open the room only to read, so that it refuses any change.
type Access = to_read | to_edit

const exit_failed: u8 = 1
const exit_not_waiting: u8 = 3
const exit_no_record: u8 = 3
const exit_try_again: u8 = 75  // EX_TEMPFAIL, which mail systems know

// Nothing else changes a file, so a new command can't go round the claims on these.
claim never uses files except [
  files.read,
  io.Folder.open_to_edit,
  Mailbox.settled_size,
  Mailbox.take_turn,
  delivery.append,
  compaction.compact,
  readers.print_unread,
]

claim before acknowledge(header) { delivery.append returned header }

// A notice's or a reminder's body is all of standard input, as it came.
claim before delivery.append(_, _, event, body) {
  event is :collected(_) or io.read_stdin returned body
}

fn parse_collector(argument: cli.AnyText?) -> Collector? {
  collector.parse(system.raw_name_bytes((try argument).text()))
}

fn acknowledge(header: Header) { Console.print(display.receipt(header)) }

fn list(box: Mailbox) {
  survey = box.snapshot().survey()
  for line in display.waiting_lines(survey.shelf) { Console.print(line) }
  display.warn_of_unreadable(box.path(), survey.tally.unreadable_bytes)
}

fn compact(box: Mailbox, options: CompactOptions) {
  report = compaction.compact(box, options.retire_unreadable)
  for line in display.report_lines(report, box.path()) { Console.print(line) }
  display.warn_of_unreadable(box.path(), report.kept.unreadable_bytes)
}

fn Options.open(self, department: Department, access: Access) -> Mailbox {
  path = @room?.path() else "."
  room = match access {
    :to_read => io.Folder.open_to_read(path)
    :to_edit => io.Folder.open_to_edit(path)
  }

  Mailbox { room, department, wait: @wait else forever }
}

fn run(options: Options) {
  match options.command {
    :deliver(department, parcel) => {
      acknowledge(delivery.deliver(options.open(department, :to_edit), parcel, io.read_stdin()))
    }
    :remind(department, parcel) => {
      acknowledge(delivery.remind(options.open(department, :to_edit), parcel, io.read_stdin()))
    }
    :collect(department, parcel, choices) => {
      box = options.open(department, :to_edit)
      acknowledge(delivery.collect(box, parcel, parse_collector(choices.name)))
    }
    :list(department) => list(options.open(department, :to_edit))
    :compact(department, choices) => compact(options.open(department, :to_edit), choices)
    :read(department, reader) => {
      box = options.open(department, :to_edit)
      display.warn_of_unreadable(box.path(), readers.print_unread(box, reader))
    }
    :trace(department, parcel) => lookup.print_trace(options.open(department, :to_read), parcel)
    :log(department, days) => {
      period = Period { from: days.from, to: days.to }
      lookup.print_log(options.open(department, :to_read), period)
    }
  }
}

pub fn main() -> u8 {
  options = cli.read<Options>("mailroom") catch e { return cli.report(e) }
  run(options) catch failure {
    return match failure {
      delivery.NotWaiting(e) =>
        io.report(exit_not_waiting, "mailroom: parcel {e.parcel} isn't waiting")
      lookup.NoRecord(e) =>
        io.report(exit_no_record, "mailroom: no record of parcel {system.unquoted_line(e.parcel)}")
      readers.LostPlace(e) => io.report(
        exit_failed,
        "mailroom: {e.path} isn't a place in this mailbox; remove it to read from the start",
      )
      numbering.DamagedRecord(e) => io.report(
        exit_failed,
        "mailroom: {e.path} is damaged, and nothing else gives the last number that was used",
      )
      permissions.NotKept(e) => io.report(exit_failed, "mailroom: {e}")
      io.Error(e) if e.reason is :busy => io.report(exit_try_again, "mailroom: {e}")
      io.Error(e) => io.report(exit_failed, "mailroom: {e}")
    }
  }

  0
}
