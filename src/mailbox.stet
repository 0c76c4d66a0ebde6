// A department's mailbox, in the mailroom's folder.
//
// A mailbox file is only appended to, by a writer that holds its exclusive flock. So the bytes
// that it had between two writers' turns never change, and can be read without the lock.
import crc
import io
import ./entries { Scan, is_boundary }
import ./pieces { reads_as }
import ./shelf { Shelf }
import ./tally { Tally }

// The name of a department or a reader. It becomes part of a file's name.
pub type Name = Text where is_name(it), "must be one word with no slash, and not begin with a dot"

// A file's name has at most 255 bytes, and a draft's adds 7 to this.
pub type Department = Name where it.size <= 248, "must be at most 248 bytes"

// Paths are relative to `room`, which follows no links, since others may be able to write there.
// `wait` is how long to wait for each lock.
pub data Mailbox { room: io.Folder, department: Department, wait: Duration }

// An open mailbox or history file, as far as a size that it had while nobody was writing to it. It
// can still be read after the file has been renamed or replaced.
pub data Snapshot { file: io.File, size: Size }

// What a pass over a whole snapshot found, and a checksum of the bytes that it read.
pub data Survey { shelf: Shelf, tally: Tally = Tally {}, highest: Size = 0, checksum: u32 = 0 }

fn is_name(text: Str) -> Bool {
  not text.is_empty()
    and not text.starts_with(".")
    and not text.chars.any(char => char == '/' or char.is_space() or char.is_unsafe_to_print())
}

pub fn Mailbox.path(self) -> Text { "{@department}.mbox" }

// Opens a folder of data about this mailbox, and makes it unless the department is a typo.
pub fn Mailbox.open_side_folder(self, path: Str) -> io.Folder {
  if not @room.exists(@path()) { fail @room.error(@path(), :missing) }
  @room.make_folders(path)
  @room.subfolder(path)
}

// The caller has to sync the file first. A durable rename would do that too, but it skips a file
// that it can't open again.
pub fn Mailbox.rename_in_room(self, from: Str, to: Str) {
  claim never uses files except [io.Folder.rename, io.Folder.sync]
  claim before io.Folder.rename(folder, name, new_name, _, into) {
    identical(folder, @room) and name == from and new_name == to and into is none
  }

  claim if succeeds {
    io.Folder.rename returned _
      and after io.Folder.rename(_, _, _, _, _) returned _ { io.Folder.sync(@room, "") returned _ }
  }

  @room.rename(from, to, durable: false)
  @room.sync()
}

// Waits for the right to append, and keeps it until the result is dropped. If the file is replaced
// during the wait, the appender lets go of the old one, and waits for the one that has the name.
pub fn Mailbox.take_turn(self) -> io.Appender { @room.open_appender(@path(), wait: @wait) }

pub fn Mailbox.is_current(self, file: io.File) -> Bool { @has_file(@path(), file) }

pub fn Mailbox.has_file(self, path: Str, file: io.File) -> Bool {
  @room.stat(path) is some(named) and named.is_same_file(file.stat())
}

pub fn Mailbox.snapshot(self) -> Snapshot {
  claim if succeeds { Mailbox.settled_size(_, result.file) returned result.size }

  file = @room.open(@path())
  size = @settled_size(file)
  Snapshot { file, size }
}

// The file's size at a moment when nobody is writing to it.
pub fn Mailbox.settled_size(self, file: io.File) -> Size {
  claim before io.File.size(_) {
    io.File.lock(file) returned _ and io.File.unlock never called
  }

  claim if succeeds { io.File.size(file) returned result }

  file.lock(@wait, shared: true)
  size = file.size()
  file.unlock()
  size
}

pub spec fn holds_no_file_lock() -> Bool {
  after io.File.lock(file, _, _) returned _ { io.File.unlock(file) returned _ }
}

pub spec fn Snapshot.holds(self, contents: [u8]) -> Bool {
  contents.size == @size and reads_as(@file, contents)
}

pub fn Snapshot.survey(self) -> Survey {
  claim never uses files except [files.read]
  claim every contents: List<u8> {
    if succeeds and @holds(contents) { result.shelf.was_told_of(contents, @size) }
  }

  var survey = Survey { shelf: Shelf.new() }, scan = Scan(@file, 0, @size)
  while scan.next() is some(entry) {
    // The shelf is told of the messages in order.
    invariant survey.shelf.last_at < scan.at
    invariant every contents: List<u8> {
      if @holds(contents) {
        scan.follows(contents)
          and is_boundary(contents, scan.at)
          and survey.shelf.was_told_of(contents, scan.at)
      }
    }

    survey.checksum = crc.crc32c(survey.checksum, scan.bytes())
    survey.tally.count(entry)
    if entry.header() is some(header) {
      survey.shelf.record(entry.at, header.event, header.sent)
      survey.highest = max(survey.highest, header.number)
    }
  }

  survey
}
