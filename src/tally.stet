// Counts entries for a report.
import ./entries { Entry }

// A compaction's own record isn't counted.
pub data Tally {
  notices: Int = 0,
  reminders: Int = 0,
  marks: Int = 0,
  message_bytes: Size = 0,
  unreadable_bytes: Size = 0,
}

pub fn Tally.count(edit self, entry: Entry) {
  header = entry.header() else {
    @unreadable_bytes = with_entry(@unreadable_bytes, entry)
    return
  }

  match header.event {
    :notice(_) => @notices += 1
    :reminder(_) => @reminders += 1
    :collected(_) => @marks += 1
    :compacted => return
  }

  @message_bytes = with_entry(@message_bytes, entry)
}

fn with_entry(bytes: Size, entry: Entry) -> Size {
  Size.of(bytes + entry.size()) else panic("a tally counts each of one file's entries once")
}
