// Writes a compaction's new files, from the mailbox's entries and a record of its own.
import crc
import file_changes { Writer }
import io
import ./entries { Entry, Scan, header_at, is_boundary }
import ./history { Staged }
import ./mailbox { Snapshot, Survey }
import ./message { Header }
import ./pieces { reads_as }
import ./tally { Tally }

// What stays in the mailbox. Unreadable text may be the damaged notice of an uncollected parcel, so
// it leaves only if the operator asks.
pub data Plan { survey: Survey, retires_unreadable: Bool }

// Whether the entry at this offset has to stay, going by the mailbox's bytes alone.
spec fn must_stay(contents: [u8], at: Int, retires_unreadable: Bool) -> Bool {
  opaque

  header = header_at(contents, at) else return not retires_unreadable
  match header.event {
    :notice(parcel) | :reminder(parcel) => every later in at + 1..contents.size {
      header_at(contents, later)?.event != :collected(parcel)
    }
    :collected(_) | :compacted => false
  }
}

// No message that starts before `end` has to stay.
pub spec fn has_nothing_to_keep(contents: [u8], end: Int, retires_unreadable: Bool) -> Bool {
  every at in 0..end {
    header_at(contents, at) is none or not must_stay(contents, at, retires_unreadable)
  }
}

// No notice, reminder or mark starts between these offsets.
pub spec fn has_only_records(contents: [u8], start: Int, end: Int) -> Bool {
  every at in start..end {
    if header_at(contents, at) is some(header) { header.event is :compacted }
  }
}

// The last entry that was copied ended at this offset, or none has been, and it's the start.
spec fn has_copied_to(at: Int, start: Int) -> Bool {
  (copy_entry never called and at == start)
    or (last copy_entry(entry: latest) returned _ and latest.end == at)
}

fn Plan.keeps(self, entry: Entry) -> Bool {
  claim every contents: List<u8> {
    if @survey.shelf.was_told_of(contents, contents.size)
        and entry.intact?.header == header_at(contents, entry.at) {
      result == must_stay(contents, entry.at, @retires_unreadable)
    }
  }

  claim if result { entry.intact?.header.event != :compacted }

  header = entry.header() else return not @retires_unreadable
  @survey.shelf.needs(entry.at, header.event)
}

// Writes each entry to one of the two files, and returns what was kept and what was retired.
pub fn sort_into(staged: Staged, snapshot: Snapshot, plan: Plan) -> (Tally, Tally) {
  claim never uses files except [file_changes.write_from, sort_entries]
  claim before sort_entries(source, rule, draft, pending) {
    identical(source, snapshot)
      and identical(rule, plan)
      and draft.name == staged.draft.name
      and pending.name == staged.pending.name
  }

  // Making a writer cuts the file.
  claim before file_changes.write_from(_, _, _) { sort_entries never called }
  claim if succeeds { sort_entries returned _ and sort_entries.calls.size == 1 }

  var tallies = (Tally {}, Tally {})
  file_changes.write_from(staged.draft, 0, draft => {
    file_changes.write_from(staged.pending, 0, pending => {
      tallies = sort_entries(snapshot, plan, edit draft, edit pending)
    })
  })

  tallies
}

fn sort_entries(
  snapshot: Snapshot,
  plan: Plan,
  edit draft: Writer,
  edit pending: Writer,
) -> (Tally, Tally) {
  claim never uses files except [files.read, copy_entry]

  // It copies all of the snapshot, once and in order.
  claim before copy_entry(entry, _, _, _) { has_copied_to(entry.at, 0) }
  claim if succeeds { has_copied_to(snapshot.size, 0) }

  // Each entry goes whole to the draft if it has to stay, and otherwise to the history.
  claim before copy_entry(entry, bytes, writer, _) {
    every contents: List<u8> {
      if snapshot.holds(contents) and plan.survey.shelf.was_told_of(contents, snapshot.size) {
        stays = must_stay(contents, entry.at, plan.retires_unreadable)
        entry.is_in(contents)
          and bytes == contents[entry.at..entry.end]
          and writer.name == if stays { old draft.name } else { old pending.name }
      }
    }
  }

  // If it counts nothing as kept, no message had to stay.
  claim every contents: List<u8> {
    if succeeds
        and result.0 == (Tally {})
        and snapshot.holds(contents)
        and plan.survey.shelf.was_told_of(contents, snapshot.size) {
      has_nothing_to_keep(contents, snapshot.size, plan.retires_unreadable)
    }
  }

  var kept = Tally {}, retired = Tally {}, checksum: u32 = 0
  var scan = Scan(snapshot.file, 0, snapshot.size)
  while scan.next() is some(entry) {
    invariant identical(scan.file, snapshot.file) and has_copied_to(scan.at, 0)
    invariant draft.name == old draft.name and pending.name == old pending.name
    invariant every contents: List<u8> {
      if snapshot.holds(contents) { scan.follows(contents) and is_boundary(contents, scan.at) }
    }

    invariant every contents: List<u8> {
      if kept == (Tally {})
          and snapshot.holds(contents)
          and plan.survey.shelf.was_told_of(contents, snapshot.size) {
        has_nothing_to_keep(contents, scan.at, plan.retires_unreadable)
      }
    }

    checksum = crc.crc32c(checksum, scan.bytes())
    if plan.keeps(entry) {
      copy_entry(entry, scan.bytes(), edit draft, edit kept)
      prove kept != (Tally {})
    } else {
      copy_entry(entry, scan.bytes(), edit pending, edit retired)
    }
  }

  // A notice that has been repaired since the survey isn't on the shelf, and would be retired.
  if checksum != plan.survey.checksum { fail snapshot.file.error(:changed) }

  (kept, retired)
}

// Adds the run's own record, "This mailbox was compacted". It carries the last number that was
// used, so that numbering goes on even if the message with that number was retired.
pub fn add_record(target: io.File, number: Size, history_path: Str) {
  claim never uses files except [files.read, io.File.add]
  claim if succeeds {
    any message.encode(header, _) returned record {
      header.number == number
        and header.event is :compacted
        and any io.File.add(file, added) returned _ {
          identical(file, target) and added.ends_with(record)
        }
    }
  }

  header = Header { number, sent: Clock.now(), event: :compacted }
  record = message.encode(header, "Finished messages were moved to {history_path}\n")
  target.add(concat([entries.missing_line_break(target, target.size()), record]))
}

// Adds the source's bytes from `start` to `end` to the end of the draft.
pub fn append_to(draft: io.File, source: io.File, start: Size, end: Size, edit tally: Tally) {
  claim never uses files except [files.read, file_changes.write_from, copy_entries]
  claim before file_changes.write_from(file, at, _) {
    identical(file, draft) and io.File.size(draft) returned at and copy_entries never called
  }

  claim if succeeds {
    copy_entries(source, start, end) returned _ and copy_entries.calls.size == 1
  }

  file_changes.write_from(draft, draft.size(), writer => {
    copy_entries(source, start, end, edit writer, edit tally)
  })
}

fn copy_entries(source: io.File, start: Size, end: Size, edit writer: Writer, edit tally: Tally) {
  claim never uses files except [files.read, copy_entry]

  // It copies all of those bytes, once and in order.
  claim before copy_entry(entry, bytes, _, _) {
    has_copied_to(entry.at, start) and every contents: List<u8> {
      if contents.size == end and reads_as(source, contents) {
        bytes == contents[entry.at..entry.end]
      }
    }
  }

  claim if succeeds { has_copied_to(end, start) }

  // No message goes uncounted.
  claim if succeeds and tally == (Tally {}) {
    old tally == (Tally {}) and every contents: List<u8> {
      if contents.size == end and reads_as(source, contents) {
        has_only_records(contents, start, end)
      }
    }
  }

  var scan = Scan(source, start, end)
  while scan.next() is some(entry) {
    invariant identical(scan.file, source) and has_copied_to(scan.at, start)
    invariant every contents: List<u8> {
      if contents.size == end and reads_as(source, contents) { scan.follows(contents) }
    }

    invariant if tally == (Tally {}) {
      old tally == (Tally {}) and every contents: List<u8> {
        if contents.size == end and reads_as(source, contents) {
          has_only_records(contents, start, scan.at)
        }
      }
    }

    copy_entry(entry, scan.bytes(), edit writer, edit tally)
  }
}

fn copy_entry(entry: Entry, bytes: [u8], edit writer: Writer, edit tally: Tally) {
  claim never uses files except [Writer.add]
  claim writer.name == old writer.name
  claim if succeeds {
    Writer.add(_, bytes) returned _ and Writer.add.calls.size == 1
  }

  writer.add(bytes)
  tally.count(entry)
}
