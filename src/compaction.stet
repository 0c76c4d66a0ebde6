// Moves collected parcels' messages to the history folder, while deliveries go on.
//
// It sorts a snapshot into a draft and a history file with no lock on the mailbox. Whatever is
// appended meanwhile is copied to the draft as it is, the last of it under the lock.
import io
import ./copying { Plan, has_only_records, has_nothing_to_keep }
import ./entries { are_at_most, header_at, numbers_rise }
import ./history { History, Staged }
import ./mailbox { Mailbox, Snapshot, holds_no_file_lock }
import ./numbering
import ./permissions { were_seen_to_match }
import ./pieces { reads_as }
import ./saved_record
import ./tally { Tally }

// `caught_up` arrived during the run, and is in the mailbox along with `kept`.
pub data Report {
  kept: Tally = Tally {},
  retired: Tally = Tally {},
  caught_up: Tally = Tally {},
  history_path: Text? = none,
  is_emptied: Bool = false,
}

// A compaction that has sorted its snapshot into the staged files, and has yet to swap. `record` is
// the next saved record, if there's to be one.
type Run {
  box: read Mailbox,
  folder: read History,
  snapshot: read Snapshot,
  staged: read Staged,
  record: io.File?,
  keeps_nothing: Bool,
}

// What has arrived since the snapshot, and been added to the draft as far as offset `copied_to`.
type Arrivals { copied_to: Size? = none, tally: Tally = Tally {} }

// It locks once it's this close behind, or after this many tries if deliveries keep outrunning it.
const close_behind_bytes = 64 << 10
const max_unlocked_rounds = 8

pub fn compact(box: Mailbox, retires_unreadable: Bool) -> Report {
  // The copying pass asks a shelf that was told of exactly the messages that it copies.
  claim before copying.sort_into(_, snapshot, plan) {
    plan.retires_unreadable == retires_unreadable and every contents: List<u8> {
      if snapshot.holds(contents) { plan.survey.shelf.was_told_of(contents, snapshot.size) }
    }
  }

  // What it sorts doesn't end partway through a delivery, which the record would split.
  claim before copying.sort_into(_, snapshot, _) {
    Mailbox.settled_size(_, snapshot.file) returned snapshot.size
  }

  // It makes both long passes with no lock on the mailbox.
  claim before Snapshot.survey(_) { holds_no_file_lock() }
  claim before copying.sort_into(_, _, _) { holds_no_file_lock() }

  // The report says that the mailbox was emptied just if the draft that replaced it was cleared.
  claim if succeeds {
    if result.is_emptied {
      clear returned _ and Run.lock_and_swap returned true
    } else {
      clear never called
    }
  }

  // Nobody's parcel is waiting in a mailbox that's emptied: each notice and reminder has a mark.
  claim before clear(_) {
    any Mailbox.snapshot(_) returned snapshot {
      every contents: List<u8> {
        if snapshot.holds(contents) { is_all_collected(contents) }
      }
    }
  }

  // It takes its snapshot as the only compactor, once the last one's work is settled.
  claim before Mailbox.snapshot(_) { history.open(box) returned _ }
  claim never uses files except [
    files.read,
    history.open,
    Mailbox.snapshot,
    rewrite,
    History.settle,
    saved_record.discard_staged,
  ]

  folder = history.open(box)
  snapshot = box.snapshot()
  survey = snapshot.survey()
  has_work = survey.tally.marks > 0 or (retires_unreadable and survey.tally.unreadable_bytes > 0)
  if not has_work { return Report { kept: survey.tally } }

  plan = Plan { survey, retires_unreadable }
  report = rewrite(box, folder, snapshot, plan) catch e {
    // This gives the disk's space back. If it fails too, the next run settles.
    saved_record.discard_staged(box) catch _ {}
    folder.settle(box) catch _ {}
    fail e
  }

  folder.settle(box)
  report
}

fn rewrite(box: Mailbox, folder: History, snapshot: Snapshot, plan: Plan) -> Report {
  claim never uses files except [
    files.read,
    History.stage,
    permissions.give,
    copying.sort_into,
    copying.add_record,
    saved_record.stage,
    io.File.sync,
    Mailbox.settled_size,
    Run.catch_up,
    Run.lock_and_swap,
    io.File.unlock,
  ]

  // It swaps the staged draft for the file that it read, once what's retired is on the disk.
  claim before Run.lock_and_swap(swapping, _) {
    identical(swapping.snapshot.file, snapshot.file)
      and any History.stage(_, _, _) returned files {
        identical(swapping.staged.draft, files.draft)
          and copying.sort_into(files, snapshot) returned _
          and after copying.sort_into(_, _, _) returned _ { io.File.sync(files.pending) returned _ }
      }
  }

  // What's retired leaves the mailbox only if its file was still there once the run had the lock.
  claim before replace_mailbox(_) {
    any History.stage(_, _, _) returned files {
      after io.File.lock(_, _, _) returned _ { folder.was_seen_to_have(files.pending) }
    }
  }

  // Both files then have the group and the mode that the mailbox has under that lock.
  claim before replace_mailbox(_) {
    any History.stage(_, _, _) returned files {
      after io.File.lock(_, _, _) returned _ {
        were_seen_to_match(files.draft, snapshot.file)
          and were_seen_to_match(files.pending, snapshot.file)
      }
    }
  }

  // The arrivals follow what was kept, and each round of them starts where the last one ended.
  claim before copying.sort_into(_, _, _) { copying.append_to never called }
  claim before copying.append_to(draft, source, start, end, _) {
    identical(source, snapshot.file)
      and has_caught_up_to(start, snapshot, end)
      and any History.stage(_, _, _) returned files { identical(draft, files.draft) }
  }

  // Between the two comes a record, whose number is as high as any in the snapshot.
  claim before copying.append_to(draft, _, _, _, _) { copying.add_record(draft) returned _ }
  claim before copying.add_record(_, number, _) {
    copying.sort_into returned _ and every contents: List<u8> {
      if snapshot.holds(contents) and numbers_rise(contents) { are_at_most(contents, number) }
    }
  }

  // It clears the draft only if nothing has to stay, and nothing has arrived.
  claim before clear(_) {
    every contents: List<u8> {
      if snapshot.holds(contents) and plan.survey.shelf.was_told_of(contents, snapshot.size) {
        has_nothing_to_keep(contents, snapshot.size, plan.retires_unreadable)
      }
    }
  }

  claim before clear(_) { has_found_no_arrival(snapshot.file) }

  // By then, a record with that number is on the disk beside the mailbox.
  claim before clear(_) {
    saved_record.stage(box) returned _ and saved_record.publish(box) returned _
  }

  // The saved record is replaced only by a whole one, which has the mailbox's group and mode too.
  claim before saved_record.publish(_) {
    any saved_record.stage(_, _, _) returned record {
      after io.File.lock(_, _, _) returned _ { were_seen_to_match(record, snapshot.file) }
    }
  }

  through = numbering.for_record(box, snapshot, plan.survey)
  staged = folder.stage(box, through)
  permissions.give(staged.draft, snapshot.file)  // If it can't, there's no point in copying.
  (kept, retired) = copying.sort_into(staged, snapshot, plan)
  copying.add_record(staged.draft, through, staged.path)
  staged.pending.sync()
  staged.draft.sync()

  // A mailbox that may be emptied needs a saved record. One that's already there is renewed, or it
  // would be behind if the mailbox and the history later lost their numbers.
  keeps_nothing = kept == (Tally {})
  saves_record = keeps_nothing or saved_record.exists(box)
  record = if saves_record { some(saved_record.stage(box, through, staged.path)) } else { none }

  run = Run { box, folder, snapshot, staged, record, keeps_nothing }
  var arrivals = run.get_close()
  is_emptied = run.lock_and_swap(edit arrivals)
  snapshot.file.unlock()
  Report { kept, retired, caught_up: arrivals.tally, history_path: staged.path, is_emptied }
}

// Copies arrivals without the lock, so that little is left to copy under it.
fn Run.get_close(self) -> Arrivals {
  // It copies nothing that a writer could still take back, and holds no lock as it copies.
  claim before copying.append_to(_, file, _, end, _) {
    Mailbox.settled_size(_, file) returned end and holds_no_file_lock()
  }

  var arrivals = Arrivals {}
  for _ in 0..max_unlocked_rounds {
    invariant if arrivals.copied_to is some(at) {
      last copying.append_to(end: reached) returned _ and reached == at
    } else {
      copying.append_to never called
    }

    invariant if arrivals.tally == (Tally {}) { has_found_no_arrival(@snapshot.file) }

    size = @box.settled_size(@snapshot.file)
    if size - (arrivals.copied_to else @snapshot.size) <= close_behind_bytes { break }
    @catch_up(edit arrivals, size)
    @staged.draft.sync()
  }

  arrivals
}

fn Run.catch_up(self, edit arrivals: Arrivals, size: Size) {
  claim never uses files except [entries.start_of_arrivals, copying.append_to]
  claim copying.append_to.calls.size <= 1
  claim if succeeds {
    copying.append_to(@staged.draft, @snapshot.file, _, size) returned _
      and arrivals.copied_to == size
  }

  start = arrivals.copied_to else entries.start_of_arrivals(@snapshot.file, @snapshot.size, size)
  copying.append_to(@staged.draft, @snapshot.file, start, size, edit arrivals.tally)
  arrivals.copied_to = size
}

// All that a compaction does while it keeps writers out. Returns whether the new mailbox is empty.
fn Run.lock_and_swap(self, edit arrivals: Arrivals) -> Bool {
  claim never uses files except [
    files.read,
    io.File.lock,
    Run.catch_up,
    permissions.give,
    saved_record.publish,
    clear,
    io.File.sync,
    replace_mailbox,
  ]

  // It looks at the mailbox only under that file's own lock, which it never lets go of.
  claim before io.File.size(_) { io.File.lock(@snapshot.file) returned _ }
  claim before Mailbox.is_current(_, _) { io.File.lock(@snapshot.file) returned _ }
  claim io.File.lock.calls.size <= 1, io.File.unlock never called

  // The draft takes the mailbox's name only once the last arrivals are in it, and on the disk.
  claim before replace_mailbox(_) {
    (any io.File.size(file) returned size {
      identical(file, @snapshot.file) and Run.catch_up(self, _, size) returned _
    }) and after Run.catch_up(_, _, _) returned _ { io.File.sync(@staged.draft) returned _ }
  }

  // If the draft is cleared, that comes after the last arrivals, and is on the disk by the swap.
  claim before clear(file) {
    identical(file, @staged.draft) and Run.catch_up returned _ and replace_mailbox never called
  }

  claim before Run.catch_up(_, _, _) { clear never called }
  claim before replace_mailbox(_) {
    after clear(file) returned _ { io.File.sync(file) returned _ }
  }

  // It replaces no other file than the one that it locked.
  claim before replace_mailbox(replaced) {
    identical(replaced, @box) and Mailbox.is_current(@box, @snapshot.file) returned true
  }

  claim if succeeds { replace_mailbox returned _ }

  // A shared lock is enough to keep writers out. Those who wait for it hold the old file open, and
  // move to the new one in `Mailbox.take_turn`.
  @snapshot.file.lock(@box.wait, shared: true)
  @catch_up(edit arrivals, @snapshot.file.size())

  // Only now is it known that nothing has arrived, so that the draft has just its record.
  is_emptied = @keeps_nothing and arrivals.tally == (Tally {})

  // The saved record has to be in place before the draft loses its own.
  @finish_history_and_record()
  @finish_draft(is_emptied)
  @check_nothing_has_moved()
  replace_mailbox(@box)
  is_emptied
}

// The mailbox's group or mode may have changed during the copy. The saved record is published last,
// so that a run that can't follow such a change leaves the old one as it was.
fn Run.finish_history_and_record(self) {
  permissions.give(@staged.pending, @snapshot.file)
  if @record is some(file) {
    permissions.give(file, @snapshot.file)
    saved_record.publish(@box)
  }
}

fn Run.finish_draft(self, is_emptied: Bool) {
  if is_emptied { clear(@staged.draft) }
  permissions.give(@staged.draft, @snapshot.file)
  @staged.draft.sync()
}

// Someone who takes no lock may have replaced the mailbox, or cleared the history folder.
fn Run.check_nothing_has_moved(self) {
  if not @box.is_current(@snapshot.file) { fail @snapshot.file.error(:changed) }
  if not @folder.still_holds(@staged) { fail @staged.pending.error(:missing) }
}

fn replace_mailbox(box: Mailbox) {
  claim never uses files except [Mailbox.rename_in_room]
  claim before Mailbox.rename_in_room(target, from, to) {
    identical(target, box) and from == history.draft_path(box) and to == box.path()
  }

  claim if succeeds { Mailbox.rename_in_room returned _ }

  box.rename_in_room(history.draft_path(box), box.path())
}

fn clear(draft: io.File) {
  claim never uses files except [io.File.resize]
  claim if succeeds {
    io.File.resize(draft, 0) returned _ and io.File.resize.calls.size == 1
  }

  draft.resize(0)
}

spec fn is_all_collected(contents: [u8]) -> Bool {
  every at in 0..contents.size {
    if header_at(contents, at) is some(header)
        and header.event is :notice(parcel) | :reminder(parcel) {
      any later in at + 1..contents.size { header_at(contents, later)?.event == :collected(parcel) }
    }
  }
}

spec fn has_found_no_arrival(source: io.File) -> Bool {
  every copying.append_to(_, _, start, end, _) returned _ {
    every contents: List<u8> {
      if contents.size == end and reads_as(source, contents) {
        has_only_records(contents, start, end)
      }
    }
  }
}

spec fn has_caught_up_to(at: Size, snapshot: Snapshot, end: Size) -> Bool {
  (copying.append_to never called
      and entries.start_of_arrivals(snapshot.file, snapshot.size, end) returned at)
    or (last copying.append_to(end: reached) returned _ and reached == at)
}
