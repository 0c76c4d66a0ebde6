// A department's history folder, and the steps that change it together with the mailbox.
//
// A compaction writes a draft of the mailbox, and a pending file of what it retires. Renaming the
// draft over the mailbox commits both. So after a crash, the draft says what to do: if it's still
// there, the pending file is discarded, and if it's gone, the pending file is the only copy.
import io
import ./mailbox { Mailbox }
import ./message

// Whoever has one is the only compactor of that mailbox. The draft has a lock of its own, since the
// folder may be archived at any time, and its lock goes with it.
pub type History { folder: io.Folder, folder_lock: io.Lock, draft_lock: io.Lock }

// `pending_name` is that file's name in the folder, and `path` is where it will be once it's
// published.
pub data Staged { draft: io.File, pending: io.File, pending_name: Text, path: Text }

// All that's in the folder, as paths from the room. No compaction gives the names in `stray`.
pub data Listing { published: List<Text> = [], pending: List<Text> = [], stray: List<Text> = [] }

// A file in the folder. Its `run` counts from 1, and that run saw messages up to number `through`.
data Batch { run: Size, through: Size }

// The highest message numbers in the files' names, or 0. An uncommitted run hasn't swapped.
pub data LastNumbers { committed: Size = 0, uncommitted: Size = 0 }

const pending_suffix = ".pending"

fn folder_path(box: Mailbox) -> Text { "history/{box.department}" }

pub fn draft_path(box: Mailbox) -> Text { ".{box.department}.draft" }

fn draft_lock_path(box: Mailbox) -> Text { ".{box.department}.lock" }

fn Batch.file_name(self) -> Text { "{@run.zero_pad(6)}-through-{@through}.mbox" }

// Returns none unless the name is spelled just as a compaction spells it.
fn parse_batch(name: Str) -> Batch? {
  (run, through) = (try name.strip_suffix(".mbox")).cut_text("-through-")
  batch = Batch { run: try message.parse_size(run), through: try message.parse_size(try through) }
  if batch.run > 0 and batch.file_name() == name { batch } else { none }
}

fn parse_pending(name: Str) -> Batch? { parse_batch(try name.strip_suffix(pending_suffix)) }

// What a pending file's name or path becomes once it's published.
pub fn once_published(pending: Str) -> Str { pending.trim_suffix(pending_suffix) }

// There's no folder until the first compaction, and it may have been archived since.
fn list_names(box: Mailbox) -> List<Text> {
  box.room.list_names(folder_path(box)) catch io.Error { reason: :missing, .. } { [] }
}

pub fn list(box: Mailbox) -> Listing {
  folder = folder_path(box)
  var listing = Listing {}
  for name in list_names(box) {
    path = "{folder}/{name}"
    if parse_batch(name) is not none {
      listing.published.push(path)
    } else if parse_pending(name) is not none {
      listing.pending.push(path)
    } else {
      listing.stray.push(path)
    }
  }

  listing
}

pub fn last_numbers(box: Mailbox) -> LastNumbers {
  // No history file that it lists has a higher number.
  claim if succeeds {
    every io.Folder.list_names(_, _) returned names {
      every name in names {
        (parse_batch(name)?.through else 0) <= result.committed
          and (parse_pending(name)?.through else 0) <= max(result.committed, result.uncommitted)
      }
    }
  }

  names = list_names(box)
  var published: Size = 0, pending: Size = 0
  for name in names {
    published = max(published, parse_batch(name)?.through else 0)
    pending = max(pending, parse_pending(name)?.through else 0)
  }

  if pending > 0 and box.room.exists(draft_path(box)) {
    LastNumbers { committed: published, uncommitted: pending }
  } else {
    LastNumbers { committed: max(published, pending) }
  }
}

// Waits for any other compactor, and settles what an interrupted one left.
pub fn open(box: Mailbox) -> History {
  // It never settles the work of a run that's still going.
  claim before History.settle(history, _) {
    io.Folder.lock(history.folder, _, false) returned _
      and any Mailbox.open_side_folder(_, path) returned beside_draft {
        path == draft_lock_path(box) and io.Folder.lock(beside_draft, _, false) returned _
      }
  }

  claim if succeeds { History.settle(result, box) returned _ }

  draft_lock = box.open_side_folder(draft_lock_path(box)).lock(box.wait)
  folder = box.open_side_folder(folder_path(box))
  folder_lock = folder.lock(box.wait)
  history = History { folder, folder_lock, draft_lock }
  history.settle(box)
  history
}

// Creates both files, with the mailbox's owner and permissions.
pub fn History.stage(self, box: Mailbox, through: Size) -> Staged {
  // The draft's name has to be durable first, since a pending file without it counts as committed.
  claim before io.Folder.create_new(folder, name, _, _, _) {
    is_draft(box, folder, name)
      or (@is_pending(folder, name)
        and io.Folder.create_new(box.room, draft_path(box)) returned _
        and after io.Folder.create_new(_, _, _, _, _) returned _ { was_synced(box.room) })
  }

  claim if succeeds {
    after io.Folder.create_new(folder, _, _, _, _) returned _ { was_synced(folder) }
  }

  claim if succeeds {
    (any io.Folder.create_new(folder, name, _, _, _) returned file {
      is_draft(box, folder, name) and identical(file, result.draft)
    })
      and any io.Folder.create_new(folder, name, _, _, _) returned file {
        @is_pending(folder, name) and identical(file, result.pending)
      }
  }

  last_run = @folder.list_names().filter_map(name => parse_batch(name)?.run).max() else 0
  run = Size.of(last_run + 1) else fail box.room.error(folder_path(box), :too_large)
  name = Batch { run, through }.file_name()
  pending_name = name + pending_suffix

  draft = box.room.create_new(draft_path(box), replacing: box.path())
  box.room.sync()
  pending = @folder.create_new(pending_name, replacing: box.path(), replacing_in: box.room)
  @folder.sync()
  Staged { draft, pending, pending_name, path: "{folder_path(box)}/{name}" }
}

// Whether the run's pending file is still where it was made. This asks the open folder, which can
// still be published in if it has been renamed.
pub fn History.still_holds(self, staged: Staged) -> Bool {
  @folder.stat(staged.pending_name) is some(named) and named.is_same_file(staged.pending.stat())
}

// Publishes the pending file if the draft has replaced the mailbox, and otherwise discards both.
// Each branch syncs the step that it depends on, since a run may have been killed just after that.
pub fn History.settle(self, box: Mailbox) {
  claim never uses files except [files.read, io.Folder.remove, io.Folder.rename_new, io.Folder.sync]

  // It discards only a run that didn't commit, and nothing but that run's files. The draft goes
  // last, since a pending file that outlived it would be published.
  claim before io.Folder.remove(folder, name, _) {
    found_draft(box, true)
      and (@is_pending(folder, name)
        or (is_draft(box, folder, name) and @has_discarded_all_pending()))
  }

  // It publishes only a run whose commit is durable.
  claim before io.Folder.rename_new(folder, name, new_name, _, into) {
    found_draft(box, false)
      and was_synced(box.room)
      and @is_pending(folder, name)
      and new_name + pending_suffix == name
      and into is none
  }

  // Whatever else is in the folder is someone else's.
  claim before io.Folder.remove(folder, name, _) { is_draft(box, folder, name) or is_given(name) }
  claim before io.Folder.rename_new(_, name, _, _, _) { is_given(name) }

  // It leaves nothing unsettled.
  claim if succeeds {
    io.Folder.remove(box.room, draft_path(box), true) returned _
      or (found_draft(box, false) and @has_published_all_pending())
  }

  pending_names = @folder.list_names().filter(name => parse_pending(name) is not none)
  if box.room.exists(draft_path(box)) {
    for done, name in pending_names {
      invariant every i in 0..done { io.Folder.remove(@folder, pending_names[i]) returned _ }

      @folder.remove(name, durable: false)
    }

    @folder.sync()
    box.room.remove(draft_path(box))
  } else {
    box.room.sync()
    for done, name in pending_names {
      invariant every i in 0..done { io.Folder.rename_new(@folder, pending_names[i]) returned _ }

      @folder.rename_new(name, once_published(name), durable: false)
    }

    @folder.sync()
  }
}

pub spec fn History.was_seen_to_have(self, file: io.File) -> Bool {
  any io.Folder.stat(folder, _) returned some(named) {
    identical(folder, @folder) and any io.File.stat(asked) returned opened {
      identical(asked, file) and named.is_same_file(opened)
    }
  }
}

spec fn is_draft(box: Mailbox, folder: io.Folder, name: Str) -> Bool {
  identical(folder, box.room) and name == draft_path(box)
}

spec fn History.is_pending(self, folder: io.Folder, name: Str) -> Bool {
  identical(folder, @folder) and name.ends_with(pending_suffix)
}

// Some run gives its pending file this name.
spec fn is_given(name: Str) -> Bool {
  any batch: Batch { batch.run > 0 and name == batch.file_name() + pending_suffix }
}

spec fn found_draft(box: Mailbox, was_there: Bool) -> Bool {
  last io.Folder.exists(box.room, draft_path(box)) returned answer and answer == was_there
}

spec fn was_synced(folder: io.Folder) -> Bool { io.Folder.sync(folder, "") returned _ }

spec fn History.has_discarded_all_pending(self) -> Bool {
  was_synced(@folder)
    and (after io.Folder.remove(_, _, _) returned _ { was_synced(@folder) })
    and last io.Folder.list_names(@folder, "") returned names
    and every name in names {
      parse_pending(name) is none or io.Folder.remove(@folder, name) returned _
    }
}

spec fn History.has_published_all_pending(self) -> Bool {
  was_synced(@folder)
    and (after io.Folder.rename_new(_, _, _, _, _) returned _ { was_synced(@folder) })
    and last io.Folder.list_names(@folder, "") returned names
    and every name in names {
      parse_pending(name) is none or io.Folder.rename_new(@folder, name) returned _
    }
}
