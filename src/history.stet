// A department's history folder, and the steps that change it together with the mailbox.
//
// A compaction writes a draft of the mailbox, and a pending file of what it retires. Renaming the
// draft over the mailbox commits both. So after a crash, the draft says what to do: if it's still
// there, the pending file is discarded, and if it's gone, the pending file is the only copy.
import io
import ./mailbox { Mailbox }
import ./message

// Whoever has one is the only compactor of that mailbox.
pub type History { folder: io.Folder, lock: io.Lock }

// `path` is where `pending` will be once it's published.
pub data Staged { draft: io.File, pending: io.File, path: Text }

// A file in the folder. Its `run` counts from 1, and that run saw messages up to number `through`.
data Batch { run: Size, through: Size }

const pending_suffix = ".pending"

fn folder_path(box: Mailbox) -> Text { "history/{box.department}" }

pub fn draft_path(box: Mailbox) -> Text { ".{box.department}.draft" }

fn Batch.file_name(self) -> Text { "{@run.zero_pad(6)}-through-{@through}.mbox" }

fn batches(folder: io.Folder) -> List<Batch> {
  folder.list_names().filter_map(name => {
    (run, through) = (try name.strip_suffix(".mbox")).cut_text("-through-")
    Batch { run: try message.parse_size(run), through: try message.parse_size(try through) }
  })
}

// The highest message number that any run has seen, or 0 if there has been none.
pub fn last_number(box: Mailbox) -> Size {
  folder = box.room.subfolder(folder_path(box)) catch io.Error { reason: :missing, .. } { return 0 }
  batches(folder).map(batch => batch.through).max() else 0
}

// Waits for any other compactor, and settles what an interrupted one left.
pub fn open(box: Mailbox) -> History {
  folder = box.open_side_folder(folder_path(box))
  lock = folder.lock(box.wait)
  history = History { folder, lock }
  history.settle(box)
  history
}

// Creates both files, with the mailbox's owner and permissions.
pub fn History.stage(self, box: Mailbox, through: Size) -> Staged {
  last_run = batches(@folder).map(batch => batch.run).max() else 0
  name = Batch { run: last_run + 1, through }.file_name()

  // The draft's name has to be durable first, since a pending file without it counts as committed.
  draft = box.room.create_new(draft_path(box), replacing: box.path())
  box.room.sync()
  pending = @folder.create_new(name + pending_suffix, replacing: box.path(), replacing_in: box.room)
  @folder.sync()
  Staged { draft, pending, path: "{folder_path(box)}/{name}" }
}

// Publishes the pending file if the draft has replaced the mailbox, and otherwise discards both.
// Each branch syncs the step that it depends on, since a run may have been killed just after that.
pub fn History.settle(self, box: Mailbox) {
  pending_names = @folder.list_names().filter(name => name.ends_with(pending_suffix))
  if box.room.exists(draft_path(box)) {
    for name in pending_names { @folder.remove(name, durable: false) }
    @folder.sync()
    box.room.remove(draft_path(box))
  } else {
    box.room.sync()
    for name in pending_names {
      @folder.rename_new(name, name.trim_suffix(pending_suffix), durable: false)
    }

    @folder.sync()
  }
}
