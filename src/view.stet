// The files that held a department's messages at one moment, each message in exactly one of them.
//
// Only a compaction's swap moves messages from the mailbox to the history. So this keeps no
// compaction out, and instead starts again if one got in the way.
import io
import ./history
import ./mailbox { Mailbox, Snapshot }

// `paths` has the history files and the mailbox. `skipped` has what's in the history folder under a
// name that no compaction gives.
//
// It keeps open only the files that a compaction may rename or replace, as there may be thousands.
pub type View {
  box: read Mailbox,
  pub readonly paths: List<Text>,
  pub readonly skipped: List<Text>,
  pub readonly mailbox: Snapshot,
  pending: Map<Text, Snapshot>,
}

pub fn open(box: Mailbox) -> View {
  loop {
    if try_open(box) is some(view) { return view }
  }
}

// Returns none if a compaction got in the way.
fn try_open(box: Mailbox) -> View? {
  // No swap came between opening the mailbox and its last look at the history.
  claim before history.list(_) {
    Mailbox.snapshot returned _ and Mailbox.is_current never called
  }

  claim before open_committed(_, _) {
    Mailbox.snapshot returned _ and Mailbox.is_current never called
  }

  claim if succeeds and result is some(view) {
    Mailbox.is_current(box, view.mailbox.file) returned true
  }

  snapshot = box.snapshot()
  listed = history.list(box)
  pending = try open_committed(box, listed.pending)

  // A listing can miss a file that's published during it, but two listings can't both.
  if history.list(box) != listed or not box.is_current(snapshot.file) { return none }

  paths = listed.published + pending.keys() + [box.path()]
  View { box, paths, skipped: listed.stray, mailbox: snapshot, pending }
}

// Opens the pending files of runs that have swapped. Returns none if a compaction got in the way.
fn open_committed(box: Mailbox, pending_paths: [Text]) -> Map<Text, Snapshot>? {
  var committed = Map<Text, Snapshot>()

  // A run publishes all that was committed before it makes its draft.
  if has_draft(box) { return committed }

  for path in pending_paths {
    pending = try open_if_committed(box, path)

    // On some disks a file has both names as it's published.
    if not box.has_file(history.once_published(path), pending.file) { committed[path] = pending }
  }

  committed
}

fn open_if_committed(box: Mailbox, path: Str) -> Snapshot? {
  // A new run may take the name of one that was discarded. So a file is only known to be committed
  // if it had the name both before and after a moment with no draft.
  claim before open_whole(_, _) { has_draft never called }
  claim before Mailbox.has_file(_, _, _) { has_draft(box) returned false }
  claim if succeeds and result is some(pending) {
    Mailbox.has_file(box, path, pending.file) returned true
  }

  opened = open_whole(box, path) catch e {
    // A new run's file may not have its permissions yet.
    if e.reason is :missing or has_draft(box) { return none }
    fail e
  }

  if has_draft(box) or not box.has_file(path, opened.file) { none } else { opened }
}

fn has_draft(box: Mailbox) -> Bool { box.room.exists(history.draft_path(box)) }

fn open_whole(box: Mailbox, path: Str) -> Snapshot {
  file = box.room.open(path)
  size = file.size()
  Snapshot { file, size }
}

pub fn View.with_file<T: Owned>(self, path: Str, search: fn(Snapshot) -> T fails io.Error) -> T {
  if path == @box.path() { return search(@mailbox) }
  if @pending.get(path) is some(pending) { return search(pending) }
  search(open_whole(@box, path))
}
