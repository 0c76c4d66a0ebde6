import system { FakeDisk }

with Fs, Disk, FileInfo, FileControl = FakeDisk.new()

fn sales() -> Mailbox {
  io.make_folders("room")
  io.save("room/sales.mbox", "kept and retired")
  Mailbox { room: io.Folder.open_to_edit("room"), department: "sales", wait: 0s }
}

// Plays a run that stops before it has settled.
fn interrupted_run(box: Mailbox, through: Size, commits: Bool) {
  history = open(box)
  staged = history.stage(box, through)
  staged.draft.add("kept")
  staged.pending.add("retired")
  if commits { box.room.rename(draft_path(box), box.path()) }
}

test "a run that stopped before its swap is undone" {
  box = sales()
  interrupted_run(box, 7, commits: false)
  _ = open(box)
  expect box.room.list_names() == [".sales.lock", "history", "sales.mbox"]
  expect box.room.list_names("history/sales").is_empty()
  expect box.room.read_text("sales.mbox") == "kept and retired"
}

test "runs that stopped after their swap are finished" {
  box = sales()
  interrupted_run(box, 7, commits: true)
  interrupted_run(box, 12, commits: true)
  _ = open(box)
  expect box.room.list_names("history/sales") == ["000001-through-7.mbox", "000002-through-12.mbox"]
  expect box.room.read_text("history/sales/000001-through-7.mbox") == "retired"
}

test "there's one compactor at a time" {
  box = sales()
  _first = open(box)
  expect open(box) fails io.Error { reason: :busy, .. }
}

test "there's one compactor at a time, whichever of the room's folders is moved or removed" {
  box = sales()
  _first = open(box)
  folders = box.room.walk("", _ => true).filter(entry => entry.stat.kind is :folder)
  path = folders[each(0..folders.size)].name
  if each(true, false) { box.room.rename(path, "archive") } else { box.room.remove_tree(path) }
  expect open(box) fails io.Error { reason: :busy, .. }
}

test "two departments can be compacted at once" {
  _first = open(sales())
  io.save("room/legal.mbox", "")
  _ = open(Mailbox { room: io.Folder.open_to_edit("room"), department: "legal", wait: 0s })
}
