import file_details
import system { FakeDisk }

with Fs, Disk, FileInfo, FileControl = FakeDisk.new()

// Each history file holds its own name.
fn room_with(names: [Str]) -> Mailbox {
  Fs.write_file("room/sales.mbox", "mailbox")
  for name in names { Fs.write_file("room/history/sales/{name}", name) }
  Mailbox { room: io.Folder.open_to_read("room"), department: "sales", wait: 0s }
}

fn View.texts(self) -> List<Text> {
  @paths.map(path => @with_file(path, snapshot => snapshot.file.read_all().utf8_lossy()))
}

test "a missing history folder is an empty history" {
  box = room_with([])
  expect open(box).texts() == ["mailbox"]
}

test "a view has each published file, and the mailbox" {
  box = room_with(["000001-through-9.mbox", "1000000-through-10.mbox"])
  expect open(box).texts() == ["000001-through-9.mbox", "1000000-through-10.mbox", "mailbox"]
}

test "a name that no compaction gives is skipped" {
  name = each(
    "000001-through-5.mbox.gz",
    "1-through-5.mbox",
    "000001-through-05.mbox",
    "000000-through-5.mbox",
    "000001-through-5.mbox.pending.pending",
    "notes.pending",
  )
  box = room_with([name])
  view = open(box)
  expect view.texts() == ["mailbox"] and view.skipped == ["history/sales/{name}"]
}

test "a pending file doesn't count while the draft is there" {
  box = room_with(["000001-through-5.mbox.pending"])
  Fs.write_file("room/.sales.draft", "draft")
  view = open(box)
  expect view.texts() == ["mailbox"] and view.skipped.is_empty()
}

test "a view outlasts the publishing of its pending file, and the next swap" {
  box = room_with(["000001-through-5.mbox.pending"])
  view = open(box)
  published: Path = "room/history/sales/000001-through-5.mbox"
  io.rename("{published}.pending", published)
  io.save("room/sales.mbox", "compacted again")
  expect view.texts() == ["000001-through-5.mbox.pending", "mailbox"]
}

test "a file that has both its pending name and its published one counts once" {
  box = room_with(["000001-through-5.mbox"])
  published: Path = "room/history/sales/000001-through-5.mbox"
  file_details.make_hard_link(published, "{published}.pending")
  expect open(box).texts() == ["000001-through-5.mbox", "mailbox"]
}
