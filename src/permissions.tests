// The mailbox's group and mode, through a compaction by someone who isn't root.
import file_details
import io
import server/scenarios { main_host, read_file_bytes, run_command }
import ./scene { by_hand, history_paths, run_all, with_mailroom }

const owner = 1000
const department = 1234

fn act_as(user: Int, group: Int) {
  main_host().edit_disk(disk => (disk.user, disk.group) = (user, group))
}

fn set_access(path: Str, group: Int, mode: Int) {
  by_hand(
    () => file_details.set_metadata(
      io.Folder.open_to_edit("."),
      path,
      mode,
      user: owner,
      group: group,
    )
  )
}

// A file's group and mode.
fn access_of(path: Str) -> (Int, Int)? {
  found = try by_hand(() => file_details.metadata_in(io.Folder.open_to_read("."), path))
  (found.group, found.mode)
}

// All that a refused compaction has to leave as it was.
fn room_state() -> List<(Text, List<u8>?, (Int, Int)?)> {
  paths = history_paths() + ["sales.mbox", ".sales.last", ".sales.draft", ".sales.next"]
  paths.map(path => (path, read_file_bytes(path), access_of(path)))
}

// Leaves a room that anyone may write in, with a history, a saved record and a parcel to retire.
fn fill_room() {
  run_all([
    "deliver sales A", "collect sales A", "compact sales", "deliver sales B", "collect sales B",
  ])
  for folder in ["", "history", "history/sales"] { set_access(folder, department, 0o777) }
}

test "an owner who isn't in the mailbox's group can't compact it, and a member can" with scenarios {
  with_mailroom(() => {
    fill_room()
    set_access("sales.mbox", department, 0o660)
    before = room_state()
    act_as(owner, group: 1000)
    outcome = run_command("compact sales")
    expect outcome.exit_code == 1 and room_state() == before
    expect outcome.stderr.contains(
      "sales.mbox: can't give new files its group (1234) and mode (660)"
    )

    act_as(1001, group: department)
    run_all(["compact sales"])
    expect access_of("sales.mbox") == (department, 0o660)
  })
}
