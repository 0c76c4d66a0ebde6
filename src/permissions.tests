// The mailbox's group and mode, through a compaction by someone who isn't root.
import file_details
import io
import server/scenarios { main_host, read_file_bytes, run_command }
import ./pausing { interrupt_with, is_too_late }
import ./scene { by_hand, history_paths, run_all, with_mailroom }

const owner = 1000
const department = 1234

fn act_as(user: Int, group: Int) {
  main_host().edit_disk(disk => (disk.user, disk.group) = (user, group))
}

fn set_access(path: Str, group: Int, mode: Int) {
  by_hand(
    () => file_details.set_metadata(
      io.Folder.open_to_edit("."),
      path,
      mode,
      user: owner,
      group: group,
    )
  )
}

// A file's group and mode.
fn access_of(path: Str) -> (Int, Int)? {
  found = try by_hand(() => file_details.metadata_in(io.Folder.open_to_read("."), path))
  (found.group, found.mode)
}

// All that a refused compaction has to leave as it was.
fn room_state() -> List<(Text, List<u8>?, (Int, Int)?)> {
  paths = history_paths() + ["sales.mbox", ".sales.last", ".sales.draft", ".sales.next"]
  paths.map(path => (path, read_file_bytes(path), access_of(path)))
}

// Leaves a room that anyone may write in, with a history, a saved record and a parcel to retire.
fn fill_open_room() {
  run_all([
    "deliver sales A", "collect sales A", "compact sales", "deliver sales B", "collect sales B",
  ])
  for folder in ["", "history", "history/sales"] { set_access(folder, department, 0o777) }
}

test "an owner who isn't in the mailbox's group can't compact it, and a member can" with scenarios {
  with_mailroom(() => {
    fill_open_room()
    set_access("sales.mbox", department, 0o660)
    before = room_state()
    act_as(owner, group: 1000)
    outcome = run_command("compact sales")
    expect outcome.exit_code == 1 and room_state() == before
    expect outcome.stderr.contains(
      "\"sales.mbox\": can't give new files its group (1234) and mode (660)"
    )

    act_as(1001, group: department)
    run_all(["compact sales"])
    expect access_of("sales.mbox") == (department, 0o660)
  })
}

fn expect_all_to_have(group: Int, mode: Int) {
  for path in ["sales.mbox", ".sales.last", "history/sales/000002-through-4.mbox"] {
    expect access_of(path) == (group, mode)
  }
}

test "whoever compacts, the new files have the mailbox's group and mode, or nothing changes"
    with scenarios {
  (user, group) = each((0, 0), (owner, department), (owner, 1000), (1001, department), (1001, 1001))
  mode = each(0o600, 0o640, 0o660, 0o666, 0o2660, 0o1775)
  with_mailroom(() => {
    fill_open_room()
    set_access("sales.mbox", department, mode)
    before = room_state()
    act_as(user, group)
    outcome = run_command("compact sales")
    if user == 0 or group == department {
      expect outcome.exit_code == 0
      expect_all_to_have(department, mode)
    } else {
      expect outcome.exit_code == 1 and outcome.stderr.contains("sales.mbox")
      expect room_state() == before
    }
  })
}

test "a compaction doesn't undo a chmod or a chgrp that comes before its swap" with scenarios {
  (group, mode) = each((department, 0o640), (department, 0o666), (4321, 0o660))
  with_mailroom(() => {
    fill_open_room()
    set_access("sales.mbox", department, 0o660)
    before = room_state().filter(file => file.0 != "sales.mbox")
    act_as(owner, department)
    (outcome, was_changed) = interrupt_with("compact sales", () => {
      if by_hand(is_too_late) { return false }
      act_as(0, 0)
      set_access("sales.mbox", group, mode)
      act_as(owner, department)
      true
    }) else return

    if not was_changed { return }
    if group == department {
      expect outcome.exit_code == 0
      expect_all_to_have(group, mode)
    } else {
      expect outcome.exit_code == 1 and access_of("sales.mbox") == (group, mode)
      expect room_state().filter(file => file.0 != "sales.mbox") == before
    }
  })
}
