// A history file or folder that someone moves or removes during a compaction.
import io
import server/scenarios { CommandResult, read_file }
import ./pausing { abandon_a_compaction, before_swap, interrupt, interrupt_with, is_too_late }
import ./scene {
  by_hand, fill_mailbox, finish_all, history_paths, history_subjects, run_all, stored, subjects,
  with_mailroom,
}

test "archiving the history folder doesn't let two compactions mix their drafts" with scenarios {
  with_mailroom(() => {
    fill_mailbox()
    by_hand(() => io.make_folders("history"))
    _ = interrupt("compact sales", () => {
      by_hand(() => io.rename("history", "archive"))
      abandon_a_compaction()
    }) else return

    expect stored().contains("Parcel B has arrived")
  })
}

test "a compaction whose history is cleared as it waits to swap fails" with scenarios {
  pending = "history/sales/000001-through-3.mbox.pending"
  with_mailroom(() => {
    fill_mailbox()
    before = stored()
    outcome = before_swap(() => io.Folder.open_to_edit(".").remove_tree(each(pending, "history")))
    expect outcome
      == CommandResult { exit_code: 1, stderr: "mailroom: \"{pending}\": no such file or folder\n" }
    expect stored() == before

    run_all(["compact sales"])
    expect history_subjects() == ["A has arrived", "A was collected"]
    expect read_file(".sales.draft") is none
  })
}

type Clearing = remove_file | replace_file | remove_folder | remake_folder | rename_folder

fn Clearing.apply(self, path: Str) {
  room = io.Folder.open_to_edit(".")
  match self {
    :remove_file => room.remove(path)
    :replace_file => room.save(path, room.read(path))
    :remove_folder | :remake_folder => room.remove_tree("history/sales")
    :rename_folder => room.rename("history/sales", "archive")
  }

  if self == :remake_folder { room.make_folders("history/sales") }
}

test "whatever becomes of its history file before the swap, a run loses nothing" with scenarios {
  clearing = each(Clearing.all)
  with_mailroom(() => {
    if each(true, false) { fill_mailbox() } else { finish_all() }
    before = stored()
    (outcome, cleared) = interrupt_with("compact sales", () => by_hand(() => {
      path = try history_paths().first()
      if is_too_late() { return none }
      clearing.apply(path)
      some(path)
    })) else return

    path = cleared else return
    retired: List<Text> = ["A has arrived", "A was collected"]
    if clearing == :rename_folder {
      expect outcome.exit_code == 0
      expect subjects(path.replace("history/sales", "archive").trim_suffix(".pending")) == retired
    } else {
      expect outcome.exit_code == 1 and outcome.stderr.contains(path) and stored() == before
      run_all(["compact sales"])
      expect history_subjects() == retired
    }
  })
}
