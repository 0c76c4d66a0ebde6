// Commands that overlap a compaction.
import io
import sim
import tasks
import server/scenarios {
  CommandResult, power_loss, read_file, remove_file, run_command, set_disk_fault, start_command,
  wait_for, write_file,
}
import ./pausing {
  Stage, abandon_a_compaction, before_swap, between_passes, interrupt, interrupt_with, is_too_late,
  kill_compaction_at, max_operations, stop_when,
}
import ./scene {
  append_raw, archive_history, by_hand, each_lookup, fill_mailbox, history_paths, history_subjects,
  numbers_in, output_of, run_all, stored, subjects, unread, with_mailroom,
}

test "arrivals and marks at any point of a compaction reach the new file" with scenarios {
  with_mailroom(() => {
    fill_mailbox()
    outcome =
      interrupt("compact sales", () => run_all(["deliver sales A", "collect sales B"])) else return
    expect outcome.exit_code == 0
    run_all(["compact sales"])
    expect subjects() == ["A has arrived"] and unread("ann") == [4]
    expect history_subjects().sorted()
      == ["A has arrived", "A was collected", "B has arrived", "B was collected"]
  })
}

test "a deliverer that has the replaced file open writes to the new one" with scenarios {
  with_mailroom(() => {
    fill_mailbox()
    outcome = interrupt("deliver sales C", () => run_all(["compact sales"])) else return
    expect outcome == CommandResult { stdout: "#4 Parcel C has arrived\n" }
    expect subjects() == ["B has arrived", "C has arrived"]
  })
}

test "a collector that has read the replaced file checks the new one" with scenarios {
  with_mailroom(() => {
    fill_mailbox()
    _ = interrupt("collect sales B", () => {
      run_all(["compact sales"])
      _ = run_command("collect sales B")
    }) else return

    expect (subjects() + history_subjects()).count(subject => subject == "B was collected") == 1
  })
}

test "a reader keeps its place through a compaction at any point" with scenarios {
  with_mailroom(() => {
    fill_mailbox()
    run_all(["read sales ann", "deliver sales C"])
    outcome =
      interrupt("read sales ann", () => run_all(["compact sales", "deliver sales D"])) else return
    expect numbers_in(outcome.stdout) + unread("ann") == [4, 5]
  })
}

test "deliveries don't wait for the copy, and the report counts them" with scenarios {
  with_mailroom(() => {
    fill_mailbox()
    body = "x".repeat(each(1, 100_000))  // The long one is copied before the lock is taken.
    (outcome, was_copying) = sim.pause_at_file_operation(
      each(1..=max_operations),
      2s,
      () => run_command("compact sales"),
      _ => {
        is_copying = read_file(".sales.draft") is some(draft) and not draft.contains("compacted")
        if is_copying { _ = output_of("--wait 0s deliver sales C", body) }
        is_copying
      },
    )

    if was_copying != true { return }
    expect outcome.stdout.contains("caught up: 1 notice, 0 reminders, 0 marks")
    expect stored().ends_with("\n\n{body}\n\n")
  })
}

test "deliveries don't wait while a long arrival is copied" with scenarios {
  with_mailroom(() => {
    fill_mailbox()
    compactor = start_command("compact sales")
    stop_when(compactor, () => read_file(".sales.draft") is not none)
    _ = output_of("deliver sales C", "x".repeat(200_000))
    stop_when(compactor, () => stored(".sales.draft").contains("xxx"))
    run_all(["--wait 0s deliver sales D"])
    compactor.signal(:cont)
    expect compactor.wait_for_exit(1m) == 0
    expect subjects() == ["B has arrived", "C has arrived", "D has arrived"]
  })
}

test "a torn notice that's repeated during a compaction doesn't come back" with scenarios {
  with_mailroom(() => {
    fill_mailbox()
    _ = output_of("deliver sales C", "Shelf 4\n")
    write_file("sales.mbox", stored().trim_end())
    _ = between_passes("compact sales", () => _ = output_of("deliver sales C", "Shelf 4\n"))
    run_all(["collect sales B", "collect sales C", "compact sales"])
    expect output_of("list sales") == ""
  })
}

test "wherever a delivery was torn, an overlap adds no unreadable text" with scenarios {
  with_mailroom(() => {
    fill_mailbox()
    run_all(["deliver legal X"])
    whole = stored("legal.mbox")
    torn = whole[..each(1..whole.size)]
    append_raw(torn)
    option = each("", "--retire-unreadable")
    outcome = between_passes("compact sales {option}", () => run_all(["deliver sales C"]))
    expect outcome.exit_code == 0 and subjects().last() == "C has arrived"

    size = torn.size + if torn.ends_with("\n") { 0 } else { 1 }
    warning = "mailroom: sales.mbox: bytes that aren't an intact message: {size}\n"
    expect run_command("list sales").stderr == if option == "" { warning } else { "" }
  })
}

test "another program's text that arrives during a compaction keeps its first byte" with scenarios {
  with_mailroom(() => {
    fill_mailbox()
    (before, during) = each(("half a li", "ne\n"), ("a line\n", "\nand more\n"))
    append_raw(before)
    _ = between_passes("compact sales", () => append_raw(during))
    expect stored().ends_with(".mbox\n\n{during}")
  })
}

test "a mailbox that's restored during the copy isn't replaced" with scenarios {
  with_mailroom(() => {
    fill_mailbox()
    set_disk_fault(:slow(100ms))
    compactor = start_command("compact sales")
    wait_for(1m, () => read_file(".sales.draft") is not none)
    backup: List<u8> = if each(true, false) { "restored".bytes } else { stored() }
    remove_file("sales.mbox")
    write_file("sales.mbox", backup)
    expect compactor.wait_for_exit(1m) == 1
    expect stored() == backup and history_subjects().is_empty()
  })
}

// Unlike `remove_file`, a save leaves the old file readable, so only the swap can notice.
test "a mailbox that an editor saves during the copy isn't replaced" with scenarios {
  with_mailroom(() => {
    fill_mailbox()
    edited = stored().replace("Parcel B", "Parcel ?")
    outcome = between_passes("compact sales", () => by_hand(() => io.save("sales.mbox", edited)))
    expect outcome.exit_code == 1 and stored() == edited and history_paths().is_empty()
  })
}

test "a damaged notice that's repaired during a compaction isn't retired" with scenarios {
  with_mailroom(() => {
    fill_mailbox()
    intact = stored()
    write_file("sales.mbox", intact.replace("Parcel B", "Parcel ?"))
    outcome = interrupt("compact sales", () => write_file("sales.mbox", intact)) else return
    if outcome.exit_code == 0 {
      expect history_subjects() == ["A has arrived", "A was collected"]
    } else {
      expect outcome.exit_code == 1 and stored() == intact and history_subjects().is_empty()
    }
  })
}

test "archiving the history folder doesn't let two compactions mix their drafts" with scenarios {
  with_mailroom(() => {
    fill_mailbox()
    by_hand(() => io.make_folders("history"))
    _ = interrupt("compact sales", () => {
      by_hand(() => io.rename("history", "archive"))
      abandon_a_compaction()
    }) else return

    expect stored().contains("Parcel B has arrived")
  })
}

test "a compaction whose history is cleared as it waits to swap fails" with scenarios {
  pending = "history/sales/000001-through-3.mbox.pending"
  with_mailroom(() => {
    fill_mailbox()
    before = stored()
    outcome = before_swap(() => io.Folder.open_to_edit(".").remove_tree(each(pending, "history")))
    expect outcome
      == CommandResult { exit_code: 1, stderr: "mailroom: \"{pending}\": no such file or folder\n" }
    expect stored() == before

    run_all(["compact sales"])
    expect history_subjects() == ["A has arrived", "A was collected"]
    expect read_file(".sales.draft") is none
  })
}

type Clearing = remove_file | replace_file | remove_folder | remake_folder | rename_folder

fn Clearing.apply(self, path: Str) {
  room = io.Folder.open_to_edit(".")
  match self {
    :remove_file => room.remove(path)
    :replace_file => room.save(path, room.read(path))
    :remove_folder | :remake_folder => room.remove_tree("history/sales")
    :rename_folder => room.rename("history/sales", "archive")
  }

  if self == :remake_folder { room.make_folders("history/sales") }
}

test "whatever becomes of its history file before the swap, a run loses nothing" with scenarios {
  clearing = each(Clearing.all)
  with_mailroom(() => {
    if each(true, false) { fill_mailbox() } else { finish_all() }
    before = stored()
    (outcome, cleared) = interrupt_with("compact sales", () => by_hand(() => {
      path = try history_paths().first()
      if is_too_late() { return none }
      clearing.apply(path)
      some(path)
    })) else return

    path = cleared else return
    retired: List<Text> = ["A has arrived", "A was collected"]
    if clearing == :rename_folder {
      expect outcome.exit_code == 0
      expect subjects(path.replace("history/sales", "archive").trim_suffix(".pending")) == retired
    } else {
      expect outcome.exit_code == 1 and outcome.stderr.contains(path) and stored() == before
      run_all(["compact sales"])
      expect history_subjects() == retired
    }
  })
}

test "a repaired notice isn't retired when another of its size is damaged" with scenarios {
  with_mailroom(() => {
    fill_mailbox()
    intact = stored()
    write_file("sales.mbox", intact.replace("Parcel B has", "Parcel ? has"))
    _ = between_passes("compact sales", () => {
      write_file("sales.mbox", intact.replace("Parcel A has", "Parcel ? has"))
    })

    expect not history_subjects().has("B has arrived")
  })
}

test "whichever byte changes between the passes, the run fails and changes nothing" with scenarios {
  with_mailroom(() => {
    fill_mailbox()
    append_raw("unreadable\n")
    var edited = stored()
    at = each(0..edited.size)
    edited[at] ^= 1
    outcome = between_passes("compact sales", () => write_file("sales.mbox", edited))
    expect outcome.exit_code == 1 and stored() == edited and history_paths().is_empty()
  })
}

test "whatever fails as two compactions and a delivery overlap, nothing is lost" with scenarios {
  commands = ["compact sales", "deliver sales C", "compact sales"]
  with_mailroom(() => {
    fill_mailbox()
    outcomes = simulate(() => tasks.map(commands, command => run_command(command)))
    run_all(["deliver sales D"])
    power_loss()
    run_all(["compact sales"])

    expect subjects() == ["B has arrived", "C has arrived", "D has arrived"]
      or (outcomes[1].exit_code != 0 and subjects() == ["B has arrived", "D has arrived"])
    expect history_subjects() == ["A has arrived", "A was collected"]
  })
}

// Leaves nothing for a compaction to keep, and ann at the end.
fn finish_all() {
  run_all(["deliver sales A", "collect sales A", "read sales ann"])
}

test "a mailbox is emptied, and says so, just if nothing arrives before the swap" with scenarios {
  with_mailroom(() => {
    finish_all()
    body = "x".repeat(each(1, 100_000))  // The long one is copied before the lock is taken.
    outcome = interrupt("compact sales", () => _ = output_of("deliver sales B", body)) else return
    expect outcome.exit_code == 0 and subjects() == ["B has arrived"] and unread("ann") == [3]

    came_first = outcome.stdout.contains("1 notice, 0 reminders, 0 marks")
    expect outcome.stdout.ends_with("\nemptied: sales.mbox\n") == not came_first
    expect stored().contains("This mailbox was compacted") == came_first
  })
}

test "a mark or unreadable text that arrives keeps a mailbox from being emptied" with scenarios {
  with_mailroom(() => {
    finish_all()
    is_text = each(true, false)
    outcome = between_passes("compact sales --retire-unreadable", () => {
      if is_text { append_raw("Fro") } else { run_all(["deliver sales B", "collect sales B"]) }
    })

    expect outcome.exit_code == 0 and not outcome.stdout.contains("emptied")
    expect stored().ends_with(if is_text { "\n\nFro" } else { "B was collected\n\n\n" })
  })
}

test "a line break that only ends retired text doesn't keep a mailbox full" with scenarios {
  with_mailroom(() => {
    finish_all()
    append_raw("Fro")
    outcome = between_passes("compact sales --retire-unreadable", () => append_raw("\n"))
    expect outcome.stdout.ends_with("\nemptied: sales.mbox\n") and stored().is_empty()
  })
}

test "a delivery, a read or a lookup is right if the mailbox is emptied under it" with scenarios {
  command = each("deliver sales B", "read sales ann", "log sales")
  with_mailroom(() => {
    finish_all()
    logged = output_of("log sales")
    outcome = interrupt(command, () => run_all(["compact sales"])) else return
    expect outcome == CommandResult {
      stdout: match command {
        "deliver sales B" => "#3 Parcel B has arrived\n"
        "log sales" => logged
        else => ""
      },
    }

    expect unread("ann") == if command == "deliver sales B" { [3] } else { List<Int>() }
  })
}

test "numbers go on if the history is archived at any point of an emptying" with scenarios {
  with_mailroom(() => {
    finish_all()
    by_hand(() => io.make_folders("history"))
    _ = interrupt("compact sales", () => {
      by_hand(() => io.rename("history", "archive"))
      run_all(["deliver sales B"])
    }) else return

    expect unread("ann") == [3]
  })
}

test "whatever stops an emptying, its report is true and numbers go on" with scenarios {
  with_mailroom(() => {
    rounds = each(1, 2)
    if rounds == 2 {
      run_all(["deliver sales A", "collect sales A", "compact sales"])
    }

    finish_all()
    (before, logged) = (stored(), output_of("log sales"))
    outcome = simulate(() => run_command("compact sales"))
    if each(true, false) { power_loss() }
    expect stored().is_empty() or (stored() == before and not outcome.stdout.contains("emptied"))
    expect output_of("log sales") == logged

    archive_history()
    expect unread("ann").is_empty()
    run_all(["deliver sales B"])
    expect unread("ann") == [2 * rounds + 1]
  })
}

test "a lookup at any point of a compaction is right, and doesn't wait" with scenarios {
  lookup = "--wait 0s {each_lookup("A")}"
  with_mailroom(() => {
    fill_mailbox()
    expected = run_command(lookup)
    kill_compaction_at(each(:unstarted, :copied, :swapped))
    _ = interrupt("compact sales", () => { expect run_command(lookup) == expected })
  })
}

test "a compaction at any point of a lookup doesn't change its answer, or wait" with scenarios {
  lookup = "--wait 0s {each_lookup("A")}"
  with_mailroom(() => {
    fill_mailbox()
    expected = run_command(lookup)
    kill_compaction_at(each(:unstarted, :copied, :swapped))
    stage = each(Stage.copied, :swapped, :settled)
    outcome = interrupt(lookup, () => kill_compaction_at(stage)) else return
    expect outcome == expected
  })
}

test "whatever stops a compaction, a lookup is right before the next one" with scenarios {
  with_mailroom(() => {
    fill_mailbox()
    lookups = ["trace sales A", "log sales"]
    expected = lookups.map(lookup => run_command(lookup))
    _ = simulate(() => run_command("compact sales"))
    expect lookups.map(lookup => run_command(lookup)) == expected
  })
}
