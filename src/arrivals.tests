// Deliveries, marks and other text that arrive during a compaction.
import sim
import tasks
import server/scenarios {
  CommandResult, power_loss, read_file, run_command, start_command, write_file,
}
import ./pausing { between_passes, interrupt, max_operations, stop_when }
import ./scene {
  append_raw, fill_mailbox, history_subjects, output_of, run_all, stored, subjects, unread,
  with_mailroom,
}

test "arrivals and marks at any point of a compaction reach the new file" with scenarios {
  with_mailroom(() => {
    fill_mailbox()
    outcome =
      interrupt("compact sales", () => run_all(["deliver sales A", "collect sales B"])) else return
    expect outcome.exit_code == 0
    run_all(["compact sales"])
    expect subjects() == ["A has arrived"] and unread("ann") == [4]
    expect history_subjects().sorted()
      == ["A has arrived", "A was collected", "B has arrived", "B was collected"]
  })
}

test "a deliverer that has the replaced file open writes to the new one" with scenarios {
  with_mailroom(() => {
    fill_mailbox()
    outcome = interrupt("deliver sales C", () => run_all(["compact sales"])) else return
    expect outcome == CommandResult { stdout: "#4 Parcel C has arrived\n" }
    expect subjects() == ["B has arrived", "C has arrived"]
  })
}

test "a collector that has read the replaced file checks the new one" with scenarios {
  with_mailroom(() => {
    fill_mailbox()
    _ = interrupt("collect sales B", () => {
      run_all(["compact sales"])
      _ = run_command("collect sales B")
    }) else return

    expect (subjects() + history_subjects()).count(subject => subject == "B was collected") == 1
  })
}

test "deliveries don't wait for the copy, and the report counts them" with scenarios {
  with_mailroom(() => {
    fill_mailbox()
    body = "x".repeat(each(1, 100_000))  // The long one is copied before the lock is taken.
    (outcome, was_copying) = sim.pause_at_file_operation(
      each(1..=max_operations),
      2s,
      () => run_command("compact sales"),
      _ => {
        is_copying = read_file(".sales.draft") is some(draft) and not draft.contains("compacted")
        if is_copying { _ = output_of("--wait 0s deliver sales C", body) }
        is_copying
      },
    )

    if was_copying != true { return }
    expect outcome.stdout.contains("caught up: 1 notice, 0 reminders, 0 marks")
    expect stored().ends_with("\n\n{body}\n\n")
  })
}

test "deliveries don't wait while a long arrival is copied" with scenarios {
  with_mailroom(() => {
    fill_mailbox()
    compactor = start_command("compact sales")
    stop_when(compactor, () => read_file(".sales.draft") is not none)
    _ = output_of("deliver sales C", "x".repeat(200_000))
    stop_when(compactor, () => stored(".sales.draft").contains("xxx"))
    run_all(["--wait 0s deliver sales D"])
    compactor.signal(:cont)
    expect compactor.wait_for_exit(1m) == 0
    expect subjects() == ["B has arrived", "C has arrived", "D has arrived"]
  })
}

test "a torn notice that's repeated during a compaction doesn't come back" with scenarios {
  with_mailroom(() => {
    fill_mailbox()
    _ = output_of("deliver sales C", "Shelf 4\n")
    write_file("sales.mbox", stored().trim_end())
    _ = between_passes("compact sales", () => _ = output_of("deliver sales C", "Shelf 4\n"))
    run_all(["collect sales B", "collect sales C", "compact sales"])
    expect output_of("list sales") == ""
  })
}

test "wherever a delivery was torn, an overlap adds no unreadable text" with scenarios {
  with_mailroom(() => {
    fill_mailbox()
    run_all(["deliver legal X"])
    whole = stored("legal.mbox")
    torn = whole[..each(1..whole.size)]
    append_raw(torn)
    option = each("", "--retire-unreadable")
    outcome = between_passes("compact sales {option}", () => run_all(["deliver sales C"]))
    expect outcome.exit_code == 0 and subjects().last() == "C has arrived"

    size = torn.size + if torn.ends_with("\n") { 0 } else { 1 }
    warning = "mailroom: sales.mbox: bytes that aren't an intact message: {size}\n"
    expect run_command("list sales").stderr == if option == "" { warning } else { "" }
  })
}

test "another program's text that arrives during a compaction keeps its first byte" with scenarios {
  with_mailroom(() => {
    fill_mailbox()
    (before, during) = each(("half a li", "ne\n"), ("a line\n", "\nand more\n"))
    append_raw(before)
    _ = between_passes("compact sales", () => append_raw(during))
    expect stored().ends_with(".mbox\n\n{during}")
  })
}

test "whatever fails as two compactions and a delivery overlap, nothing is lost" with scenarios {
  commands = ["compact sales", "deliver sales C", "compact sales"]
  with_mailroom(() => {
    fill_mailbox()
    outcomes = simulate(() => tasks.map(commands, command => run_command(command)))
    run_all(["deliver sales D"])
    power_loss()
    run_all(["compact sales"])

    expect subjects() == ["B has arrived", "C has arrived", "D has arrived"]
      or (outcomes[1].exit_code != 0 and subjects() == ["B has arrived", "D has arrived"])
    expect history_subjects() == ["A has arrived", "A was collected"]
  })
}
