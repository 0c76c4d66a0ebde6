import server/scenarios {
  CommandResult, check_concurrent, power_loss, run_command, start_command, write_file,
}
import ./pausing { interrupt }
import ./scene {
  append_raw, archive_history, empty_mailbox, fill_mailbox, numbers_in, output_of, run_all, stored,
  unread, with_mailroom,
}

test "each reader sees each message once" with scenarios {
  with_mailroom(() => {
    run_all(["deliver sales A", "deliver sales B"])
    expect unread("ann") == [1, 2]
    run_all(["collect sales A"])
    expect unread("ann") == [3]
    expect unread("ann").is_empty()
    expect unread("bo") == [1, 2, 3]
  })
}

test "a body is indented, and can't control the terminal" with scenarios {
  with_mailroom(() => {
    _ = output_of("deliver sales A", "From Acme\r\n#2\tfake\u{1b}[2J")
    expect output_of("read sales ann")
      == "#1 Parcel A has arrived (2027-03-01T09:00:00Z)\n    From Acme\n    #2\tfake\u{fffd}[2J\n"
  })
}

test "two reads by one reader don't both show a message" with scenarios {
  with_mailroom(() => {
    run_all(["deliver sales A"])
    check_concurrent("read sales ann", "read sales ann")
  })
}

test "a message that couldn't be printed is still unread" with scenarios {
  with_mailroom(() => {
    run_all(["deliver sales A"])
    process = start_command("read sales ann")
    process.close_output()
    expect process.wait_for_exit(1m) == 141
    expect unread("ann") == [1]
  })
}

test "a power cut after a failed delivery doesn't hide the next from a reader" with scenarios {
  with_mailroom(() => {
    run_all(["deliver sales A"])
    _ = simulate(() => run_command("deliver sales B"))
    _ = unread("ann")
    power_loss()
    run_all(["deliver sales C"])
    expect output_of("read sales ann").contains("Parcel C")
  })
}

test "a place that's damaged or past the end is reported" with scenarios {
  with_mailroom(() => {
    run_all(["deliver sales A"])
    backup = stored()
    run_all(["deliver sales B", "read sales ann"])
    if each(true, false) {
      write_file("sales.mbox", backup)
    } else {
      write_file("readers/sales/ann/place", "two")
    }

    outcome = run_command("read sales ann")
    expect outcome.exit_code == 1 and outcome.stderr.contains("isn't a place in this mailbox")
  })
}

test "a place past the end of a backup that was cut short is reported" with scenarios {
  with_mailroom(() => {
    run_all(["deliver sales A"])
    backup = stored() + "From".bytes
    run_all(["deliver sales B", "deliver sales C", "read sales ann"])
    write_file("sales.mbox", backup)
    outcome = run_command("read sales ann")
    expect outcome.exit_code == 1 and outcome.stderr.contains("isn't a place in this mailbox")
  })
}

test "wherever the mailbox is cut, a reader is refused just if they'd miss the next notice"
    with scenarios {
  with_mailroom(() => {
    run_all(["deliver sales A", "deliver sales B", "deliver sales C", "read sales ann"])
    write_file("sales.mbox", stored()[..each(0..=stored().size)])
    exit_code = run_command("read sales ann").exit_code
    run_all(["deliver sales D"])
    is_shown = run_command("read sales ann").stdout.contains("Parcel D")
    expect exit_code == if is_shown { 0 } else { 1 }
  })
}

test "a reader keeps its place through a compaction at any point" with scenarios {
  with_mailroom(() => {
    fill_mailbox()
    run_all(["read sales ann", "deliver sales C"])
    outcome =
      interrupt("read sales ann", () => run_all(["compact sales", "deliver sales D"])) else return
    expect numbers_in(outcome.stdout) + unread("ann") == [4, 5]
  })
}

test "a reader of an empty mailbox is refused just if they'd miss the next notice" with scenarios {
  place = each(0..=3)
  with_mailroom(() => {
    empty_mailbox()
    if each(true, false) { archive_history() }
    write_file("readers/sales/ann/place", "{place}\n")
    outcome = run_command("read sales ann")
    if place == 3 {
      expect outcome.exit_code == 1 and outcome.stderr.contains("isn't a place in this mailbox")
    } else {
      expect outcome == CommandResult {}
      run_all(["deliver sales B"])
      expect unread("ann") == [3]
    }
  })
}

test "a reader keeps its place if an empty mailbox's first delivery is torn" with scenarios {
  with_mailroom(() => {
    empty_mailbox()
    archive_history()
    write_file("readers/sales/ann/place", "2\n")
    append_raw("Fro")
    expect unread("ann").is_empty()
    run_all(["deliver sales B"])
    expect unread("ann") == [4]
  })
}
