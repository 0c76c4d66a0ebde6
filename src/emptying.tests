// A mailbox that a compaction leaves with nothing in it.
import server/scenarios {
  CommandResult, main_host, read_file, remove_file, run_command, write_file,
}
import ./scene { append_raw, archive_history, output_of, run_all, stored, unread, with_mailroom }

// Uses two numbers, and leaves the mailbox empty.
fn empty_mailbox() {
  run_all(["deliver sales A", "collect sales A", "compact sales"])
  write_file("sales.mbox", "")
}

fn next_number() -> Int { scene.numbers_in(output_of("deliver sales Z"))[0] }

test "numbers go on from an empty mailbox whose history is archived" with scenarios {
  with_mailroom(() => {
    rounds = each(1, 2)
    for _ in 0..rounds {
      empty_mailbox()
      archive_history()
    }

    expect next_number() == 2 * rounds + 1
  })
}

test "the number of an empty mailbox's first message isn't reused if it's damaged" with scenarios {
  with_mailroom(() => {
    for _ in 0..3 { empty_mailbox() }
    archive_history()
    expect next_number() == 7
    write_file("sales.mbox", stored().replace("arrived", "ARRIVED"))
    expect next_number() == 10
  })
}

test "numbers go on from the history if the saved record is missing or damaged" with scenarios {
  with_mailroom(() => {
    empty_mailbox()
    if each(true, false) {
      remove_file(".sales.last")
    } else {
      write_file(".sales.last", stored(".sales.last").replace(" 2 2027", " 1 2027"))
    }

    expect next_number() == 3
  })
}

test "a compaction that keeps something renews a saved record, but makes none" with scenarios {
  round = ["deliver sales A", "deliver sales B", "collect sales A", "compact sales"]
  with_mailroom(() => {
    run_all(round)
    expect read_file(".sales.last") is none
    run_all(["collect sales B", "compact sales"])
    run_all(round)
    write_file("sales.mbox", "")
    expect next_number() == 8
  })
}

test "a delivery to an empty mailbox needs no access to the history" with scenarios {
  with_mailroom(() => {
    empty_mailbox()
    main_host().edit_disk(disk => disk.denied = ["history", "history/sales"])
    expect next_number() == 3
  })
}

test "numbers go on from a restored backup's last, even once it's emptied" with scenarios {
  with_mailroom(() => {
    run_all(["deliver sales B", "collect sales B"])
    backup = stored()
    empty_mailbox()
    write_file("sales.mbox", backup)
    run_all(["compact sales"])
    write_file("sales.mbox", "")
    expect next_number() == 3
  })
}

test "a reader of an empty mailbox is refused just if they'd miss the next notice" with scenarios {
  place = each(0..=3)
  with_mailroom(() => {
    empty_mailbox()
    if each(true, false) { archive_history() }
    write_file("readers/sales/ann/place", "{place}\n")
    outcome = run_command("read sales ann")
    if place == 3 {
      expect outcome.exit_code == 1 and outcome.stderr.contains("isn't a place in this mailbox")
    } else {
      expect outcome == CommandResult {}
      run_all(["deliver sales B"])
      expect unread("ann") == [3]
    }
  })
}

test "a reader keeps its place if an empty mailbox's first delivery is torn" with scenarios {
  with_mailroom(() => {
    empty_mailbox()
    archive_history()
    write_file("readers/sales/ann/place", "2\n")
    append_raw("Fro")
    expect unread("ann").is_empty()
    run_all(["deliver sales B"])
    expect unread("ann") == [4]
  })
}
