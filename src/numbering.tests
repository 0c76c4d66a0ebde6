// Which number a new message gets. damage.tests also checks that on generated commands.
import io
import server/scenarios {
  CommandResult, main_host, read_file, remove_file, run_command, write_file,
}
import ./pausing { interrupt }
import ./scene {
  append_raw, archive_history, by_hand, deliver_and_get_number, edit_file, empty_mailbox, encoded,
  fill_mailbox, finish_all, numbers_in, output_of, run_all, stored, subjects, unread, with_mailroom,
}

const crate_notice = """
  From mailroom Wed Jan  6 09:00:00 2027
  X-Mailroom: 86c34aff 8 3 2027-01-06T09:00:00Z notice W
  Date: Wed, 06 Jan 2027 09:00:00 GMT
  From: mailroom
  Subject: Parcel W has arrived

  A crate


  """

const record_of_43 = """
  From mailroom Thu Jan  7 23:00:00 2027
  X-Mailroom: 2c2828b5 69 43 2027-01-07T23:00:00Z compacted
  Date: Thu, 07 Jan 2027 23:00:00 GMT
  From: mailroom
  Subject: This mailbox was compacted

  Finished messages were moved to history/sales/000002-through-43.mbox


  """

test "notices are numbered in each department" with scenarios {
  with_mailroom(() => {
    expect output_of("deliver sales A", "Shelf 4") == "#1 Parcel A has arrived\n"
    expect output_of("deliver legal B") == "#1 Parcel B has arrived\n"
    expect output_of("deliver sales C", stored()) == "#2 Parcel C has arrived\n"
    expect subjects() == ["A has arrived", "C has arrived"]
  })
}

test "the numbers of damaged messages aren't used again" with scenarios {
  with_mailroom(() => {
    for parcel in ["A", "B"] { _ = output_of("deliver sales {parcel}") }
    edit_file("sales.mbox", "arrived", "ARRIVED")
    expect output_of("deliver sales C") == "#6 Parcel C has arrived\n"
  })
}

test "numbers and readers' places outlast a mailbox that's emptied" with scenarios {
  with_mailroom(() => {
    run_all([
      "deliver sales A", "read sales bo", "collect sales A", "read sales ann", "compact sales",
    ])
    expect unread("ann").is_empty()
    run_all(["deliver sales A"])
    for reader in ["ann", "bo", "new"] { expect unread(reader) == [3] }
  })
}

fn damage_records() {
  for path in ["sales.mbox", ".sales.last"] {
    if read_file(path) is not none { edit_file(path, "compacted", "damaged") }
  }
}

test "numbers don't go back if a compaction's record is damaged" with scenarios {
  with_mailroom(() => {
    fill_mailbox(has_reminders: true)
    run_all(["collect sales B", "read sales ann", "compact sales"])
    damage_records()
    write_file("sales.mbox", each("", "damaged"))
    run_all(["deliver sales C"])
    expect output_of("read sales ann").contains("Parcel C")
  })
}

test "numbers don't go back if the record of an interrupted compaction is damaged" with scenarios {
  with_mailroom(() => {
    fill_mailbox(has_reminders: true)
    run_all(["collect sales B", "read sales ann"])
    _ = simulate(() => run_command("compact sales"))
    damage_records()
    run_all(["deliver sales C"])
    expect output_of("read sales ann").contains("Parcel C")
  })
}

test "numbers go on from an empty mailbox whose history is archived" with scenarios {
  with_mailroom(() => {
    rounds = each(1, 2)
    for _ in 0..rounds {
      empty_mailbox()
      archive_history()
    }

    expect deliver_and_get_number() == 2 * rounds + 1
  })
}

test "the number of an empty mailbox's first message isn't reused if it's damaged" with scenarios {
  with_mailroom(() => {
    for _ in 0..3 { empty_mailbox() }
    archive_history()
    expect deliver_and_get_number() == 7
    edit_file("sales.mbox", "arrived", "ARRIVED")
    expect deliver_and_get_number() == 10
  })
}

test "numbers go on from the history if the saved record is missing or damaged" with scenarios {
  with_mailroom(() => {
    empty_mailbox()
    if each(true, false) {
      remove_file(".sales.last")
    } else {
      edit_file(".sales.last", " 2 2027", " 1 2027")
    }

    expect deliver_and_get_number() == 3
  })
}

test "a compaction that keeps something renews a saved record, but makes none" with scenarios {
  round = ["deliver sales A", "deliver sales B", "collect sales A", "compact sales"]
  with_mailroom(() => {
    run_all(round)
    expect read_file(".sales.last") is none
    run_all(["collect sales B", "compact sales"])
    run_all(round)
    write_file("sales.mbox", "")
    expect deliver_and_get_number() == 8
  })
}

test "a delivery to an empty mailbox needs no access to the history" with scenarios {
  with_mailroom(() => {
    empty_mailbox()
    main_host().edit_disk(disk => disk.denied = ["history", "history/sales"])
    expect deliver_and_get_number() == 3
  })
}

test "numbers don't go back to a restored backup's last, even once it's emptied" with scenarios {
  with_mailroom(() => {
    run_all(["deliver sales B", "collect sales B"])
    backup = stored()
    empty_mailbox()
    write_file("sales.mbox", backup)
    run_all(["compact sales"])
    archive_history()
    expect stored().is_empty() and deliver_and_get_number() == 5
  })
}

test "numbers go on if the history is archived at any point of an emptying" with scenarios {
  with_mailroom(() => {
    finish_all()
    by_hand(() => io.make_folders("history"))
    _ = interrupt("compact sales", () => {
      by_hand(() => io.rename("history", "archive"))
      run_all(["deliver sales B"])
    }) else return

    expect unread("ann") == [3]
  })
}

test "numbers go on from the history if the mailbox's record is deleted" with scenarios {
  with_mailroom(() => {
    run_all(["deliver sales A"])
    notice = stored()
    run_all(["deliver sales B", "collect sales B", "read sales ann", "compact sales"])
    write_file("sales.mbox", notice)
    expect run_command("read sales ann") == CommandResult {}
    expect output_of("deliver sales C") == "#4 Parcel C has arrived\n"
    run_all(["deliver sales D"])
    expect unread("ann") == [4, 5]
  })
}

test "numbers go on from the saved record if the mailbox's is gone or damaged" with scenarios {
  (ending, number) = each(("", 44), (record_of_43.replace("Finished", "Fxnished"), 48))
  with_mailroom(() => {
    write_file("sales.mbox", crate_notice + ending)
    write_file(".sales.last", record_of_43)
    expect output_of("collect sales W") == "#{number} Parcel W was collected\n"
  })
}

test "a delivery is refused if only a damaged record knows the last number" with scenarios {
  with_mailroom(() => {
    run_all(["deliver sales A", "collect sales A", "compact sales"])
    archive_history()
    edit_file(".sales.last", "Finished", "Fxnished")
    outcome = run_command("deliver sales C")
    expect outcome.exit_code == 1 and outcome.stdout == "" and stored().is_empty()
    expect outcome.stderr.contains(".sales.last")
    expect run_command("list sales") == CommandResult {}

    // README.md gives this way to go on.
    write_file("history/sales/000001-through-2.mbox", "")
    expect output_of("deliver sales C") == "#3 Parcel C has arrived\n"
  })
}

// What the mailbox, the saved record and the history may each be like. `number` is the highest that
// can be read from it.
table Contents | number: Int | is_torn: Bool {
  empty        | 0           | false
  only_torn    | 0           | true
  intact       | 20          | false
  torn         | 20          | true
}

table Record | number: Int {
  missing    | 0
  damaged    | 0
  denied     | 0
  behind     | 10
  ahead      | 30
}

table Named | number: Int {
  missing   | 0
  stray     | 0
  denied    | 0
  behind    | 5
  between   | 25
  ahead     | 40
  swapped   | 40
  unswapped | 40
}

fn make_room(contents: Contents, saved: Record, named: Named) {
  whole = if contents.number > 0 { encoded(contents.number, :notice("A")) } else { [] }
  write_file("sales.mbox", concat([whole, if contents.is_torn { "Fro" } else { "" }]))
  match saved {
    :missing => {}
    :damaged => write_file(".sales.last", encoded(99, :compacted)[1..])
    :denied => write_file(".sales.last", encoded(99, :compacted))
    :behind | :ahead => write_file(".sales.last", encoded(saved.number, :compacted))
  }

  // The latest run needn't have the highest number, if files were archived and put back.
  batch = "000001-through-{named.number}.mbox"
  names: List<Text> = match named {
    :missing => []
    :stray => ["1-through-99.mbox", "claims.pending"]
    :denied => ["000001-through-99.mbox"]
    :behind | :between | :ahead => [batch, "000002-through-1.mbox"]
    :swapped | :unswapped => ["{batch}.pending"]
  }

  for name in names { write_file("history/sales/{name}", "") }
  if named == :unswapped { write_file(".sales.draft", "") }
  main_host().edit_disk(disk => {
    if saved == :denied { disk.denied.push(".sales.last") }
    if named == :denied { disk.denied.push("history/sales") }
  })
}

// The file that a delivery can't do without, if there is one.
fn lacking(contents: Contents, saved: Record, named: Named) -> Str? {
  if contents == :intact { return none }
  if contents.number == 0 and saved == :denied { return ".sales.last" }
  if named == :denied and (contents.is_torn or saved.number == 0) { return "history/sales" }
  if contents == :empty and saved == :damaged and named.number == 0 { return ".sales.last" }
  none
}

test "whatever the room's files show as used, the next number and a reader go on from it"
    with scenarios {
  (contents, saved, named) = (each(Contents.all), each(Record.all), each(Named.all))
  with_mailroom(() => {
    make_room(contents, saved, named)
    if lacking(contents, saved, named) is some(path) {
      before = stored()
      outcome = run_command("deliver sales B")
      expect outcome.exit_code == 1 and outcome.stderr.contains(path) and stored() == before
      return
    }

    // A run that never swapped has already counted the torn text.
    skipped = if contents.is_torn and named != :unswapped { 1 } else { 0 }
    last = max(contents.number, max(saved.number, named.number)) + skipped
    write_file("readers/sales/ann/place", "{last}\n")
    write_file("readers/sales/bo/place", "{last + 1}\n")
    expect unread("ann").is_empty()
    expect run_command("read sales bo").stderr.contains("isn't a place in this mailbox")
    expect numbers_in(output_of("deliver sales B")) == [last + 1]
    expect unread("ann") == [last + 1]
  })
}

test "a torn end isn't skipped again after a killed run that counted it" with scenarios {
  with_mailroom(() => {
    write_file("sales.mbox", encoded(1, :notice("A")) + encoded(2, :notice("B")))
    append_raw("From mailroom Tue Jan  5 09:00:00 2027\nX-Mail")
    write_file("history/sales/000001-through-3.mbox.pending", "")
    write_file(".sales.draft", "")
    write_file("history/sales/000007-through-99.mbox.gz", "x")
    expect output_of("deliver sales C", "A box\n") == "#4 Parcel C has arrived\n"
  })
}

test "a number that's given after a killed run isn't used again if it's damaged" with scenarios {
  with_mailroom(() => {
    make_room(:intact, :missing, :missing)
    append_raw("torn\n".repeat(300))
    write_file("history/sales/000001-through-40.mbox.pending", "")
    write_file(".sales.draft", "")
    expect numbers_in(output_of("deliver sales B")) == [41]
    run_all(["read sales ann", "compact sales"])
    edit_file("sales.mbox", "Parcel B", "Parcel ?")
    run_all(["deliver sales C"])
    expect output_of("read sales ann").contains("Parcel C")
  })
}

test "an intact mailbox needs neither of the other two to be the right kind of file"
    with scenarios {
  path = each("history", "history/sales", ".sales.last", ".sales.last/inside")
  with_mailroom(() => {
    run_all(["deliver sales A"])
    write_file(path, "")
    expect numbers_in(output_of("deliver sales B")) == [2]
  })
}

test "numbers go on from a record just before the last message, if that's higher" with scenarios {
  with_mailroom(() => {
    write_file("sales.mbox", concat([crate_notice, record_of_43, encoded(8, :notice("A"))]))
    expect output_of("deliver sales C", "A box\n") == "#44 Parcel C has arrived\n"
  })
}

test "numbers don't start again beside a saved record that can't be read" with scenarios {
  with_mailroom(() => {
    write_file("sales.mbox", encoded(0, :notice("A")))
    write_file(".sales.last", record_of_43)
    main_host().edit_disk(disk => disk.denied = [".sales.last"])
    expect run_command("deliver sales B")
      == CommandResult { exit_code: 1, stderr: "mailroom: \".sales.last\": access is denied\n" }
  })
}

// With the history archived, a message can get a lower number than a damaged record before it had.
test "numbers go on from the highest, if a repair has left them out of order" with scenarios {
  with_mailroom(() => {
    write_file("sales.mbox", crate_notice + record_of_43.replace("Finished", "Fxnished"))
    expect numbers_in(output_of("deliver sales A")) == [8]

    // Only a compaction looks further back than a long message.
    is_far_back = each(false, true)
    if is_far_back { _ = output_of("deliver sales B", "x".repeat(100_000)) }
    run_all(["collect sales A"])
    edit_file("sales.mbox", "Fxnished", "Finished")
    if is_far_back { run_all(["compact sales"]) }
    expect numbers_in(output_of("deliver sales C")) == [44]
  })
}

test "a number that can't be raised is an error, and changes nothing" with scenarios {
  largest = 1 << 56
  (name, ending, command) = each(
    ("{largest}-through-1.mbox", "", "compact sales"),
    ("000001-through-{largest}.mbox", "torn", "compact sales"),
    ("000001-through-{largest - 1}.mbox", "torn", "deliver sales C"),
  )
  with_mailroom(() => {
    fill_mailbox(has_reminders: true)
    append_raw(ending)
    write_file("history/sales/{name}", "")
    before = stored()
    expect run_command(command).exit_code == 1 and stored() == before
  })
}
