// A mailbox that a compaction leaves with nothing in it.
import server/scenarios { CommandResult, power_loss, run_command, write_file }
import ./pausing { between_passes, interrupt }
import ./scene {
  append_raw, archive_history, deliver_and_get_number, empty_mailbox, finish_all, numbers_in,
  output_of, run_all, stored, subjects, unread, with_mailroom,
}

const first_batch = "history/sales/000001-through-2.mbox"
const nothing = "0 notices, 0 reminders, 0 marks (0 bytes)"
const first_retired = "retired: 1 notice, 0 reminders, 1 mark (405 bytes)"

const collected_parcel = """
  From mailroom Mon Jan  4 09:00:00 2027
  X-Mailroom: 7ac37a2e 15 1 2027-01-04T09:00:00Z notice P-17
  Date: Mon, 04 Jan 2027 09:00:00 GMT
  From: mailroom
  Subject: Parcel P-17 has arrived

  >From Acme Ltd

  From mailroom Tue Jan  5 10:00:00 2027
  X-Mailroom: abe5f41d 17 2 2027-01-05T10:00:00Z collected P-17
  Date: Tue, 05 Jan 2027 10:00:00 GMT
  From: mailroom
  Subject: Parcel P-17 was collected

  Collected by ann


  """

const earlier_record = """
  From mailroom Tue Jan  5 23:00:00 2027
  X-Mailroom: 2438e335 68 2 2027-01-05T23:00:00Z compacted
  Date: Tue, 05 Jan 2027 23:00:00 GMT
  From: mailroom
  Subject: This mailbox was compacted

  Finished messages were moved to history/sales/000001-through-2.mbox


  """

const tube_notice = """
  From mailroom Wed Jan  6 09:00:00 2027
  X-Mailroom: 90a2e579 12 3 2027-01-06T09:00:00Z notice P-18
  Date: Wed, 06 Jan 2027 09:00:00 GMT
  From: mailroom
  Subject: Parcel P-18 has arrived

  A long tube


  """

const tube_reminder_and_mark = """
  From mailroom Thu Jan  7 09:00:00 2027
  X-Mailroom: c4a8dff9 16 4 2027-01-07T09:00:00Z reminder P-18
  Date: Thu, 07 Jan 2027 09:00:00 GMT
  From: mailroom
  Subject: Parcel P-18 is still waiting

  Please fetch it

  From mailroom Thu Jan  7 12:00:00 2027
  X-Mailroom: 15e886f8 0 5 2027-01-07T12:00:00Z collected P-18
  Date: Thu, 07 Jan 2027 12:00:00 GMT
  From: mailroom
  Subject: Parcel P-18 was collected



  """

test "a mailbox with nothing left is emptied, and isn't missing" with scenarios {
  with_mailroom(() => {
    write_file("sales.mbox", collected_parcel)
    expect output_of("compact sales")
      == "kept: {nothing}\n{first_retired}\nhistory: {first_batch}\nemptied: sales.mbox\n"
    expect stored().is_empty() and stored(first_batch) == collected_parcel.bytes
    expect run_command("list sales") == CommandResult {}
    expect output_of("log sales")
      == "P-17 since 2027-01-04T09:00:00Z, 0 reminders, collected 2027-01-05T10:00:00Z by ann\n"
    expect numbers_in(output_of("trace sales P-17")) == [1, 2]
    expect output_of("compact sales") == "kept: {nothing}\nretired: {nothing}\n"
  })
}

test "a mailbox with a waiting parcel keeps it, and gets a record" with scenarios {
  with_mailroom(() => {
    write_file("sales.mbox", collected_parcel + tube_notice)
    expect output_of("compact sales") == """
      kept: 1 notice, 0 reminders, 0 marks (196 bytes)
      {first_retired}
      history: history/sales/000001-through-3.mbox

      """
    expect stored().starts_with(tube_notice) and stored().contains("This mailbox was compacted")
  })
}

test "an earlier record is retired with the last parcel" with scenarios {
  with_mailroom(() => {
    before = earlier_record + tube_notice + tube_reminder_and_mark
    write_file("sales.mbox", before)
    write_file(first_batch, collected_parcel)
    expect output_of("compact sales") == """
      kept: {nothing}
      retired: 1 notice, 1 reminder, 1 mark (591 bytes)
      history: history/sales/000002-through-5.mbox
      emptied: sales.mbox

      """
    expect stored().is_empty() and stored("history/sales/000002-through-5.mbox") == before.bytes
  })
}

test "an earlier record alone is nothing to retire" with scenarios {
  with_mailroom(() => {
    write_file("sales.mbox", earlier_record)
    expect output_of("compact sales {each("", "--retire-unreadable")}")
      == "kept: {nothing}\nretired: {nothing}\n"
    expect stored() == earlier_record.bytes
  })
}

test "unreadable text keeps a mailbox from being emptied until it's retired" with scenarios {
  with_mailroom(() => {
    write_file("sales.mbox", concat(["half a delivery\n", collected_parcel]))
    expect run_command("compact sales") == CommandResult {
      stdout: "kept: {nothing}, and 16 unreadable bytes\n{first_retired}\nhistory: {first_batch}\n",
      stderr: "mailroom: sales.mbox: bytes that aren't an intact message: 16\n",
    }

    expect output_of("compact sales --retire-unreadable") == """
      kept: {nothing}
      retired: {nothing}, and 16 unreadable bytes
      history: history/sales/000002-through-2.mbox
      emptied: sales.mbox

      """
    expect stored().is_empty()
  })
}

test "a delivery that fails doesn't turn an empty mailbox into a missing one" with scenarios {
  with_mailroom(() => {
    empty_mailbox()
    _ = simulate(() => run_command("deliver sales B"))
    expect run_command("list sales").exit_code == 0 and deliver_and_get_number() >= 3
  })
}

test "a mailbox is emptied, and says so, just if nothing arrives before the swap" with scenarios {
  with_mailroom(() => {
    finish_all()
    body = "x".repeat(each(1, 100_000))  // The long one is copied before the lock is taken.
    outcome = interrupt("compact sales", () => _ = output_of("deliver sales B", body)) else return
    expect outcome.exit_code == 0 and subjects() == ["B has arrived"] and unread("ann") == [3]

    came_first = outcome.stdout.contains("1 notice, 0 reminders, 0 marks")
    expect outcome.stdout.ends_with("\nemptied: sales.mbox\n") == not came_first
    expect stored().contains("This mailbox was compacted") == came_first
  })
}

test "a mark or unreadable text that arrives keeps a mailbox from being emptied" with scenarios {
  with_mailroom(() => {
    finish_all()
    is_text = each(true, false)
    outcome = between_passes("compact sales --retire-unreadable", () => {
      if is_text { append_raw("Fro") } else { run_all(["deliver sales B", "collect sales B"]) }
    })

    expect outcome.exit_code == 0 and not outcome.stdout.contains("emptied")
    expect stored().ends_with(if is_text { "\n\nFro" } else { "B was collected\n\n\n" })
  })
}

test "a line break that only ends retired text doesn't keep a mailbox full" with scenarios {
  with_mailroom(() => {
    finish_all()
    append_raw("Fro")
    outcome = between_passes("compact sales --retire-unreadable", () => append_raw("\n"))
    expect outcome.stdout.ends_with("\nemptied: sales.mbox\n") and stored().is_empty()
  })
}

test "a delivery, a read or a lookup is right if the mailbox is emptied under it" with scenarios {
  command = each("deliver sales B", "read sales ann", "log sales")
  with_mailroom(() => {
    finish_all()
    logged = output_of("log sales")
    outcome = interrupt(command, () => run_all(["compact sales"])) else return
    expect outcome == CommandResult {
      stdout: match command {
        "deliver sales B" => "#3 Parcel B has arrived\n"
        "log sales" => logged
        else => ""
      },
    }

    expect unread("ann") == if command == "deliver sales B" { [3] } else { List<Int>() }
  })
}

test "whatever stops an emptying, its report is true and numbers go on" with scenarios {
  with_mailroom(() => {
    rounds = each(1, 2)
    if rounds == 2 {
      run_all(["deliver sales A", "collect sales A", "compact sales"])
    }

    finish_all()
    (before, logged) = (stored(), output_of("log sales"))
    outcome = simulate(() => run_command("compact sales"))
    if each(true, false) { power_loss() }
    expect stored().is_empty() or (stored() == before and not outcome.stdout.contains("emptied"))
    expect output_of("log sales") == logged

    archive_history()
    expect unread("ann").is_empty()
    run_all(["deliver sales B"])
    expect unread("ann") == [2 * rounds + 1]
  })
}
