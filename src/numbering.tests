// A new message's number, when the mailbox, the saved record and the history don't agree.
import server/scenarios { CommandResult, run_command, write_file }
import ./scene { archive_history, output_of, run_all, stored, unread, with_mailroom }

const crate_notice = """
  From mailroom Wed Jan  6 09:00:00 2027
  X-Mailroom: 86c34aff 8 3 2027-01-06T09:00:00Z notice W
  Date: Wed, 06 Jan 2027 09:00:00 GMT
  From: mailroom
  Subject: Parcel W has arrived

  A crate


  """

const record_of_43 = """
  From mailroom Thu Jan  7 23:00:00 2027
  X-Mailroom: 2c2828b5 69 43 2027-01-07T23:00:00Z compacted
  Date: Thu, 07 Jan 2027 23:00:00 GMT
  From: mailroom
  Subject: This mailbox was compacted

  Finished messages were moved to history/sales/000002-through-43.mbox


  """

test "numbers go on from the history if the mailbox's record is deleted" with scenarios {
  with_mailroom(() => {
    run_all(["deliver sales A"])
    notice = stored()
    run_all(["deliver sales B", "collect sales B", "read sales ann", "compact sales"])
    write_file("sales.mbox", notice)
    expect run_command("read sales ann") == CommandResult {}
    expect output_of("deliver sales C") == "#4 Parcel C has arrived\n"
    run_all(["deliver sales D"])
    expect unread("ann") == [4, 5]
  })
}

test "numbers go on from the saved record if the mailbox's is gone or damaged" with scenarios {
  (ending, number) = each(("", 44), (record_of_43.replace("Finished", "Fxnished"), 48))
  with_mailroom(() => {
    write_file("sales.mbox", crate_notice + ending)
    write_file(".sales.last", record_of_43)
    expect output_of("collect sales W") == "#{number} Parcel W was collected\n"
  })
}

test "a delivery is refused if only a damaged record knows the last number" with scenarios {
  with_mailroom(() => {
    run_all(["deliver sales A", "collect sales A", "compact sales"])
    archive_history()
    write_file(".sales.last", stored(".sales.last").replace("Finished", "Fxnished"))
    outcome = run_command("deliver sales C")
    expect outcome.exit_code == 1 and outcome.stdout == "" and stored().is_empty()
    expect outcome.stderr.contains(".sales.last")
    expect run_command("list sales") == CommandResult {}

    // README.md gives this way to go on.
    write_file("history/sales/000001-through-2.mbox", "")
    expect output_of("deliver sales C") == "#3 Parcel C has arrived\n"
  })
}
