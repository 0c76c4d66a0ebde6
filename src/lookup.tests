import file_details
import server/scenarios { CommandResult, main_host, remove_file, run_command, write_file }
import ./pausing { Stage, interrupt, kill_compaction_at }
import ./scene {
  append_raw, by_hand, each_lookup, edit_file, encoded, fill_mailbox, numbers_in, output_of,
  run_all, stored, with_mailroom,
}

const first_batch = "history/sales/000001-through-5.mbox"

const first_parcel = """
  #1 Parcel P-17 has arrived (2027-01-04T09:00:00Z)
      From Acme Ltd
  #3 Parcel P-17 is still waiting (2027-01-05T09:00:00Z)
      Please fetch it
  #5 Parcel P-17 was collected (2027-01-05T23:59:59Z)
      Collected by front desk

  """

const second_parcel = "#7 Parcel P-17 has arrived (2027-01-07T08:30:00Z)\n    A new box\n"

const first_line =
  "P-17 since 2027-01-04T09:00:00Z, 1 reminder, collected 2027-01-05T23:59:59Z by front desk\n"

const second_line = "P-18 since 2027-01-04T10:00:00Z, 0 reminders, collected 2027-01-06T00:00:00Z\n"

type Compaction = finished | killed_before_swap | killed_after_swap

fn write_sample_room(compaction: Compaction = :finished) {
  notice = encoded(1, :notice("P-17"), "2027-01-04T09:00:00Z", "From Acme Ltd\n")
  tube = encoded(2, :notice("P-18"), "2027-01-04T10:00:00Z", "A long tube\n")
  reminder = encoded(3, :reminder("P-17"), "2027-01-05T09:00:00Z", "Please fetch it\n")
  neighbor = encoded(4, :notice("P-170"), "2027-01-05T11:00:00Z", "Next to P-17 and P-1\n")
  mark = encoded(5, :collected("P-17"), "2027-01-05T23:59:59.900Z", "Collected by front desk\n")
  moved = "Finished messages were moved to {first_batch}\n"
  draft = tube + neighbor + encoded(5, :compacted, "2027-01-05T23:59:59.950Z", moved)
  later = encoded(6, :collected("P-18"), "2027-01-06T00:00:00Z", "")
    + encoded(7, :notice("P-17"), "2027-01-07T08:30:00Z", "A new box\n")

  suffix = if compaction is :finished { "" } else { ".pending" }
  write_file(first_batch + suffix, notice + reminder + mark)
  match compaction {
    :finished => write_file("sales.mbox", draft + later)
    :killed_after_swap => write_file("sales.mbox", draft)
    :killed_before_swap => {
      write_file(".sales.draft", draft)
      write_file("sales.mbox", notice + tube + reminder + neighbor + mark + later)
    }
  }
}

test "a trace shows every parcel with exactly that label" with scenarios {
  with_mailroom(() => {
    write_sample_room(each(:finished, :killed_before_swap))
    expect run_command("trace sales P-17")
      == CommandResult { stdout: "{first_parcel}{second_parcel}P-17 is waiting\n" }
  })
}

test "a trace finds what a killed compaction hadn't published" with scenarios {
  with_mailroom(() => {
    write_sample_room(:killed_after_swap)
    expect run_command("trace sales P-17")
      == CommandResult { stdout: "{first_parcel}P-17 isn't waiting\n" }
  })
}

test "a label that no message has is told apart from a collected one" with scenarios {
  label = each("P-1", "p-17", "a=\"b\"")
  with_mailroom(() => {
    write_sample_room()
    expect run_command("trace sales '{label}'")
      == CommandResult { exit_code: 3, stderr: "mailroom: no record of parcel {label}\n" }
  })
}

test "a parcel whose retired mark is damaged still isn't waiting" with scenarios {
  with_mailroom(() => {
    run_all(["deliver sales A", "collect sales A", "compact sales"])
    edit_file("history/sales/000001-through-2.mbox", "was collected", "was damaged")
    expect output_of("trace sales A")
      == "#1 Parcel A has arrived (2027-03-01T09:00:00Z)\nA isn't waiting\n"
  })
}

test "a reminder that's repaired after its mark was retired is traced in order" with scenarios {
  with_mailroom(() => {
    run_all(["deliver sales A", "remind sales A", "collect sales A"])
    edit_file("sales.mbox", "still", "STILL")
    run_all(["compact sales"])
    edit_file("sales.mbox", "STILL", "still")
    printed = output_of("trace sales A")
    expect numbers_in(printed) == [1, 2, 3]
    expect printed.ends_with("\nA is waiting\n") and output_of("list sales").starts_with("A since")
  })
}

test "archived files count again once they're back, though runs started again" with scenarios {
  with_mailroom(() => {
    round = ["deliver sales A", "collect sales A", "compact sales"]
    for _ in 0..2 { run_all(round) }
    paths = ["history/sales/000001-through-2.mbox", "history/sales/000002-through-4.mbox"]
    archive = paths.map(path => stored(path))
    for path in paths { remove_file(path) }
    run_all(round)
    expect numbers_in(output_of("trace sales A")) == [5, 6]

    for index, path in paths { write_file(path, archive[index]) }
    expect numbers_in(output_of("trace sales A")) == [1, 2, 3, 4, 5, 6]
  })
}

test "a lookup warns once of each stray file and each damaged one, and goes on" with scenarios {
  lookup = each_lookup("P-17")
  with_mailroom(() => {
    write_sample_room()
    stdout = output_of(lookup)
    write_file("{first_batch}.gz", stored(first_batch))
    write_file("history/sales/000002-through-5.mbox", "junk\n")
    write_file(first_batch, concat(["more junk\n", stored(first_batch), "!"]))
    append_raw("Fro")
    stderr = """
      mailroom: {first_batch}.gz: skipped, since no compaction gives that name
      mailroom: history/sales/000002-through-5.mbox: bytes that aren't an intact message: 5
      mailroom: {first_batch}: bytes that aren't an intact message: 11
      mailroom: sales.mbox: bytes that aren't an intact message: 3

      """
    expect run_command(lookup) == CommandResult { stdout, stderr }
  })
}

test "a history file that can't be read is a failure that names it" with scenarios {
  is_published = each(true, false)
  with_mailroom(() => {
    write_sample_room(if is_published { :finished } else { :killed_after_swap })
    path = first_batch + if is_published { "" } else { ".pending" }
    main_host().edit_disk(disk => disk.denied = [path])
    expect run_command(each_lookup("P-17"))
      == CommandResult { exit_code: 1, stderr: "mailroom: \"{path}\": access is denied\n" }
  })
}

test "a missing mailbox fails as it does for list, even with a history" with scenarios {
  with_mailroom(() => {
    write_sample_room()
    remove_file("sales.mbox")
    outcome = run_command(each_lookup("P-17"))
    expect outcome.exit_code == 1 and outcome == run_command("list sales")
  })
}

test "a lookup tries no change to the disk, even where there's work to settle" with scenarios {
  with_mailroom(() => {
    if each(true, false) {
      write_sample_room(each(Compaction.all))
    } else {
      run_all(["deliver sales P-17"])
    }

    before = main_host().edit_disk(disk => disk.changes_tried)
    run_all([each_lookup("P-17")])
    expect main_host().edit_disk(disk => disk.changes_tried) == before
  })
}

test "the log has a line for each mark" with scenarios {
  with_mailroom(() => {
    write_sample_room(each(:finished, :killed_before_swap))
    expect run_command("log sales") == CommandResult { stdout: first_line + second_line }
  })
}

test "the log's dates include both ends, and go by the mark's time" with scenarios {
  with_mailroom(() => {
    write_sample_room()
    expect output_of("log sales --from 2027-01-05 --to 2027-01-05") == first_line
    expect output_of("log sales --to 2027-01-05") == first_line
    expect output_of("log sales --from 2027-01-06") == second_line
    expect output_of("log sales --from 0000-01-01 --to 9999-12-31") == first_line + second_line
    expect run_command("log sales --to 2027-01-04") == CommandResult {}
    expect run_command("log sales --from 2028-02-29") == CommandResult {}
  })
}

test "an impossible date or a period that runs backward is a wrong command line" with scenarios {
  with_mailroom(() => {
    write_sample_room()
    expect run_command("log sales --from 2027-01-06 --to 2027-01-05").exit_code == 2
    for date in ["2027-02-29", "2027-13-01", "2027-1-5", "20270105", "2027-01-05T00:00:00Z", "''"] {
      expect run_command("log sales --from {date}").exit_code == 2
      expect run_command("log sales --to {date}").exit_code == 2
    }
  })
}

test "only intact messages count in a line of the log" with scenarios {
  with_mailroom(() => {
    write_sample_room()
    rest = "collected 2027-01-05T23:59:59Z by front desk\n{second_line}"
    edit_file(first_batch, "Acme", "Acne")
    expect output_of("log sales") == "P-17 since 2027-01-05T09:00:00Z, 1 reminder, {rest}"

    edit_file(first_batch, "fetch", "fitch")
    mark_at = stored(first_batch).cut_bytes("From mailroom Tue Jan  5 23:59:59").0.size
    expect run_command("log sales") == CommandResult {
      stdout: "P-17 since unknown, 0 reminders, {rest}",
      stderr: "mailroom: {first_batch}: bytes that aren't an intact message: {mark_at}\n",
    }
  })
}

test "a parcel whose retired mark is damaged doesn't join the next of its label" with scenarios {
  with_mailroom(() => {
    write_sample_room()
    edit_file(first_batch, "front desk", "front door")
    run_all(["collect sales P-17"])
    expect output_of("log sales")
      == "{second_line}P-17 since 2027-01-07T08:30:00Z, 0 reminders, collected 2027-03-01T09:00:00Z\n"
  })
}

test "no name or body adds a line to the log" with scenarios {
  (body, ending) = each(
    ("Collected by Bo\n{second_line}", ""),
    ("Collected by Bo\r{second_line}", ""),
    ("Collected by Bo\u{2028}P-18\n", " by Bo\u{fffd}P-18"),
  )
  with_mailroom(() => {
    sent = "2027-01-04T09:00:00Z"
    forged = encoded(9, :collected("B"), sent, "Collected by Al\n").utf8_lossy()
    write_file("sales.mbox", encoded(1, :notice("A"), sent, forged))
    append_raw(encoded(2, :collected("A"), sent, body))
    expect output_of("log sales") == "A since {sent}, 0 reminders, collected {sent}{ending}\n"
  })
}

test "a lookup needs only permission to read" with scenarios {
  lookup = each_lookup("P-17")
  with_mailroom(() => {
    write_sample_room(:killed_after_swap)
    expected = run_command(lookup)
    paths: List<Path> = [
      "sales.mbox", "history/sales/000001-through-5.mbox.pending", "history/sales", "history", ".",
    ]
    for path in paths { by_hand(() => file_details.chmod(path, 0o555)) }
    expect run_command("deliver sales A").exit_code == 1
    expect run_command(lookup) == expected
  })
}

test "a lookup at any point of a compaction is right, and doesn't wait" with scenarios {
  lookup = "--wait 0s {each_lookup("A")}"
  with_mailroom(() => {
    fill_mailbox()
    expected = run_command(lookup)
    kill_compaction_at(each(:unstarted, :copied, :swapped))
    _ = interrupt("compact sales", () => { expect run_command(lookup) == expected })
  })
}

test "a compaction at any point of a lookup doesn't change its answer, or wait" with scenarios {
  lookup = "--wait 0s {each_lookup("A")}"
  with_mailroom(() => {
    fill_mailbox()
    expected = run_command(lookup)
    kill_compaction_at(each(:unstarted, :copied, :swapped))
    stage = each(Stage.copied, :swapped, :settled)
    outcome = interrupt(lookup, () => kill_compaction_at(stage)) else return
    expect outcome == expected
  })
}

test "whatever stops a compaction, a lookup is right before the next one" with scenarios {
  with_mailroom(() => {
    fill_mailbox()
    lookups = ["trace sales A", "log sales"]
    expected = lookups.map(lookup => run_command(lookup))
    _ = simulate(() => run_command("compact sales"))
    expect lookups.map(lookup => run_command(lookup)) == expected
  })
}
