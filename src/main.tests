import server/scenarios { CommandResult, run_command, write_file }
import ./scene { append_raw, encoded, output_of, run_all, with_mailroom }

test "a name that could leave the room or break a header is refused" with scenarios {
  with_mailroom(() => {
    for operands in ["../sales A", ".sales A", "'' A", "sales ''", "sales 'A B'", "sales 'A\nB'"] {
      expect run_command("deliver {operands}").exit_code == 2
    }
  })
}

test "the room has to exist" with scenarios {
  with_mailroom(() => {
    expect run_command("--room typo deliver sales A")
      == CommandResult { exit_code: 1, stderr: "mailroom: \"typo\": no such file or folder\n" }
  })
}

test "help lists the commands" with scenarios {
  with_mailroom(() => { expect output_of("--help").contains("deliver") })
}

test "list shows the waiting parcels, oldest first, and warns of damage" with scenarios {
  with_mailroom(() => {
    run_all(["deliver sales A", "deliver sales C", "deliver sales B"])
    append_raw("junk\n")
    run_all(["remind sales C", "collect sales A"])
    expect run_command("list sales") == CommandResult {
      stdout: "C since 2027-03-01T09:00:00Z, 1 reminder\nB since 2027-03-01T09:00:00Z, 0 reminders\n",
      stderr: "mailroom: sales.mbox: bytes that aren't an intact message: 5\n",
    }
  })
}

test "a department whose mailbox could never be compacted is refused" with scenarios {
  with_mailroom(() => {
    expect run_command("deliver {"x".repeat(249)} A").exit_code == 2
  })
}

test "every command works on a department that takes a delivery" with scenarios {
  with_mailroom(() => {
    name = each("x", "é") + "x".repeat(each(0..260))
    is_accepted = run_command("deliver {name} A").exit_code == 0
    if is_accepted {
      run_all([
        "remind {name} A",
        "list {name}",
        "collect {name} A",
        "read {name} ann",
        "compact {name}",
      ])
    }

    expect is_accepted or name.size > 248
  })
}

test "a label is a new parcel after its mark, and a second notice joins a waiting one"
    with scenarios {
  messages = [
    encoded(1, :notice("A"), "2027-01-04T09:00:00Z", "A long tube\n"),
    encoded(2, :notice("B"), "2027-01-04T10:00:00Z", "On shelf 4\n"),
    encoded(3, :notice("C"), "2027-01-04T11:00:00Z", "A crate\n"),
    encoded(4, :collected("A"), "2027-01-05T09:00:00Z"),
    encoded(5, :collected("C"), "2027-01-05T10:00:00Z"),
    encoded(6, :notice("A"), "2027-01-05T11:00:00Z", "From Acme Ltd\n>From bay 2\n"),
    encoded(7, :notice("B"), "2027-01-06T09:00:00Z", "On shelf 5\n"),
    encoded(8, :reminder("B"), "2027-01-06T10:00:00Z", "Please fetch it\n"),
  ]
  with_mailroom(() => {
    write_file("sales.mbox", messages.join([]))
    write_file("readers/sales/ann/place", "5\n")
    write_file("readers/sales/bo/place", "9\n")
    expect output_of("list sales")
      == "B since 2027-01-04T10:00:00Z, 1 reminder\nA since 2027-01-05T11:00:00Z, 0 reminders\n"
    expect run_command("remind sales C", "Please fetch it\n")
      == CommandResult { exit_code: 3, stderr: "mailroom: parcel C isn't waiting\n" }
    expect output_of("read sales ann") == """
      #6 Parcel A has arrived (2027-01-05T11:00:00Z)
          From Acme Ltd
          >From bay 2
      #7 Parcel B has arrived (2027-01-06T09:00:00Z)
          On shelf 5
      #8 Parcel B is still waiting (2027-01-06T10:00:00Z)
          Please fetch it

      """

    refused = run_command("read sales bo")
    expect refused.exit_code == 1 and refused.stdout == ""
    expect refused.stderr.contains("isn't a place in this mailbox")
  })
}
