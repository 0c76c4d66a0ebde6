import server/scenarios { CommandResult, run_command }
import ./scene { append_raw, output_of, run_all, with_mailroom }

test "a name that could leave the room or break a header is refused" with scenarios {
  with_mailroom(() => {
    for operands in ["../sales A", ".sales A", "'' A", "sales ''", "sales 'A B'", "sales 'A\nB'"] {
      expect run_command("deliver {operands}").exit_code == 2
    }
  })
}

test "the room has to exist" with scenarios {
  with_mailroom(() => {
    expect run_command("--room typo deliver sales A")
      == CommandResult { exit_code: 1, stderr: "mailroom: \"typo\": no such file or folder\n" }
  })
}

test "help lists the commands" with scenarios {
  with_mailroom(() => { expect output_of("--help").contains("deliver") })
}

test "list shows the waiting parcels, oldest first, and warns of damage" with scenarios {
  with_mailroom(() => {
    run_all(["deliver sales A", "deliver sales C", "deliver sales B"])
    append_raw("junk\n")
    run_all(["remind sales C", "collect sales A"])
    expect run_command("list sales") == CommandResult {
      stdout: "C since 2027-03-01T09:00:00Z, 1 reminder\nB since 2027-03-01T09:00:00Z, 0 reminders\n",
      stderr: "mailroom: sales.mbox: bytes that aren't an intact message: 5\n",
    }
  })
}

test "a department whose mailbox could never be compacted is refused" with scenarios {
  with_mailroom(() => {
    expect run_command("deliver {"x".repeat(249)} A").exit_code == 2
  })
}

test "every command works on a department that takes a delivery" with scenarios {
  with_mailroom(() => {
    name = each("x", "é") + "x".repeat(each(0..260))
    is_accepted = run_command("deliver {name} A").exit_code == 0
    if is_accepted {
      run_all([
        "remind {name} A",
        "list {name}",
        "collect {name} A",
        "read {name} ann",
        "compact {name}",
      ])
    }

    expect is_accepted or name.size > 248
  })
}
