import server/scenarios { CommandResult, run_command }
import ./scene { output_of, with_mailroom }

test "a name that could leave the room or break a header is refused" with scenarios {
  with_mailroom(() => {
    for operands in ["../sales A", ".sales A", "'' A", "sales ''", "sales 'A B'", "sales 'A\nB'"] {
      expect run_command("deliver {operands}").exit_code == 2
    }
  })
}

test "the room has to exist" with scenarios {
  with_mailroom(() => {
    expect run_command("--room typo deliver sales A")
      == CommandResult { exit_code: 1, stderr: "mailroom: \"typo\": no such file or folder\n" }
  })
}

test "help lists the commands" with scenarios {
  with_mailroom(() => { expect output_of("--help").contains("deliver") })
}
