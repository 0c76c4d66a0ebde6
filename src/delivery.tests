import tasks
import server/scenarios { CommandResult, power_loss, run_command }
import ./scene { append_raw, output_of, run_all, stored, subjects, with_mailroom }

test "a reader is shown the whole body of a notice or a reminder" with scenarios {
  with_mailroom(() => {
    run_all(["deliver sales A", "read sales ann"])
    _ = output_of("{each("deliver", "remind")} sales A", "\n From a\n>From b\nFrom c \n\n")
    expect output_of("read sales ann").cut('\n').1
      == "    \n     From a\n    >From b\n    From c \n    \n"
  })
}

test "a notice starts on a new line after one that was cut short" with scenarios {
  with_mailroom(() => {
    _ = output_of("deliver sales A")
    append_raw("Fro")
    _ = output_of("deliver sales B")
    expect subjects() == ["A has arrived", "B has arrived"]
  })
}

test "deliverers at the same time take turns" with scenarios {
  with_mailroom(() => {
    printed = simulate(only: [], () => tasks.map_index(3, i => output_of("deliver sales P{i}")))
    expect printed.sorted().map(line => Text(line[..2])) == ["#1", "#2", "#3"]
    expect subjects().sorted() == ["P0 has arrived", "P1 has arrived", "P2 has arrived"]
  })
}

test "whatever fails, an acknowledged notice is kept" with scenarios {
  with_mailroom(() => {
    _ = output_of("deliver sales A")
    before = stored()
    outcome = simulate(() => run_command("deliver sales B", "second body\n"))
    _ = output_of("deliver sales C", "third body\n")
    power_loss()
    expect stored().starts_with(before) and stored().ends_with("third body\n\n")
    expect outcome.exit_code != 0 or stored().contains("second body\n\n")
  })
}

test "only a waiting parcel gets a reminder or a mark" with scenarios {
  refused = CommandResult { exit_code: 3, stderr: "mailroom: parcel A isn't waiting\n" }
  with_mailroom(() => {
    _ = output_of("deliver sales AB")
    expect run_command("collect sales A") == refused
    _ = output_of("deliver sales A")
    expect output_of("remind sales A") == "#3 Parcel A is still waiting\n"
    expect output_of("collect sales A") == "#4 Parcel A was collected\n"
    expect run_command("remind sales A") == refused
    expect run_command("collect sales A") == refused
    expect subjects().size == 4
    run_all(["deliver sales A", "collect sales A"])
  })
}

test "a mark inside a body collects nothing" with scenarios {
  with_mailroom(() => {
    run_all(["deliver legal A", "collect legal A", "deliver sales A"])
    _ = output_of("deliver sales B", stored("legal.mbox"))
    expect output_of("collect sales A") == "#3 Parcel A was collected\n"
  })
}

test "of three people who collect at once, one succeeds" with scenarios {
  with_mailroom(() => {
    _ = output_of("deliver sales A")
    outcomes = simulate(only: [], () => tasks.map_index(3, _ => run_command("collect sales A")))
    expect outcomes.map(outcome => outcome.exit_code).sorted() == [0, 3, 3]
    expect subjects() == ["A has arrived", "A was collected"]
  })
}
