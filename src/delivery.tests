import tasks
import server/scenarios { power_loss, run_command, write_file }
import ./scene { append_raw, output_of, stored, subjects, with_mailroom }

test "notices are numbered in each department" with scenarios {
  with_mailroom(() => {
    expect output_of("deliver sales A", "Shelf 4") == "#1 Parcel A has arrived\n"
    expect output_of("deliver legal B") == "#1 Parcel B has arrived\n"
    expect output_of("deliver sales C", stored()) == "#2 Parcel C has arrived\n"
    expect subjects() == ["A has arrived", "C has arrived"]
  })
}

test "a notice starts on a new line after one that was cut short" with scenarios {
  with_mailroom(() => {
    _ = output_of("deliver sales A")
    append_raw("Fro")
    _ = output_of("deliver sales B")
    expect subjects() == ["A has arrived", "B has arrived"]
  })
}

test "the numbers of damaged messages aren't used again" with scenarios {
  with_mailroom(() => {
    for parcel in ["A", "B"] { _ = output_of("deliver sales {parcel}") }
    write_file("sales.mbox", stored().replace("arrived", "ARRIVED"))
    expect output_of("deliver sales C") == "#4 Parcel C has arrived\n"
  })
}

test "deliverers at the same time take turns" with scenarios {
  with_mailroom(() => {
    printed = simulate(only: [], () => tasks.map_index(3, i => output_of("deliver sales P{i}")))
    expect printed.sorted().map(line => Text(line[..2])) == ["#1", "#2", "#3"]
    expect subjects().sorted() == ["P0 has arrived", "P1 has arrived", "P2 has arrived"]
  })
}

test "whatever fails, an acknowledged notice is kept" with scenarios {
  with_mailroom(() => {
    _ = output_of("deliver sales A")
    before = stored()
    outcome = simulate(() => run_command("deliver sales B", "second body\n"))
    _ = output_of("deliver sales C", "third body\n")
    power_loss()
    expect stored().starts_with(before) and stored().ends_with("third body\n\n")
    expect outcome.exit_code != 0 or stored().contains("second body\n\n")
  })
}
