import server/scenarios { read_file, run_command, write_file }
import ./scene {
  append_raw, fill_mailbox, history_paths, output_of, run_all, stored, subjects, with_mailroom,
}

test "a collected parcel moves to the history, and the run says so" with scenarios {
  with_mailroom(() => {
    fill_mailbox(has_reminders: true)
    size_before = stored().size
    report = output_of("compact sales")
    retired_size = stored("history/sales/000001-through-5.mbox").size
    expect report == """
      kept: 1 notice, 1 reminder, 0 marks ({size_before - retired_size} bytes)
      retired: 1 notice, 1 reminder, 1 mark ({retired_size} bytes)
      history: history/sales/000001-through-5.mbox

      """
    expect subjects() == ["B has arrived", "B is still waiting"]
    expect subjects("history/sales/000001-through-5.mbox")
      == ["A has arrived", "A is still waiting", "A was collected"]
  })
}

test "with nothing to retire, the mailbox is left alone" with scenarios {
  with_mailroom(() => {
    fill_mailbox(has_reminders: true)
    run_all(["compact sales"])
    before = stored()
    expect output_of("compact sales")
      .ends_with("retired: 0 notices, 0 reminders, 0 marks (0 bytes)\n")
    expect stored() == before
  })
}

test "unreadable text is kept, and reported" with scenarios {
  with_mailroom(() => {
    fill_mailbox(has_reminders: true)
    append_raw("half a li")
    expect run_command("compact sales").stderr.contains("aren't an intact message: 9")
    expect stored().contains("half a li\nFrom ")
  })
}

test "unreadable text moves to the history on request" with scenarios {
  with_mailroom(() => {
    run_all(["deliver sales A"])
    append_raw("half a li")
    expect output_of("compact sales --retire-unreadable")
      .contains("and 9 unreadable bytes\nhistory")
    expect stored("history/sales/000001-through-2.mbox") == "half a li".bytes
    expect subjects() == ["A has arrived"] and run_command("list sales").stderr == ""
  })
}

test "someone else's pending file is left alone, and doesn't stop a compaction" with scenarios {
  with_mailroom(() => {
    fill_mailbox(has_reminders: true)
    write_file("history/sales/claims.pending", "mine")
    is_name_taken = each(false, true)
    if is_name_taken { write_file("history/sales/claims", "mine too") }
    if each(false, true) { write_file(".sales.draft", "left by a killed run") }

    expect output_of("compact sales").ends_with("history: history/sales/000001-through-5.mbox\n")
    expect read_file("history/sales/claims.pending") == "mine"
    expect read_file("history/sales/claims") == if is_name_taken { "mine too" } else { none }
    expect run_command("log sales").stderr.contains("claims.pending: skipped")
  })
}

// Each of these names is one slip away from one that a compaction gives.
fn stray_names(number: Int) -> List<Text> {
  stems: List<Text> = [
    "",
    "{number}",
    "7-through-{number}.mbox",
    "0{number.zero_pad(6)}-through-5.mbox",
    "000000-through-{number}.mbox",
    "000007-through-0{number}.mbox",
    "000007-through-{number}",
    "000007-through-{number}.mbox.gz",
    "000007-through-{number}.mbox.pending.old",
    "old-000007-through-{number}.mbox",
  ]

  stems.map(stem => "{stem}.pending")
    + stems.filter(stem => not stem.is_empty())
    + ["000007-through-{number}.mbox.pending.pending"]
}

test "whatever else is in the history folder, a compaction works as it would without"
    with scenarios {
  names = stray_names(each(99, 1 << 56))
  with_mailroom(() => {
    fill_mailbox(has_reminders: true)
    append_raw(each("", "torn"))
    write_file("legal.mbox", stored())
    for name in names { write_file("history/sales/{name}", name) }
    if each(false, true) { write_file(".sales.draft", "left by a killed run") }

    expect output_of("compact sales") == output_of("compact legal").replace("legal", "sales")
    for name in names { expect read_file("history/sales/{name}") == name }
    expect history_paths().size == names.size + 1
    expect run_command("log sales").stderr.count(": skipped") == names.size
  })
}
