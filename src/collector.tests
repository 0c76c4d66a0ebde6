import system
import server/scenarios { run_command }
import ./scene { output_of, run_all, stored, with_mailroom }

test "a mark records who took the parcel, and its receipt doesn't change" with scenarios {
  name = each("goods in, bay 2", " Zoë ", "-north", "From me", "a\u{2028}b", "\u{10feff}")
  with_mailroom(() => {
    run_all(["deliver sales P-170"])
    expect output_of("collect sales P-170 --by '{system.decode_file_name(name)}'")
      == "#2 Parcel P-170 was collected\n"
    expect stored().ends_with("was collected\n\nCollected by {name}\n\n")
  })
}

test "a reader is shown the name, and a mark without one has no body" with scenarios {
  with_mailroom(() => {
    run_all(["deliver sales A", "deliver sales B", "read sales ann"])
    run_all(["collect sales A --by Bo", "collect sales B"])
    expect output_of("read sales ann") == """
      #3 Parcel A was collected (2027-03-01T09:00:00Z)
          Collected by Bo
      #4 Parcel B was collected (2027-03-01T09:00:00Z)

      """
  })
}

test "a name that's blank, has a control character or isn't UTF-8 is refused" with scenarios {
  not_utf8 = system.decode_file_name(['Z', 'o', 0xeb])
  name = each("", "  ", "\u{a0}", "a\nb", "a\n", "a\tb", "a\u{1b}", "a\u{7f}", "a\u{9b}", not_utf8)
  with_mailroom(() => {
    run_all(["deliver sales A"])
    before = stored()
    expect run_command("collect sales A --by '{name}'").exit_code == 2 and stored() == before
  })
}

expect named_in("Collected by Bo\nand Al\n") is none
expect named_in("Collected by \n") is none
expect named_in("Taken by Bo\n") is none
