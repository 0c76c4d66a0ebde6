// A mailbox that someone edits or restores during a compaction, without the locks.
import io
import server/scenarios {
  read_file, remove_file, set_disk_fault, start_command, wait_for, write_file,
}
import ./pausing { between_passes, interrupt }
import ./scene {
  append_raw, by_hand, fill_mailbox, history_paths, history_subjects, stored, with_mailroom,
}

test "a mailbox that's restored during the copy isn't replaced" with scenarios {
  with_mailroom(() => {
    fill_mailbox()
    set_disk_fault(:slow(100ms))
    compactor = start_command("compact sales")
    wait_for(1m, () => read_file(".sales.draft") is not none)
    backup: List<u8> = if each(true, false) { "restored".bytes } else { stored() }
    remove_file("sales.mbox")
    write_file("sales.mbox", backup)
    expect compactor.wait_for_exit(1m) == 1
    expect stored() == backup and history_subjects().is_empty()
  })
}

// Unlike `remove_file`, a save leaves the old file readable, so only the swap can notice.
test "a mailbox that an editor saves during the copy isn't replaced" with scenarios {
  with_mailroom(() => {
    fill_mailbox()
    edited = stored().replace("Parcel B", "Parcel ?")
    outcome = between_passes("compact sales", () => by_hand(() => io.save("sales.mbox", edited)))
    expect outcome.exit_code == 1 and stored() == edited and history_paths().is_empty()
  })
}

test "a damaged notice that's repaired during a compaction isn't retired" with scenarios {
  with_mailroom(() => {
    fill_mailbox()
    intact = stored()
    write_file("sales.mbox", intact.replace("Parcel B", "Parcel ?"))
    outcome = interrupt("compact sales", () => write_file("sales.mbox", intact)) else return
    if outcome.exit_code == 0 {
      expect history_subjects() == ["A has arrived", "A was collected"]
    } else {
      expect outcome.exit_code == 1 and stored() == intact and history_subjects().is_empty()
    }
  })
}

test "a repaired notice isn't retired when another of its size is damaged" with scenarios {
  with_mailroom(() => {
    fill_mailbox()
    intact = stored()
    write_file("sales.mbox", intact.replace("Parcel B has", "Parcel ? has"))
    _ = between_passes("compact sales", () => {
      write_file("sales.mbox", intact.replace("Parcel A has", "Parcel ? has"))
    })

    expect not history_subjects().has("B has arrived")
  })
}

test "whichever byte changes between the passes, the run fails and changes nothing" with scenarios {
  with_mailroom(() => {
    fill_mailbox()
    append_raw("unreadable\n")
    var edited = stored()
    at = each(0..edited.size)
    edited[at] ^= 1
    outcome = between_passes("compact sales", () => write_file("sales.mbox", edited))
    expect outcome.exit_code == 1 and stored() == edited and history_paths().is_empty()
  })
}
