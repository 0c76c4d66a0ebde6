// A compaction that stops partway, and what the next one makes of its files.
import server/scenarios { check_all_or_nothing, read_file, write_file }
import ./scene { fill_mailbox, history_paths, output_of, run_all, with_mailroom }

const notice_of_a = """
  From mailroom Mon Jan  4 09:00:00 2027
  X-Mailroom: 23d6f91f 12 1 2027-01-04T09:00:00Z notice A
  Date: Mon, 04 Jan 2027 09:00:00 GMT
  From: mailroom
  Subject: Parcel A has arrived

  A long tube


  """

const notice_of_b = """
  From mailroom Mon Jan  4 10:00:00 2027
  X-Mailroom: 60432d4d 11 2 2027-01-04T10:00:00Z notice B
  Date: Mon, 04 Jan 2027 10:00:00 GMT
  From: mailroom
  Subject: Parcel B has arrived

  On shelf 4


  """

const mark_of_a = """
  From mailroom Tue Jan  5 09:00:00 2027
  X-Mailroom: eb57b108 0 3 2027-01-05T09:00:00Z collected A
  Date: Tue, 05 Jan 2027 09:00:00 GMT
  From: mailroom
  Subject: Parcel A was collected



  """

const record = """
  From mailroom Tue Jan  5 23:00:00 2027
  X-Mailroom: 97ca9637 68 3 2027-01-05T23:00:00Z compacted
  Date: Tue, 05 Jan 2027 23:00:00 GMT
  From: mailroom
  Subject: This mailbox was compacted

  Finished messages were moved to history/sales/000001-through-3.mbox


  """

const mark_of_b = """
  From mailroom Wed Jan  6 09:00:00 2027
  X-Mailroom: dcc2a781 0 4 2027-01-06T09:00:00Z collected B
  Date: Wed, 06 Jan 2027 09:00:00 GMT
  From: mailroom
  Subject: Parcel B was collected



  """

const first_batch = "history/sales/000001-through-3.mbox"

test "a run that was killed before its swap is done again" with scenarios {
  with_mailroom(() => {
    write_file("sales.mbox", notice_of_a + notice_of_b + mark_of_a)
    write_file(".sales.draft", notice_of_b + record)
    write_file("{first_batch}.pending", notice_of_a + mark_of_a)
    expect output_of("compact sales") == """
      kept: 1 notice, 0 reminders, 0 marks (189 bytes)
      retired: 1 notice, 0 reminders, 1 mark (372 bytes)
      history: {first_batch}

      """
    expect history_paths() == [first_batch] and read_file(".sales.draft") is none
    expect read_file(first_batch) == notice_of_a + mark_of_a
  })
}

test "a run that was killed after its swap is published before the next" with scenarios {
  second_batch = "history/sales/000002-through-4.mbox"
  with_mailroom(() => {
    write_file("sales.mbox", notice_of_b + record + mark_of_b)
    write_file("{first_batch}.pending", notice_of_a + mark_of_a)
    expect output_of("compact sales") == """
      kept: 0 notices, 0 reminders, 0 marks (0 bytes)
      retired: 1 notice, 0 reminders, 1 mark (371 bytes)
      history: {second_batch}
      emptied: sales.mbox

      """
    expect history_paths() == [first_batch, second_batch] and read_file(".sales.draft") is none
    expect read_file(first_batch) == notice_of_a + mark_of_a
    expect read_file(second_batch) == notice_of_b + record + mark_of_b
  })
}

test "whatever fails, a compaction is finished or undone" with scenarios {
  with_mailroom(() => {
    fill_mailbox(has_reminders: true)
    if each(true, false) { run_all(["collect sales B"]) }  // Then it empties the mailbox.
    check_all_or_nothing("compact sales", reads: ["list sales", "log sales"])
  })
}
