// Works out which message numbers have been used.
//
// Three sources show that: the mailbox's tail, the saved record and the history files' names. Any
// of them may be behind, after an edit or a restore, so the highest counts. Not everyone who
// delivers may read the last two, so a command does without one that's only a safeguard.
import io
import ./entries { are_at_most, numbers_rise }
import ./history { LastNumbers }
import ./mailbox { Mailbox, Snapshot, Survey }
import ./message
import ./pieces { reads_as }
import ./saved_record { Saved }

// `last` is the highest number that may have been used, or 0.
pub type Used { pub readonly last: Size, saved: Saved }

pub data DamagedRecord { path: Text }

// The number for a message that's appended to the mailbox's first `size` bytes.
pub fn for_message(box: Mailbox, file: io.File, size: Size) -> Size {
  used = find_used(box, file, size)

  // A saved record shows that numbers were used, so starting again at 1 would repeat them.
  if used.last == 0 {
    match used.saved {
      :damaged => fail DamagedRecord { path: saved_record.path(box) }
      :out_of_reach(failure) => fail failure
      :missing | :intact(_) => {}
    }
  }

  Size.of(used.last + 1) else fail file.error(:too_large)
}

// The number for a compaction's record. Its survey has read the whole mailbox, so it also covers a
// higher number that a repair has left further back than the tail.
pub fn for_record(box: Mailbox, snapshot: Snapshot, survey: Survey) -> Size {
  max(find_used(box, snapshot.file, snapshot.size).last, survey.highest)
}

pub fn find_used(box: Mailbox, file: io.File, size: Size) -> Used {
  claim never uses files except [files.read]
  claim every contents: List<u8> {
    if succeeds and contents.size == size and reads_as(file, contents) and numbers_rise(contents) {
      are_at_most(contents, result.last)
    }
  }

  // It always asks the saved record and the history too, and is no lower than what they answer.
  claim if succeeds {
    saved_record.read(box) called
      and history.last_numbers(box) called
      and (every saved_record.read(_) returned saved {
        if saved is :intact(number) { number <= result.last }
      })
      and every history.last_numbers(_) returned named {
        named.committed <= result.last and named.uncommitted <= result.last
      }
  }

  own = ask_mailbox(file, size)
  saved = ask_saved_record(box, own)
  named = ask_history(box, own, saved)
  last = last_used(own, saved, named) else fail file.error(:too_large)
  Used { last, saved }
}

// What the mailbox shows. `highest` is none if it has no intact message, and `unreadable_bytes`
// follow the last that it has.
data Own { highest: Size?, unreadable_bytes: Size }

fn ask_mailbox(file: io.File, size: Size) -> Own {
  tail = entries.read_tail(file, size)
  last = tail.last else return Own { highest: none, unreadable_bytes: size }
  Own { highest: max(last.header.number, tail.highest_near), unreadable_bytes: size - last.end }
}

// A mailbox with no intact message can't do without it.
fn ask_saved_record(box: Mailbox, own: Own) -> Saved {
  saved_record.read(box) catch e {
    if own.highest is none or not is_out_of_reach(e) { fail e }
    :out_of_reach(e)
  }
}

// It's needed if nothing else gives a number. It's also needed after unreadable text, which may
// have been a compaction's record, and so have stood for all the retired numbers.
fn ask_history(box: Mailbox, own: Own, saved: Saved) -> LastNumbers {
  is_needed = (own.highest is none and saved is not :intact(_)) or own.unreadable_bytes > 0
  history.last_numbers(box) catch e {
    if is_needed or not is_out_of_reach(e) { fail e }
    LastNumbers {}
  }
}

// Unlike a failing disk, these would stop every later command too.
fn is_out_of_reach(failure: io.Error) -> Bool {
  failure.reason is :denied | :link | :is_folder | :not_folder | :not_file
}

// Returns none if it's too large.
fn last_used(own: Own, saved: Saved, named: LastNumbers) -> Size? {
  saved_number = if saved is :intact(number) { number } else { 0 }
  known = max(own.highest else 0, max(saved_number, named.committed))

  // Unreadable text at the mailbox's end may once have been messages, so it counts too.
  skipped_to = try Size.of(known + numbers_hidden_in(own.unreadable_bytes))

  // Nothing skips ahead from an uncommitted run's number, since its file is going to be discarded.
  // If that message were then damaged, its number would no longer be covered.
  max(skipped_to, named.uncommitted)
}

// Each message in the text may have used two numbers: its own, and one that it skipped by rounding
// up for unreadable text before it.
fn numbers_hidden_in(unreadable_bytes: Size) -> Size {
  unreadable_bytes.ceil_div(message.min_bytes / 2)
}

// If a message that skipped ahead is damaged in its turn, its number is still covered.
pub proof fn skipped_numbers_add_up(before: Size, message_bytes: Size, after: Size, total: Size) {
  require message_bytes >= message.min_bytes, total == before + message_bytes + after
  claim numbers_hidden_in(total) >= numbers_hidden_in(before) + 1 + numbers_hidden_in(after)
}
