// Helpers that pause or kill one command partway, so that a test can run others meanwhile.
import io
import sim
import tasks
import server/scenarios {
  CommandResult, HostProcess, read_file, run_command, set_disk_fault, start_command,
}
import ./scene { by_hand, history_paths, stored }

pub const max_operations = 130

// Tries a pause before each of the command's file operations in turn. Returns its outcome, or none
// if it ended before the pause.
pub fn interrupt(command: Str, meanwhile: concurrent fn()) -> CommandResult? {
  interrupt_with(command, meanwhile)?.0
}

// Also returns what `meanwhile` did.
pub fn interrupt_with<T: Owned>(
  command: Str,
  meanwhile: concurrent fn() -> T,
) -> (CommandResult, T)? {
  operation = each(1..=max_operations)
  (outcome, pause) =
    sim.pause_at_file_operation(operation, 2s, () => run_command(command), _ => meanwhile())
  if operation == max_operations { expect pause is none }  // So no operation was left out.
  (outcome, try pause)
}

// Lets a process run slowly, and stops it as soon as the condition holds.
pub fn stop_when(process: HostProcess, is_there: fn() -> Bool) {
  set_disk_fault(:slow(10ms))
  process.signal(:cont)
  while not is_there() {
    expect process.exit_code() is none
    _ = tasks.sleep(1ms)
  }

  process.signal(:stop)
  set_disk_fault(:ok)
}

// Stops a compaction once it has made its first pass, and before its second.
pub fn between_passes(command: Str, meanwhile: fn()) -> CommandResult {
  compactor = start_command(command)
  stop_when(compactor, () => read_file(".sales.draft") is not none)
  meanwhile()
  expect stored(".sales.draft").is_empty()
  compactor.signal(:cont)
  outcome_of(compactor)
}

// Holds the mailbox's lock, so that a compaction that has made both its passes waits to swap.
pub fn before_swap(meanwhile: fn() fails io.Error) -> CommandResult {
  compactor = start_command("compact sales")
  stop_when(compactor, () => read_file(".sales.draft") is not none)
  by_hand(() => {
    _lock = io.lock("sales.mbox")
    compactor.signal(:cont)
    _ = tasks.sleep(1s)
    meanwhile()
  })

  outcome_of(compactor)
}

fn outcome_of(process: HostProcess) -> CommandResult {
  exit_code = process.wait_for_exit(1m) else panic("it didn't end")
  CommandResult { exit_code, stdout: process.stdout(), stderr: process.stderr() }
}

// Once a run has the lock for its swap, it's too late for it to notice.
pub fn is_too_late() -> Bool {
  _lock = io.lock("sales.mbox", 0s) catch io.Error { reason: :busy, .. } { return true }
  not stored().contains("was collected")
}

// Starts a compaction, and kills it once it has a draft but before it has copied anything.
pub fn abandon_a_compaction() {
  set_disk_fault(:slow(10ms), optional: true)
  compactor = start_command("--wait 0s compact sales")
  while compactor.exit_code() is none and history_paths().is_empty() { _ = tasks.sleep(1ms) }
  compactor.signal(:kill)
  set_disk_fault(:ok)
}

// How far a compaction has got. Its pending file is whole by the time that the draft has its
// record.
pub type Stage = unstarted | drafted | copied | swapped | settled

fn has_reached(stage: Stage) -> Bool {
  draft = read_file(".sales.draft")
  has_pending = history_paths().any(path => path.ends_with(".pending"))
  match stage {
    :unstarted => true
    :drafted => draft is not none
    :copied => draft is some(text) and text.contains("compacted")
    :swapped => not stored().contains("was collected")
    :settled => not stored().contains("was collected") and not has_pending
  }
}

pub fn kill_compaction_at(stage: Stage) {
  has_old_draft = has_reached(:drafted)
  if has_reached(stage) and not has_old_draft { return }
  compactor = start_command("--wait 0s compact sales")
  if has_old_draft { stop_when(compactor, () => not has_reached(:drafted)) }
  stop_when(compactor, () => has_reached(stage) or has_reached(:settled))
  compactor.signal(:kill)
}
