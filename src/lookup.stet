// The commands that say what became of parcels, from the history and the mailbox.
//
// Each claims that it changes no file, and holds no lock once it has begun to search and print.
import io
import ./mailbox { Mailbox, holds_no_file_lock }
import ./message { Parcel }
import ./search { Period }
import ./view

pub data NoRecord { parcel: Parcel }

pub fn print_trace(box: Mailbox, parcel: Parcel) {
  claim never uses files except [files.read, io.File.lock, io.File.unlock]
  claim before io.with_stdout(_) { holds_no_file_lock() }
  claim before io.File.lock(_, _, _) { io.with_stdout never called }

  records = view.open(box)
  io.with_stdout(add => {
    if not search.show_matches(records, :about(parcel), add) { fail NoRecord { parcel } }

    // Like `list`, this goes by the mailbox alone, whatever the history has lost.
    is_waiting = records.mailbox.survey().shelf.parcels.has(parcel)
    add(if is_waiting { "{parcel} is waiting\n" } else { "{parcel} isn't waiting\n" })
  })
}

pub fn print_log(box: Mailbox, period: Period) {
  claim never uses files except [files.read, io.File.lock, io.File.unlock]
  claim before io.with_stdout(_) { holds_no_file_lock() }
  claim before io.File.lock(_, _, _) { io.with_stdout never called }

  records = view.open(box)
  io.with_stdout(add => _ = search.show_matches(records, :marks(period), add))
}
