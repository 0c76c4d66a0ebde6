// The commands that say what became of parcels, from the history and the mailbox.
import io
import ./mailbox { Mailbox }
import ./message { Parcel }
import ./search { Period }
import ./view

pub data NoRecord { parcel: Parcel }

pub fn print_trace(box: Mailbox, parcel: Parcel) {
  records = view.open(box)
  io.with_stdout(add => {
    if not search.show_matches(records, :about(parcel), add) { fail NoRecord { parcel } }

    // Like `list`, this goes by the mailbox alone, whatever the history has lost.
    is_waiting = records.mailbox.survey().shelf.parcels.has(parcel)
    add(if is_waiting { "{parcel} is waiting\n" } else { "{parcel} isn't waiting\n" })
  })
}

pub fn print_log(box: Mailbox, period: Period) {
  records = view.open(box)
  io.with_stdout(add => _ = search.show_matches(records, :marks(period), add))
}
