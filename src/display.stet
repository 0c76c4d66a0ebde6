// What the commands print.
import time
import ./message { Header }
import ./shelf { Shelf }

fn timestamp(moment: Moment) -> Text { time.Timestamp.of(moment).format_fixed(0) }

pub fn receipt(header: Header) -> Text { "#{header.number} {header.event.subject()}" }

// A line for each waiting parcel, in the order that they arrived.
pub fn waiting_lines(shelf: Shelf) -> List<Text> {
  shelf.parcels.entry_list().sorted_by(entry => entry.value.first_at).map(entry => {
    reminders = entry.value.reminders.with_noun("reminder", "reminders")
    "{entry.key} since {timestamp(entry.value.since)}, {reminders}"
  })
}
