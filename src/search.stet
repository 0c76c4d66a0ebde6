// Shows the messages that match a query, from all of a view's files, in order of number.
//
// Numbers rise within a file. But a damaged message stays behind as later ones are retired, so once
// it's repaired, no order of whole files is right. This merges them, with one open at a time.
import io
import ./display
import ./entries { Scan }
import ./mailbox { Snapshot }
import ./message { Header, Message, Parcel }
import ./view { View }

pub type Query = about(Parcel)

// How far the search of one file has got.
type Pass { path: Text, at: Size = 0, unreadable_bytes: Size = 0 }
  claim @unreadable_bytes <= @at

// `number` is that of the next message that the pass will show.
data Queued { number: Size, pass: Pass }

fn Query.matches(self, header: Header) -> Bool {
  match self {
    :about(parcel) => header.event.is_about(parcel)
  }
}

// Returns whether anything matched.
pub fn show_matches(view: View, query: Query, add: fn([u8]) fails io.Error) -> Bool {
  for path in view.skipped { display.warn_of_skipped(path) }

  var queue = Heap<Queued>()
  for path in view.paths {
    var probe = Pass { path }
    if view.with_file(path, file => probe.show_up_to(-1, file, query, add)) is some(number) {
      queue.push(Queued { number, pass: probe }, is_earlier)
    }
  }

  has_match = not queue.is_empty()
  while queue.pop(is_earlier) is some(earliest) {
    var pass = take earliest.pass
    highest = queue.peek()?.number else Int.max_value()
    next = view.with_file(copy pass.path, file => pass.show_up_to(highest, file, query, add))
    if next is some(number) { queue.push(Queued { number, pass }, is_earlier) }
  }

  has_match
}

fn is_earlier(a: Queued, b: Queued) -> Bool { a.number < b.number }

// Stops at the first match whose number is above `highest`, and returns that number. Returns none
// once it has finished the file.
fn Pass.show_up_to(
  edit self,
  highest: Int,
  snapshot: Snapshot,
  query: Query,
  add: fn([u8]) fails io.Error,
) -> Size? {
  var scan = Scan(snapshot.file, @at, snapshot.size)
  while scan.next() is some(entry) {
    if entry.intact is some(found) {
      if query.matches(found.header) {
        if found.header.number > highest { return found.header.number }
        show(found, scan.bytes(), add)
      }
    } else {
      @unreadable_bytes += entry.size()
    }

    @at = entry.end
  }

  display.warn_of_unreadable(@path, @unreadable_bytes)
  none
}

fn show(found: Message, bytes: [u8], add: fn([u8]) fails io.Error) {
  require bytes.size == found.size

  add(display.full_text(found.header, found.body(bytes)))
}
