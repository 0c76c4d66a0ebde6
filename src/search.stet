// Shows the messages that match a query, from all of a view's files, in order of number.
//
// Numbers rise within a file. But a damaged message stays behind as later ones are retired, so once
// it's repaired, no order of whole files is right. This merges them, with one open at a time.
import io
import time
import ./display
import ./entries { Scan, header_at, is_boundary, message_at }
import ./mailbox { Snapshot }
import ./message { Header, Message, Parcel }
import ./shelf { Shelf }
import ./view { View }

// Days in UTC. Both ends are included.
pub data Period { from: time.Date?, to: time.Date? }

pub type Query = about(Parcel) | marks(Period)

// How far the search of one file has got.
//
// A mark is retired together with its parcel's other messages. So a shelf that's told of just this
// file has what `list` showed of each parcel before its mark.
type Pass { path: Text, at: Size = 0, unreadable_bytes: Size = 0, shelf: Shelf = Shelf.new() }
  claim @unreadable_bytes <= @at and @shelf.last_at < @at

// `number` is that of the next message that the pass will show.
data Queued { number: Size, pass: Pass }

fn Period.has(self, day: time.Date) -> Bool { (@from else day) <= day and day <= (@to else day) }

fn Query.matches(self, header: Header) -> Bool {
  match self {
    :about(parcel) => header.event.is_about(parcel)
    :marks(period) => header.event is :collected(_) and period.has(time.date(header.sent))
  }
}

// Returns whether anything matched.
pub fn show_matches(view: View, query: Query, add: fn([u8]) fails io.Error) -> Bool {
  for path in view.skipped { display.warn_of_skipped(path) }

  // No number is below 0, so this shows nothing, and just finds each file's first match.
  var queue = Heap<Queued>()
  for path in view.paths {
    var probe = Pass { path }
    if view.with_file(path, file => probe.show_up_to(-1, file, query, add)) is some(number) {
      // It starts again when its turn comes, so that the queue doesn't hold every file's shelf.
      queue.push(Queued { number, pass: Pass { path } }, is_earlier)
    }
  }

  has_match = not queue.is_empty()
  while queue.pop(is_earlier) is some(earliest) {
    var pass = take earliest.pass
    highest = queue.peek()?.number else Int.max_value()
    next = view.with_file(copy pass.path, file => pass.show_up_to(highest, file, query, add))
    if next is some(number) { queue.push(Queued { number, pass }, is_earlier) }
  }

  has_match
}

fn is_earlier(a: Queued, b: Queued) -> Bool { a.number < b.number }

// Stops at the first match whose number is above `highest`, and returns that number. Returns none
// once it has finished the file.
fn Pass.show_up_to(
  edit self,
  highest: Int,
  snapshot: Snapshot,
  query: Query,
  add: fn([u8]) fails io.Error,
) -> Size? {
  // It shows only the file's matches, each once and in order.
  claim before show(at, _, _, found, bytes, _) {
    at >= old @at
      and found.header.number <= highest
      and (every show(earlier, _, _, _, _, _) returned _ { earlier < at })
      and every contents: List<u8> {
        if snapshot.holds(contents) and is_boundary(contents, old @at) {
          message_at(contents, at) == found
            and appears_at(contents, bytes, at)
            and is_match(contents, at, query)
        }
      }
  }

  // It passes over none, and the next call starts just after those that it showed.
  claim if succeeds {
    every show(at, _, _, _, _, _) returned _ { at < @at }
  }

  claim if succeeds and result is none { @at == snapshot.size }
  claim every contents: List<u8> {
    if succeeds and snapshot.holds(contents) and is_boundary(contents, old @at) {
      is_boundary(contents, @at) and has_shown_all(contents, old @at, @at, query)
    }
  }

  var scan = Scan(snapshot.file, @at, snapshot.size)
  while scan.next() is some(entry) {
    invariant old @at <= @at
      and @at == scan.at
      and @unreadable_bytes <= @at
      and @shelf.last_at < @at

    // What it has shown is behind it, so nothing is shown twice.
    invariant every show(at, _, _, _, _, _) returned _ { at < @at }
    invariant every contents: List<u8> {
      if snapshot.holds(contents) and is_boundary(contents, old @at) {
        scan.follows(contents)
          and is_boundary(contents, @at)
          and has_shown_all(contents, old @at, @at, query)
      }
    }

    if entry.intact is some(found) {
      if query.matches(found.header) {
        if found.header.number > highest { return found.header.number }
        show(entry.at, query, @shelf, found, scan.bytes(), add)
      }

      if query is :marks(_) {
        @shelf.record(entry.at, found.header.event, found.header.sent)
      }
    } else {
      @unreadable_bytes += entry.size()
    }

    @at = entry.end
  }

  display.warn_of_unreadable(@path, @unreadable_bytes)
  none
}

// The offset is only for the claims above.
fn show(
  _at: Int,
  query: Query,
  shelf: Shelf,
  found: Message,
  bytes: [u8],
  add: fn([u8]) fails io.Error,
) {
  require bytes.size == found.size

  body = found.body(bytes)
  if query is :marks(_) and found.header.event is :collected(parcel) {
    add(display.log_line(parcel, shelf.parcels.get(parcel), found.header.sent, body))
  } else {
    add(display.full_text(found.header, body))
  }
}

spec fn is_match(contents: [u8], at: Int, query: Query) -> Bool {
  header = header_at(contents, at) else return false
  match query {
    :about(parcel) => header.event == :notice(parcel)
      or header.event == :reminder(parcel)
      or header.event == :collected(parcel)
    :marks(period) => header.event is :collected(_)
      and (if period.from is some(first) { first <= time.date(header.sent) })
      and if period.to is some(last) { time.date(header.sent) <= last }
  }
}

spec fn has_shown_all(contents: [u8], start: Size, end: Size, query: Query) -> Bool {
  every at in start..end { not is_match(contents, at, query) or show(at) returned _ }
}
