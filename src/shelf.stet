// Works out which parcels are still waiting, from a mailbox's messages in order.
import ./entries { header_at }
import ./message { Event, Parcel }

// `first_at` is the offset of the parcel's first message since it was last collected.
pub data Waiting { first_at: Size, since: Moment, reminders: Int = 0 }

// A message that a Shelf has been told of, and its offset.
pub data Recorded { at: Size, event: Event }

pub type Shelf {
  pub readonly parcels: Map<Parcel, Waiting> = Map(),
  pub readonly last_at: Int = -1,
  pub readonly recorded: ProofOnly<List<Recorded>> = proof_only([]),
}
  claim every past in @recorded { past.at <= @last_at }
  claim every _, waiting in @parcels { waiting.first_at <= @last_at }
  claim every past in @recorded {
    is_on_shelf(@parcels, past.at, past.event) == is_uncollected(@recorded, past)
  }

// It's a notice or a reminder, and no later message says that its parcel was collected.
pub spec fn is_uncollected(recorded: [Recorded], past: Recorded) -> Bool {
  match past.event {
    :notice(parcel) | :reminder(parcel) => {
      not any later in recorded { later.at > past.at and later.event == :collected(parcel) }
    }
    :collected(_) | :compacted => false
  }
}

// It has been told of every message that starts before `end`, and of nothing that isn't there.
pub spec fn Shelf.was_told_of(self, contents: [u8], end: Size) -> Bool {
  (every past in @recorded { header_at(contents, past.at)?.event == past.event })
    and every at in 0..end {
      if header_at(contents, at) is some(header) {
        @recorded.has(Recorded { at, event: header.event })
      }
    }
}

fn is_on_shelf(parcels: Map<Parcel, Waiting>, at: Size, event: Event) -> Bool {
  match event {
    :notice(parcel) | :reminder(parcel) =>
      parcels.get(parcel) is some(waiting) and waiting.first_at <= at
    :collected(_) | :compacted => false
  }
}

pub fn Shelf.new() -> Shelf { Shelf {} }

pub fn Shelf.record(edit self, at: Size, event: Event, sent: Moment) {
  require at > @last_at
  claim @recorded == old @recorded + [Recorded { at, event }]

  match event {
    :notice(parcel) | :reminder(parcel) => {
      edit waiting = @parcels.get_or_insert(parcel, Waiting { first_at: at, since: sent })
      if event is :reminder(_) { waiting.reminders += 1 }
    }
    :collected(parcel) => _ = @parcels.swap_remove(parcel)
    :compacted => {}
  }

  @last_at = at
  @recorded = proof_only(@recorded + [Recorded { at, event }])
}

// Whether the message at this offset has to stay in the mailbox.
pub fn Shelf.needs(self, at: Size, event: Event) -> Bool {
  claim if @recorded.has(Recorded { at, event }) {
    result == is_uncollected(@recorded, Recorded { at, event })
  }

  is_on_shelf(@parcels, at, event)
}

test "a label that's used again is a new parcel" {
  events: List<Event> = [
    :notice("A"),
    :notice("B"),
    :reminder("A"),
    :collected("A"),
    :notice("A"),
    :reminder("B"),
  ]
  var shelf = Shelf.new()
  for at, event in events { shelf.record(at, event, Moment.epoch()) }
  for at, event in events { expect shelf.needs(at, event) == (at is 1 | 4 | 5) }
  expect shelf.parcels["A"].reminders == 0 and shelf.parcels["B"].reminders == 1
}
