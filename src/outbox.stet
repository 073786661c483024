// Numbers the agent's messages, and keeps each one until the link has taken it.

part proofs/outbox

import ./flight { Slot }
import ./protocol { Message, MessageKind }

pub type Outbox {
  pub readonly unsent: List<Message> = [],
  last_number: Int = 0,
  // Where the messages stood when this period began, at the last restore or `forget`. A new outbox
  // starts from nothing.
  pub readonly start: ProofOnly<Start> = proof_only(Start { last_number: 0, flights: SpecMap() }),
  // Every message since then, sent or not.
  pub readonly posted: ProofOnly<List<Message>> = proof_only([]),
}
  // **No double booking.** This holds after each message, and not just after each call of the
  // agent.
  claim every flight: Text { @booked(flight).size <= 1 }
  claim every count in 0..=@posted.size {
    every flight: Text {
      bookings(@start.booked(flight), @posted[..count], flight).size <= 1
    }
  }

  // **In order.** The numbers go on from the start, and the unsent messages are in their order.
  claim 0 <= @start.last_number and @last_number == @start.last_number + @posted.size
  claim every i, message in @posted { message.number == @start.last_number + i + 1 }
  claim is_in_order(@unsent, @last_number)
  claim every message in @unsent {
    message.number <= @start.last_number
      or @posted.get(message.number - @start.last_number - 1) == message
  }

  claim every method except [forget] { identical(@start, old @start) }

// Whether the messages' numbers rise, and are all from 1 to `last_number`.
spec fn is_in_order(messages: [Message], last_number: Int) -> Bool {
  (every message in messages { 1 <= message.number <= last_number })
    and (every j in 0..messages.size {
      every i in 0..j { messages[i].number < messages[j].number }
    })
}

// What the earlier messages had come to, for the flights that are still known.
pub spec data Start { last_number: Int, flights: SpecMap<Text, FlightStart> }
pub data FlightStart { booked: Slot?, proposals: List<Message> }

pub spec fn Start.booked(self, flight: Text) -> [Slot] {
  if @flights.get(flight) is some(start) and start.booked is some(slot) { [slot] } else { [] }
}

pub spec fn Start.proposals(self, flight: Text) -> [Message] {
  if @flights.get(flight) is some(start) { start.proposals } else { [] }
}

// The slots that a flight has with a coordinator that books every confirm and frees every release,
// given those that it `had` before the messages.
spec fn bookings(had: [Slot], messages: [Message], flight: Text) -> [Slot] {
  last = messages.last() else return had
  before = bookings(had, messages[..messages.size - 1], flight)
  if last.flight != flight { return before }
  match last.kind {
    :confirm => before + [last.slot]
    :release => before.filter(slot => slot != last.slot)
    :request | :counter_offer => before
  }
}

pub spec fn Outbox.booked(self, flight: Text) -> [Slot] {
  bookings(@start.booked(flight), @posted, flight)
}

// Every request, counter-offer and confirm that was made for a flight. Each one opened a round.
pub spec fn Outbox.proposals(self, flight: Text) -> [Message] {
  @start.proposals(flight)
    + @posted.filter(message => message.flight == flight and message.kind != :release)
}

// Whether `received` is some of the messages, in order, with no release left out.
pub spec fn is_delivery_of(received: [Message], messages: [Message]) -> Bool {
  (every j in 0..received.size {
    every i in 0..j { received[i].number < received[j].number }
  })
    and (every message in received { messages.has(message) })
    and (every message in messages { message.kind != :release or received.has(message) })
}

// Whether an outbox started from the number and the bookings that another had reached, as a
// restored one does.
pub spec fn Outbox.continues_with_all_bookings(self, earlier: Outbox) -> Bool {
  @start.last_number == earlier.last_number
    and (every flight: Text { @start.booked(flight) == earlier.booked(flight) })
}

// The slots that the coordinator still counts, once `now` has come.
pub spec fn still_to_come(slots: [Slot], now: Moment) -> [Slot] {
  slots.filter(slot => slot.time >= now)
}

// The same, except that a flight may have left behind a booking from before `now`, as a forgotten
// one does.
pub spec fn Outbox.continues_with_bookings_to_come(self, earlier: Outbox, now: Moment) -> Bool {
  @start.last_number == earlier.last_number
    and (every flight: Text {
      @start.booked(flight) == earlier.booked(flight)
        or (@start.booked(flight).is_empty()
          and (every slot in earlier.booked(flight) { slot.time < now }))
    })
}

// Whether these are one agent's outbox at the end of each of its periods so far, from when it was
// new. A period ends at a save that's restored, or at a call to forget flights, and the last one is
// still going. No such call was given a time after `now`.
pub spec fn is_run_of_periods(periods: [Outbox], now: Moment) -> Bool {
  periods.first() is some(first)
    and first.start.last_number == 0
    and (every flight: Text { first.start.booked(flight).is_empty() })
    and (every i in 1..periods.size {
      periods[i].continues_with_bookings_to_come(periods[i - 1], now)
    })
}

pub spec fn posted_in(periods: [Outbox]) -> [Message] {
  last = periods.last() else return []
  posted_in(periods[..periods.size - 1]) + last.posted
}

// **No double booking, with what the link gets,** across any number of restarts and calls to
// forget. The coordinator may have only the first `count` messages, and may have missed any of
// those but a release. It still counts at most one slot for a flight, and once it has caught up,
// that can only be the slot that the agent accepted. If nothing was forgotten, `now` can be before
// every slot.
pub proof fn skipping_never_double_books(
  periods: [Outbox],
  count: Int,
  received: [Message],
  flight: Text,
  now: Moment,
) {
  require is_run_of_periods(periods, now) and 0 <= count <= posted_in(periods).size
  require is_delivery_of(received, posted_in(periods)[..count])

  spec counted = still_to_come(bookings([], received, flight), now)
  claim counted.size <= 1
  claim if count == posted_in(periods).size {
    every slot in counted { periods[periods.size - 1].booked(flight).has(slot) }
  }

  periods_leave_no_seam(periods, flight, now)
  skipping_books_no_more(posted_in(periods), count, received, flight, now)
}

pub fn Outbox.new() -> Outbox { Outbox {} }

pub data SavedOutbox { unsent: List<Message>, last_number: Int }

pub fn Outbox.saved(self) -> SavedOutbox {
  SavedOutbox { unsent: @unsent, last_number: @last_number }
}

// Returns none unless the unsent messages are in order, and have numbers that were used. `flights`
// says what the messages so far had come to.
pub fn Outbox.from_saved(
  saved: SavedOutbox,
  flights: ProofOnly<SpecMap<Text, FlightStart>>,
) -> Outbox? {
  // Whatever an outbox saves is taken back.
  claim every before: Outbox {
    if before.saved() == saved { result is not none }
  }

  claim if result is some(outbox) {
    outbox.saved() == saved
      and outbox.posted.is_empty()
      and outbox.start.last_number == saved.last_number
      and identical(outbox.start.flights, flights)
  }

  var latest = 0
  for message in saved.unsent {
    if message.number <= latest { return none }
    latest = message.number
  }

  if saved.last_number < latest { return none }

  start: ProofOnly<Start> = proof_only(Start { last_number: saved.last_number, flights })
  Outbox { unsent: saved.unsent, last_number: saved.last_number, start }
}

pub fn Outbox.post(edit self, flight: Str, kind: MessageKind, slot: Slot) -> Message {
  proved require if kind is :confirm { @booked(flight).is_empty() }

  claim result.flight == flight and result.kind == kind and result.slot == slot
  claim @unsent == old @unsent + [result] and @posted == old @posted + [result]
  claim @booked(flight) == match kind {
    :confirm => [slot]
    :release => (old self).booked(flight).filter(each => each != slot)
    :request | :counter_offer => (old self).booked(flight)
  }

  claim every other: Text {
    other == flight or @booked(other) == (old self).booked(other)
  }

  claim every id: Text {
    @proposals(id)
      == (old self).proposals(id) + if id == flight and kind != :release { [result] } else { [] }
  }

  @last_number += 1
  message = Message { number: @last_number, flight, kind, slot }
  @unsent.push(message)
  @posted = proof_only(@posted + [message])
  message
}

// Drops the messages up to and including this number, since the link has taken them.
pub fn Outbox.mark_sent(edit self, last_sent: Int) {
  claim @posted == old @posted
  claim @unsent == (old @unsent).filter(message => message.number > last_sent)

  @unsent.retain(message => message.number > last_sent)
}

// Drops the unsent messages of the flights that are no longer known, apart from their releases.
// They'd never be sent, so while the link is down they would pile up. `flights` says what the
// messages so far had come to for the others.
pub fn Outbox.forget(
  edit self,
  is_known: pure fn(Str) -> Bool,
  flights: ProofOnly<SpecMap<Text, FlightStart>>,
) {
  claim @unsent
    == (old @unsent).filter(message => message.kind == :release or is_known(message.flight))
  claim @posted.is_empty()
    and @start.last_number == old @last_number
    and identical(@start.flights, flights)

  @unsent.retain(message => message.kind is :release or is_known(message.flight))
  @start = proof_only(Start { last_number: @last_number, flights })
  @posted = proof_only([])
}
