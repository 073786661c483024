// Numbers the agent's messages, and keeps each one until the link has taken it.

part proofs/outbox

import ./flight { Slot }
import ./protocol { Message, MessageKind }

pub type Outbox {
  pub readonly unsent: List<Message> = [],
  last_number: Int = 0,
  // Every message so far, sent or not.
  pub readonly posted: ProofOnly<List<Message>> = proof_only([]),
}
  // **No double booking.** This holds after each message, and not just after each call of the
  // agent.
  claim every flight: Text { @booked(flight).size <= 1 }
  claim every count in 0..=@posted.size {
    every flight: Text { bookings(@posted[..count], flight).size <= 1 }
  }

  // **In order.** Messages are numbered from 1, and the unsent ones are the latest, with no gaps.
  claim @last_number == @posted.size
  claim every i, message in @posted { message.number == i + 1 }
  claim @unsent.size <= @posted.size and @unsent == @posted[@posted.size - @unsent.size..]

// The slots that a flight has with a coordinator that books every confirm and frees every release.
spec fn bookings(messages: [Message], flight: Text) -> [Slot] {
  last = messages.last() else return []
  before = bookings(messages[..messages.size - 1], flight)
  if last.flight != flight { return before }
  match last.kind {
    :confirm => before + [last.slot]
    :release => before.filter(slot => slot != last.slot)
    :request | :counter_offer => before
  }
}

pub spec fn Outbox.booked(self, flight: Text) -> [Slot] { bookings(@posted, flight) }

// Every request, counter-offer and confirm that was made for a flight. Each one opened a round.
pub spec fn Outbox.proposals(self, flight: Text) -> [Message] {
  @posted.filter(message => message.flight == flight and message.kind != :release)
}

// Whether `received` is some of the messages, in order, with no release left out.
pub spec fn is_delivery_of(received: [Message], messages: [Message]) -> Bool {
  (every j in 0..received.size {
    every i in 0..j { received[i].number < received[j].number }
  })
    and (every message in received { messages.has(message) })
    and (every message in messages { message.kind != :release or received.has(message) })
}

// **No double booking, with what the link gets.** The coordinator may have only the first `count`
// messages, and may have missed any of those but a release. It still has at most one slot for a
// flight, and once it has caught up, that can only be the slot that the agent accepted.
pub proof fn skipping_never_double_books(
  outbox: Outbox,
  count: Int,
  received: [Message],
  flight: Text,
) {
  require 0 <= count <= outbox.posted.size
  require is_delivery_of(received, outbox.posted[..count])

  claim bookings(received, flight).size <= 1
  claim if count == outbox.posted.size {
    every slot in bookings(received, flight) { outbox.booked(flight).has(slot) }
  }

  skipping_books_no_more(outbox, count, received, flight)
}

pub fn Outbox.new() -> Outbox { Outbox {} }

pub data SavedOutbox { unsent: List<Message>, last_number: Int }

pub fn Outbox.saved(self) -> SavedOutbox {
  SavedOutbox { unsent: @unsent, last_number: @last_number }
}

// Returns none unless the unsent messages are the latest, with no gaps.
pub fn Outbox.from_saved(saved: SavedOutbox) -> Outbox? {
  if saved.last_number < saved.unsent.size { return none }
  last_sent = saved.last_number - saved.unsent.size
  for i, message in saved.unsent {
    if message.number != last_sent + i + 1 { return none }
  }

  Outbox { unsent: saved.unsent, last_number: saved.last_number }
}

pub fn Outbox.post(edit self, flight: Str, kind: MessageKind, slot: Slot) -> Message {
  proved require if kind is :confirm { @booked(flight).is_empty() }

  claim result.flight == flight and result.kind == kind and result.slot == slot
  claim @unsent == old @unsent + [result] and @posted == old @posted + [result]
  claim @booked(flight) == match kind {
    :confirm => [slot]
    :release => (old self).booked(flight).filter(each => each != slot)
    :request | :counter_offer => (old self).booked(flight)
  }

  claim every other: Text {
    other == flight or @booked(other) == (old self).booked(other)
  }

  claim every id: Text {
    @proposals(id)
      == (old self).proposals(id) + if id == flight and kind != :release { [result] } else { [] }
  }

  @last_number += 1
  message = Message { number: @last_number, flight, kind, slot }
  @unsent.push(message)
  @posted = proof_only(@posted + [message])
  message
}

// Forgets the messages up to and including this number.
pub fn Outbox.mark_sent(edit self, last_sent: Int) {
  claim @posted == old @posted
  claim @unsent == (old @unsent).filter(message => message.number > last_sent)

  proof later_messages_are_a_suffix(@unsent, @last_number - @unsent.size, last_sent)
  @unsent.retain(message => message.number > last_sent)
}
