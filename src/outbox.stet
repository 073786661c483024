// Numbers the agent's messages, and keeps each one until the link has taken it.

import ./flight { Slot }
import ./protocol { Message, MessageKind }

pub type Outbox {
  pub readonly unsent: List<Message> = [],
  last_number: Int = 0,
  // Every message so far, sent or not.
  pub readonly posted: ProofOnly<List<Message>> = proof_only([]),
}
  // **No double booking.** This holds after each message, and not just after each call of the
  // agent.
  claim every flight: Text { @booked(flight).size <= 1 }

  // **In order.** Messages are numbered from 1, and the unsent ones are the latest, with no gaps.
  claim @last_number == @posted.size
  claim every i, message in @posted { message.number == i + 1 }
  claim @unsent.size <= @posted.size and @unsent == @posted[@posted.size - @unsent.size..]

// The slots that a flight has with a coordinator that books every confirm and frees every release.
spec fn bookings(messages: [Message], flight: Text) -> [Slot] {
  last = messages.last() else return []
  before = bookings(messages[..messages.size - 1], flight)
  if last.flight != flight { return before }
  match last.kind {
    :confirm => before + [last.slot]
    :release => before.filter(slot => slot != last.slot)
    :request | :counter_offer => before
  }
}

pub spec fn Outbox.booked(self, flight: Text) -> [Slot] { bookings(@posted, flight) }

pub fn Outbox.new() -> Outbox { Outbox {} }

pub fn Outbox.post(edit self, flight: Str, kind: MessageKind, slot: Slot) -> Message {
  proved require if kind is :confirm { @booked(flight).is_empty() }

  claim result.flight == flight and result.kind == kind and result.slot == slot
  claim @unsent == old @unsent + [result] and @posted == old @posted + [result]
  claim @booked(flight) == match kind {
    :confirm => [slot]
    :release => (old self).booked(flight).filter(each => each != slot)
    :request | :counter_offer => (old self).booked(flight)
  }

  claim every other: Text {
    other == flight or @booked(other) == (old self).booked(other)
  }

  @last_number += 1
  message = Message { number: @last_number, flight, kind, slot }
  @unsent.push(message)
  @posted = proof_only(@posted + [message])
  message
}

// Forgets the messages up to and including this number.
pub fn Outbox.mark_sent(edit self, last_sent: Int) {
  claim @posted == old @posted
  claim @unsent == (old @unsent).filter(message => message.number > last_sent)

  proof later_messages_are_a_suffix(@unsent, @last_number - @unsent.size, last_sent)
  @unsent.retain(message => message.number > last_sent)
}

proof fn later_messages_are_a_suffix(messages: [Message], number_before: Int, last_sent: Int) {
  require every i, message in messages { message.number == number_before + i + 1 }

  spec sent = min(max(last_sent - number_before, 0), messages.size)
  claim messages.filter(message => message.number > last_sent) == messages[sent..]

  filter_none(messages[..sent], message => message.number > last_sent)
  filter_all(messages[sent..], message => message.number > last_sent)
  filter_join(messages[..sent], messages[sent..], message => message.number > last_sent)
  prove messages[..sent] + messages[sent..] == messages
}
