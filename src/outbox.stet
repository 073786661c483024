// Numbers the agent's messages, and keeps each one until the link has taken it.

import ./flight { Slot }
import ./protocol { Message, MessageKind }

pub type Outbox { pub readonly unsent: List<Message> = [], last_number: Int = 0 }

pub fn Outbox.new() -> Outbox { Outbox {} }

pub fn Outbox.post(edit self, flight: Str, kind: MessageKind, slot: Slot) -> Message {
  @last_number += 1
  message = Message { number: @last_number, flight, kind, slot }
  @unsent.push(message)
  message
}

// Forgets the messages up to and including this number.
pub fn Outbox.mark_sent(edit self, last_sent: Int) {
  @unsent.retain(message => message.number > last_sent)
}
