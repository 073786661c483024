// The messages that pass between the agent and the coordinator.

import ./flight { Slot }

pub type MessageKind =
  // Asks for the preferred slot. The answer is an offer or a decline.
  | request
  // Proposes a slot in place of the last offer. The answer is an offer or a decline.
  | counter_offer
  // Accepts an offer, and asks the coordinator to book it. The answer is a confirmation or a
  // decline.
  | confirm
  // Says that the flight doesn't hold this slot, so any booking of it should be freed. It has no
  // answer.
  | release

// What the agent says to the coordinator.
pub data Message {
  // An agent numbers its messages from 1, in the order that it means them to take effect. One whose
  // round ends before the link takes it is skipped.
  number: Int,
  flight: Text,
  kind: MessageKind,
  slot: Slot,
}

pub type Answer =
  // The flight could have this slot. To agree to a proposal, offer it back.
  | offer(Slot)
  // This slot is now booked for the flight.
  | confirmation(Slot)
  // There's nothing to offer, or the slot that was to be confirmed is gone.
  | decline

// What the coordinator says to the agent.
pub data Reply {
  flight: Text,
  // The number of the message that this answers.
  in_reply_to: Int,
  answer: Answer,
}
