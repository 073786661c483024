// What the caller is told about a flight: its state, its history, and why a call was refused.

import ./flight { Slot, Times }
import ./protocol { Message, Reply }

// Why a flight ended without a slot.
pub type Reason =
  // No offer was inside the window, and the counter-offers ran out.
  | no_acceptable_offer
  // The coordinator had nothing to offer, or declined a confirm when no retry was left.
  | declined
  // A round lapsed when no retry was left.
  | no_answer

// Where a flight's negotiation stands.
pub type State =
  // Its request has yet to be made.
  | queued
  // The agent has made a request or a counter-offer.
  | awaiting_offer
  // The agent has accepted this slot, but the flight doesn't hold it yet.
  | awaiting_confirmation(Slot)
  // The flight holds this slot.
  | confirmed(Slot)
  | gave_up(Reason)
  | cancelled
  // The flight still holds this slot, while it bargains for another.
  | moving(Slot)

// One entry in a flight's history.
pub type Event =
  // The agent made this request, counter-offer, confirm or release.
  | sent(Message)
  | offered(Slot)
  | declined
  // The coordinator's confirmation was accepted, and the flight holds this slot.
  | confirmed(Slot)
  // A confirmation was for a slot that the agent had never accepted, or had given back. A release
  // follows it.
  | refused(Slot)
  // A round's deadline passed without an answer, and any offers lapsed with it.
  | lapsed
  // A reply was late or repeated, or didn't fit the round that was open.
  | ignored(Reply)
  | gave_up(Reason)
  // The caller cancelled the flight. A release follows if it held a slot, or had accepted one.
  | cancelled
  // The caller asked to move the flight to these times.
  | move_started(Times)
  // A move ended, and the flight is confirmed in the slot that it already held.
  | kept(Slot)

// Why a flight can't be requested.
pub type RequestError = already_negotiating | already_confirmed(Slot)

RequestError is Shown {
  fn text(self) -> Text {
    match self {
      :already_negotiating => "the flight is already being negotiated"
      :already_confirmed(slot) => "the flight already holds a slot at {slot.time}"
    }
  }
}

// Why a flight can't be moved.
pub type MoveError = unknown_flight | bad_window | not_confirmed

MoveError is Shown {
  fn text(self) -> Text {
    match self {
      :unknown_flight => "the flight was never requested"
      :bad_window => "the preferred time has to be inside the window"
      :not_confirmed => "only a confirmed flight can be moved"
    }
  }
}
