// Values that the tests share. Times are minutes after 10:00 on 1 March 2027.

import ./flight { Flight, Policy, Slot, Times }
import ./protocol { Answer, Message, MessageKind, Reply }
import ./status { Event }

// The flight that a helper means, unless its last argument names another.
pub const id = "BA117"

pub const noon = 120
pub const day = 24 * 60

pub fn at(minute: Int) -> Moment { Moment.from_seconds(1_803_895_200) + 1m * minute }

pub fn slot(minute: Int) -> Slot {
  Slot { airport: "LHR", movement: :takeoff, time: at(minute) }
}

// A takeoff that can be 15 minutes early or 30 late.
pub fn sample_flight(flight: Str = id, preferred: Int = 0) -> Flight {
  Flight {
    id: flight,
    airport: "LHR",
    movement: :takeoff,
    preferred: at(preferred),
    earliest: at(preferred - 15),
    latest: at(preferred + 30),
  }
}

// By default, this is README.md's policy.
pub fn sample_policy(
  max_counter_offers: u32 = 2,
  max_retries: u32 = 1,
  round_time: Duration = 30s,
) -> Policy {
  Policy { round_time, tolerance: 5m, max_counter_offers, max_retries }
}

pub fn times(preferred: Int, earliest: Int, latest: Int) -> Times {
  Times { preferred: at(preferred), earliest: at(earliest), latest: at(latest) }
}

// Neither the delay's window nor its tolerance has minute 0.
pub fn delay() -> Times { times(60, 50, 90) }

pub fn message(number: Int, kind: MessageKind, minute: Int, flight: Str = id) -> Message {
  Message { number, flight, kind, slot: slot(minute) }
}

pub fn sent(number: Int, kind: MessageKind, minute: Int, flight: Str = id) -> Event {
  :sent(message(number, kind, minute, flight))
}

pub fn reply(in_reply_to: Int, answer: Answer, flight: Str = id) -> Reply {
  Reply { flight, in_reply_to, answer }
}

// The history of a flight that's given the slot it asks for, from its request and its confirm.
pub fn agreement(request: Int, confirm: Int, minute: Int, flight: Str = id) -> List<Event> {
  [
    sent(request, :request, minute, flight),
    :offered(slot(minute)),
    sent(confirm, :confirm, minute, flight),
    :confirmed(slot(minute)),
  ]
}
