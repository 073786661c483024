// Decides how to answer an offer.

import ./flight { Flight, Policy }

// How far the bargaining over one request has come.
pub data Bargaining {
  // The time that the agent asked for last.
  asked: Moment,
  counter_offers: u32 = 0,
  // The offer inside the window that's nearest to the preferred time so far.
  best: Moment? = none,
}

// Where each try begins. A slot that a moving flight holds inside its new window counts as an offer
// that has already been made.
pub fn Bargaining.opening(flight: Flight, held: Moment?) -> Bargaining {
  best: Moment? = if held is some(time) and flight.is_in_window(time) { time } else { none }
  Bargaining { asked: flight.preferred, best }
}

// Whether a flight can accept a time, in the spec's words. The code doesn't use this.
pub spec fn can_accept(flight: Flight, time: Moment) -> Bool {
  flight.earliest <= time and time <= flight.latest
}

// Whether one time is strictly nearer to the preferred time than another, in the spec's words.
pub spec fn beats(flight: Flight, time: Moment, other: Moment) -> Bool {
  (time - flight.preferred).abs() < (other - flight.preferred).abs()
}

pub spec fn Bargaining.fits(self, flight: Flight) -> Bool {
  can_accept(flight, @asked) and (if @best is some(time) { can_accept(flight, time) })
}

pub type Verdict = accept(Moment) | counter(Bargaining) | walk_away

// Bargains for as long as the offers improve and the policy allows, and then takes the best one.
pub fn weigh(flight: Flight, policy: Policy, so_far: Bargaining, offer: Moment) -> Verdict {
  proved require so_far.fits(flight)

  // **Inside the window.**
  claim if result is :counter(next) { next.fits(flight) }
  claim if result is :accept(time) {
    can_accept(flight, time) and (time == offer or so_far.best == time)
  }

  // What's kept to fall back on is a time that was offered.
  claim if result is :counter(next) { next.best == so_far.best or next.best == offer }

  // Only a strictly nearer offer replaces the best so far.
  claim if so_far.best is some(best) and not beats(flight, offer, best) { result == :accept(best) }

  // Bargaining has an end.
  claim if result is :counter(next) {
    so_far.counter_offers < next.counter_offers <= policy.max_counter_offers
  }

  // An offer that the flight could use is never forgotten, or walked away from.
  spec has_usable_offer = can_accept(flight, offer) or so_far.best is not none
  claim if result is :counter(next) { (next.best is not none) == has_usable_offer }
  claim (result is :walk_away)
    == (not has_usable_offer and so_far.counter_offers >= policy.max_counter_offers)

  is_best = flight.is_in_window(offer) and is_nearer(flight, offer, so_far.best)
  best: Moment? = if is_best { offer } else { so_far.best }
  may_counter = so_far.counter_offers < policy.max_counter_offers

  var asked = next_probe(flight, so_far, offer)
  if best is some(time) {
    is_good_enough = time == so_far.asked or is_near_enough(flight, policy, time)
    if is_good_enough or not is_best or not may_counter { return :accept(time) }
    asked = halfway(flight.preferred, time)
  }

  if not may_counter { return :walk_away }
  :counter(Bargaining { asked, counter_offers: so_far.counter_offers + 1, best })
}

// **A free slot is found.** If a slot stays free inside the window, one of the first three offers
// is inside it. The coordinator's other slots may come and go between its offers.
pub proof fn free_slot_is_found(
  flight: Flight,
  policy: Policy,
  habit: Habit,
  free: Moment,
  offers: [Moment; 3],
) {
  require policy.max_counter_offers >= 2 and can_accept(flight, free)
  require is_whole_minute(flight.earliest) and is_whole_minute(flight.latest)
  require is_whole_minute(free) and every offer in offers { is_whole_minute(offer) }

  spec request = Bargaining { asked: flight.preferred }
  claim if misses(flight, habit, free, request.asked, offers[0]) {
    weigh(flight, policy, request, offers[0]) is :counter(first)
      and if misses(flight, habit, free, first.asked, offers[1]) {
        weigh(flight, policy, first, offers[1]) is :counter(second)
          and not misses(flight, habit, free, second.asked, offers[2])
      }
  }
}

// How a coordinator picks among its free slots, given the time that was asked for.
pub spec type Habit = nearest | next_at_or_after

// Whether a coordinator that has `free` could make this offer, and it's outside the window.
spec fn misses(flight: Flight, habit: Habit, free: Moment, asked: Moment, offer: Moment) -> Bool {
  not can_accept(flight, offer) and match habit {
    :nearest => (offer - asked).abs() <= (free - asked).abs()
    :next_at_or_after => asked <= offer and (free < asked or offer <= free)
  }
}

spec fn is_whole_minute(time: Moment) -> Bool { time.micros() % 60_000_000 == 0 }

// Whether a time is inside the window, and within the tolerance.
pub fn is_near_enough(flight: Flight, policy: Policy, time: Moment) -> Bool {
  flight.is_in_window(time) and flight.distance_from_preferred(time) <= policy.tolerance
}

fn is_nearer(flight: Flight, offer: Moment, best: Moment?) -> Bool {
  time = best else return true
  flight.distance_from_preferred(offer) < flight.distance_from_preferred(time)
}

// Returns the time to ask for while every offer has been outside the window. The middle is about as
// near to any slot inside as to one outside. If that fails too, a free slot can only be on the side
// that's away from the offer.
fn next_probe(flight: Flight, so_far: Bargaining, offer: Moment) -> Moment {
  middle = halfway(flight.earliest, flight.latest)
  if so_far.counter_offers == 0 and middle != flight.preferred { return middle }

  (near, far) = if offer > flight.latest {
    (flight.latest, flight.earliest)
  } else {
    (flight.earliest, flight.latest)
  }

  if so_far.asked == far { near } else { far }
}

// Splits the difference in whole minutes, rounding toward `from`.
fn halfway(from: Moment, to: Moment) -> Moment { from + 1m * ((to - from) / 2m) }
