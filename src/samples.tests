// Values that the tests share. Times are minutes after 10:00 on one morning.

import ./agent { Agent }
import ./flight { Flight, Policy, Slot }

pub fn at(minute: Int) -> Moment { Moment.from_seconds(1_803_895_200) + 1m * minute }

pub fn slot(minute: Int) -> Slot {
  Slot { airport: "LHR", movement: :takeoff, time: at(minute) }
}

// A flight that prefers minute 0, and can accept -15 to 30.
pub fn sample_flight(id: Str = "BA1") -> Flight {
  Flight {
    id,
    airport: "LHR",
    movement: :takeoff,
    preferred: at(0),
    earliest: at(-15),
    latest: at(30),
  }
}

pub fn sample_policy(max_counter_offers: u32 = 2, max_retries: u32 = 1) -> Policy {
  Policy { round_time: 10s, tolerance: 5m, max_counter_offers, max_retries }
}

pub fn restarted(agent: Agent) -> Agent {
  Agent.restore(agent.save()) catch e { panic("{e}") }
}
