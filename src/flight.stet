// What the caller asks for: a slot for a flight, negotiated under a policy.

pub type Movement = takeoff | landing

// Permission to take off or land at an airport at a certain time.
pub data Slot { airport: Text, movement: Movement, time: Moment }

// One takeoff or landing that needs a slot.
pub data Flight {
  // Names the flight in messages and queries. It's compared exactly.
  id: Text,
  airport: Text,
  movement: Movement,
  preferred: Moment,
  // The first time that the flight can accept.
  earliest: Moment,
  // The last time that the flight can accept.
  latest: Moment,
} where earliest <= preferred <= latest, "the preferred time has to be inside the window"

// A preferred time and the window around it, as in a Flight.
pub data Times { preferred: Moment, earliest: Moment, latest: Moment }

pub type RoundTime = Duration where it > 0s
pub type Tolerance = Duration where it >= 0s

// How long the agent waits, and how hard it bargains.
pub data Policy {
  // How long the coordinator has to answer each request, counter-offer or confirm.
  round_time: RoundTime,
  // An offer inside the window that's this close to the preferred time is accepted at once.
  tolerance: Tolerance,
  // How many counter-offers may follow one request.
  max_counter_offers: u32,
  // How many times to start again with a new request, after a round lapses or a confirm is
  // declined. With 0, the agent gives up the first time.
  max_retries: u32,
}

pub fn Flight.slot_at(self, time: Moment) -> Slot {
  Slot { airport: @airport, movement: @movement, time }
}

pub fn Flight.times(self) -> Times {
  Times { preferred: @preferred, earliest: @earliest, latest: @latest }
}

// Returns none unless the preferred time is inside the window.
pub fn Flight.with_times(self, times: Times) -> Flight? {
  if not times.earliest <= times.preferred <= times.latest { return none }
  Flight { ..self, preferred: times.preferred, earliest: times.earliest, latest: times.latest }
}

pub fn Flight.is_in_window(self, time: Moment) -> Bool { @earliest <= time <= @latest }

pub fn Flight.distance_from_preferred(self, time: Moment) -> Duration { (time - @preferred).abs() }
