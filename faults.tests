// Runs whole negotiations against a coordinator and a link that misbehave, and checks the rules at
// every step.

import sim
import tasks
import ./scripted { Airport, Booking, Cue, Link, Tower, desk_with }
import ./slots { Coordinator, Desk, negotiate }
import ./src/samples { at, sample_flight, slot }

const ids: List<Text> = ["A", "B", "C"]

with Desk = desk_with(ids, max_retries: 2, round_time: 100ms)
with Tower = Airport { free_minutes: [-20, 0, 5, 20, 45] }, Coordinator = Link {}

// Neither side ever has two slots for a flight, and a slot that's held is booked.
fn no_flight_holds_two() -> Bool {
  ids.all(id => {
    history = Desk.agent.history(id) else return false
    if history.count(event => event is :confirmed(_)) > 1 { return false }
    if Tower.bookings.count(booking => booking.flight == id) > 1 { return false }
    if Desk.agent.state(id) is not some(:confirmed(held)) { return true }
    at(-15) <= held.time <= at(30) and Tower.bookings.has(Booking { flight: id, slot: held })
  })
}

fn negotiate_despite_faults() {
  negotiate(100ms) catch :unsent(_) {}
}

// Once the link works again, every flight is settled, and the two sides agree on who has what.
fn expect_agreement() {
  negotiate(1s)
  for id in ids {
    booked = Tower.bookings.filter(booking => booking.flight == id).map(booking => booking.slot)
    if Desk.agent.state(id) is some(:confirmed(held)) {
      expect booked == [held]
    } else {
      expect Desk.agent.state(id) is some(:gave_up(_)) and booked.is_empty()
    }
  }
}

test "no flight holds two slots, whatever the link loses or delays" {
  set_time_limit(120s)
  always(no_flight_holds_two, () => {
    simulate(negotiate_despite_faults)
    expect_agreement()
  })
}

test "two calls can run the same agent, while the caller asks again for flights that gave up" {
  set_time_limit(120s)
  Tower.script = [:prompt, :lost, :prompt, :after(150ms), :lost, :twice(120ms), :lost, :lost]
  always(no_flight_holds_two, () => {
    _ = simulate(() => tasks.all(negotiate_despite_faults, negotiate_despite_faults, () => {
      for _ in 0..8 {
        _ = tasks.sleep(50ms)
        for id in ids {
          Desk.agent.request(sample_flight(id)) catch _ {}
        }
      }
    }))

    expect_agreement()
  })
}

test "a call can be canceled at any moment" {
  set_time_limit(120s)
  always(no_flight_holds_two, () => {
    simulate(() => {
      tasks.limit_waits(1ms * Sim.below(100), negotiate_despite_faults) catch :canceled {}
    })

    expect_agreement()
  })
}

// These fall on both sides of a round's deadline, so replies overtake each other.
table Timing | cue: Cue {
  prompt     | :prompt
  slow       | :after(60ms)
  borderline | :after(95ms)
  late       | :after(130ms)
  very_late  | :after(260ms)
  repeated   | :twice(150ms)
  lost       | :lost
}

test "no flight holds two slots, however the replies are timed" (timings: [Timing]) {
  set_time_limit(120s)
  Tower.script = timings.map(timing => timing.cue)
  always(no_flight_holds_two, expect_agreement)
}

test "no flight holds two slots, whenever the coordinator breaks off" (start: u8, length: u8) {
  set_time_limit(120s)
  always(no_flight_holds_two, () => {
    _ = tasks.all(negotiate_despite_faults, () => {
      _ = tasks.sleep(1ms * Int(start))
      Tower.is_broken = true
      _ = tasks.sleep(2ms * Int(length))
      Tower.is_broken = false
    })

    expect_agreement()
  })
}
