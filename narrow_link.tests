// Runs negotiations over a link that works, but can't carry all that's waiting in one send.

import sim
import tasks
import ./scripted { Airport, SharedAgent, Tower, receive_from_tower }
import ./slots { Coordinator, Desk, negotiate }
import ./src/agent { Agent }
import ./src/protocol { Message }
import ./src/samples { sample_flight, sample_policy }

const send_timeout = 100ms

// Carries the messages one after another, so a send that's cut off has delivered the first few.
data NarrowLink { time_per_message: Duration }

NarrowLink is Coordinator {
  fn send(self, messages: [Message]) -> Coordinator.send {
    for message in messages {
      if tasks.sleep(@time_per_message) is not :woke { return :timed_out }
      _ = Tower.take_in([message])
    }

    :sent
  }

  fn receive(self) -> Coordinator.receive { receive_from_tower() }
}

with Desk = SharedAgent { agent: Agent(sample_policy(max_counter_offers: 0, max_retries: 20)) }
with Tower = Airport { free_minutes: List.filled_by(20, minute => minute) }

// They all want the same slot, so most confirms are declined, and each of those needs a release.
fn request_flights(count: Int) {
  for number in 0..count {
    Desk.agent.request(sample_flight("F{number}")) catch e { panic("{e}") }
  }
}

fn count_confirmed() -> Int {
  Desk.agent.flight_ids().count(id => Desk.agent.state(id) is some(:confirmed(_)))
}

test "more releases than one send has time for don't jam the link"
    with Coordinator = NarrowLink { time_per_message: 10ms } {
  sim.set_max_delay(0ms)
  request_flights(20)
  negotiate(send_timeout)
  expect count_confirmed() == 20 and Tower.bookings.size == 20
}
