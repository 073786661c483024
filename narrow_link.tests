// Runs negotiations over a link that works, but can't carry all that's waiting in one send.

import sim
import tasks
import ./scripted { Airport, Booking, SharedAgent, Tower, wait_for_tower }
import ./slots { Coordinator, Desk, negotiate }
import ./src/agent { Agent, Backlog }
import ./src/protocol { Message, Reply }
import ./src/samples { reply, sample_flight, sample_policy, slot }

const send_timeout = 100ms

// Carries the messages one after another, so a send that's cut off has delivered the first few.
data NarrowLink {
  time_per_message: Duration,
  time_per_send: Duration = 0s,
  // A send with more messages than this breaks once it has carried them.
  breaks_after: Int? = none,
}

NarrowLink is Coordinator {
  fn send(self, messages: [Message]) -> Coordinator.send {
    if tasks.sleep(@time_per_send) is not :woke { return :timed_out }
    for carried, message in messages {
      if carried == @breaks_after { return :broken }
      if tasks.sleep(@time_per_message) is not :woke { return :timed_out }
      _ = Tower.take_in([message])
    }

    :sent
  }

  fn wait_for_reply(self) -> Coordinator.wait_for_reply { wait_for_tower() }
  fn take_reply(self) -> Reply? { Tower.next_reply() }
}

// Any link that can carry one message within the timeout, with a little time to spare.
type Millis = Int where 0 <= it <= 95
type Count = Int where 1 <= it <= 8

fn any_link(first: Millis, second: Millis, breaks_after: Count?) -> NarrowLink {
  NarrowLink {
    time_per_message: 1ms * min(first, second),
    time_per_send: 1ms * (first - second).abs(),
    breaks_after,
  }
}

with Desk = SharedAgent {
  agent: Agent(sample_policy(max_counter_offers: 0, max_retries: 20, round_time: 10s)),
}

with Tower = Airport { free_minutes: List.filled_by(20, minute => minute) }

// They all want the same slot, so most confirms are declined, and each of those needs a release.
fn request_flights(count: Int) {
  for number in 0..count {
    Desk.agent.request(sample_flight("F{number}")) catch e { panic("{e}") }
  }
}

// Has the coordinator book and confirm slots that nobody asked for.
fn owe_releases(count: Int) {
  for minute in 0..count {
    Tower.bookings.push(Booking { flight: "ZZ9", slot: slot(minute) })
    Desk.hear(reply(0, :confirmation(slot(minute)), "ZZ9"))
  }
}

fn count_confirmed() -> Int {
  Desk.agent.flight_ids().count(id => Desk.agent.state(id) is some(:confirmed(_)))
}

test "more releases than one send has time for don't jam the link"
    with Coordinator = NarrowLink { time_per_message: 10ms } {
  sim.set_max_delay(0ms)
  request_flights(20)
  negotiate(send_timeout)
  expect count_confirmed() == 20 and Tower.bookings.size == 20
}

test "every flight gets a slot over any link that can carry one message" (
  first: Millis,
  second: Millis,
  breaks_after: Count?,
  flights: Count,
) {
  set_time_limit(120s)
  sim.set_max_delay(0ms)
  request_flights(flights)
  with Coordinator = any_link(first, second, breaks_after) { negotiate(send_timeout) }
  expect count_confirmed() == flights and Tower.bookings.size == flights
}

test "each call gives back more slots, over any link that can carry one message" (
  first: Millis,
  second: Millis,
  breaks_after: Count?,
  releases: Count,
) {
  set_time_limit(120s)
  sim.set_max_delay(0ms)
  owe_releases(releases)
  with Coordinator = any_link(first, second, breaks_after) {
    while not Desk.unsent().is_empty() {
      owed = Desk.unsent().size
      negotiate(send_timeout) catch :unsent(_) {}
      expect Desk.unsent().size < owed
    }
  }

  expect Tower.bookings.is_empty()
}

// Stands in for a backlog of any size, by keeping the thread for a time in each call that goes
// through all the flights or messages.
data SlowDesk { tick_ms: Int, unsent_ms: Int, mark_sent_ms: Int }

SlowDesk is Desk {
  forward hear

  fn tick(self) -> Backlog {
    Sim.delay(@tick_ms)
    Desk.tick()
  }

  fn unsent(self) -> List<Message> {
    Sim.delay(@unsent_ms)
    Desk.unsent()
  }

  fn mark_sent(self, last_sent: Int) {
    Sim.delay(@mark_sent_ms)
    Desk.mark_sent(last_sent)
  }
}

// From no time at all to several send timeouts.
type WorkMillis = Int where 0 <= it <= 400

test "each call gives back more slots, however long the agent takes over its backlog" (
  first: Millis,
  second: Millis,
  breaks_after: Count?,
  releases: Count,
  work: [WorkMillis; 3],
) {
  set_time_limit(120s)
  sim.set_max_delay(0ms)
  owe_releases(releases)
  with Coordinator = any_link(first, second, breaks_after) {
    while not Desk.unsent().is_empty() {
      owed = Desk.unsent().size
      with Desk = SlowDesk { tick_ms: work[0], unsent_ms: work[1], mark_sent_ms: work[2] } {
        negotiate(send_timeout) catch :unsent(_) {}
      }

      expect Desk.unsent().size < owed
    }
  }

  expect Tower.bookings.is_empty()
}

test "a call ends if the link hangs or is down, however long the agent takes over its backlog" (
  work: [WorkMillis; 3],
) {
  set_time_limit(120s)
  sim.set_max_delay(0ms)
  owe_releases(3)
  link = each(
    NarrowLink { time_per_message: forever },
    NarrowLink { time_per_message: 0s, breaks_after: 0 },
  )
  with Coordinator = link,
      Desk = SlowDesk { tick_ms: work[0], unsent_ms: work[1], mark_sent_ms: work[2] } {
    expect tasks.limit_waits(1m, () => negotiate(send_timeout)) fails :unsent(3)
  }
}

test "a link that has time for all that's waiting gets it in one send"
    with Coordinator = NarrowLink { time_per_message: 0s, time_per_send: 90ms } {
  sim.set_max_delay(0ms)
  owe_releases(20)
  negotiate(send_timeout)
  expect Coordinator.send.calls.size == 1 and Tower.bookings.is_empty()
}

test "after a failure the sends start small, and have no limit once the link has caught up"
    with Coordinator = NarrowLink { time_per_message: 0s } {
  sim.set_max_delay(0ms)
  owe_releases(19)

  // This flight's request is answered late, which keeps the call going.
  request_flights(1)
  _ = Desk.tick()
  Tower.script = [:after(1s)]
  Coordinator.send.answer_next(each(:broken, :timed_out))
  _ = tasks.all(
    () => negotiate(send_timeout),
    () => {
      _ = tasks.sleep(send_timeout)
      owe_releases(50)
    },
  )
  expect Coordinator.send.calls.map(call => call.args.messages.size) == [20, 1, 2, 4, 8, 5, 50, 1]
}
