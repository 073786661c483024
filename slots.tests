import ./scripted { Airport, Booking, Link, Tower, desk_with }
import ./src/flight { Flight }
import ./src/samples { at, delay, reply, sample_flight, slot }

with Tower = Airport { free_minutes: [0, 5, 20, 45] }, Coordinator = Link {}

test "with nothing to do, the call returns" with Desk = desk_with([]) {
  expect negotiate(1s) succeeds
}

test "flights that want one slot each get their own, while any is left"
    with Desk = desk_with(["A", "B", "C", "D"], 5) {
  negotiate(1s)
  expect Desk.agent.state("A") == :confirmed(slot(0))
  expect Desk.agent.state("B") == :confirmed(slot(5))
  expect Desk.agent.state("C") == :confirmed(slot(20))
  expect Desk.agent.state("D") == :gave_up(:no_acceptable_offer)
  expect Tower.bookings.size == 3
}

test "a late confirmation is refused, and the retry gets a slot" with Desk = desk_with(["A"]) {
  // The first slot is withdrawn while its confirmation is held up.
  Tower.script = [:prompt, :after(300ms), :after(150ms)]
  _ = tasks.all(
    () => negotiate(1s),
    () => {
      _ = tasks.sleep(100ms)
      Tower.free_minutes = [5]
    },
  )
  expect Desk.agent.state("A") == :confirmed(slot(5))
  expect Desk.agent.history("A") is some(history) and history.has(:refused(slot(0)))
  expect Tower.bookings == [Booking { flight: "A", slot: slot(5) }]
}

test "a lost confirmation leaves nothing booked" with Desk = desk_with(["A"], 0) {
  Tower.script = [:prompt, :lost]
  negotiate(1s)
  expect Desk.agent.state("A") == :gave_up(:no_answer) and Tower.bookings.is_empty()
}

test "when the link breaks off, the release waits for the next call" with Desk = desk_with(["A"]) {
  Tower.script = [:prompt, :after(150ms)]
  _ = tasks.all(
    () => expect negotiate(1s) fails :unsent(1),
    () => {
      _ = tasks.sleep(100ms)
      Tower.is_broken = true
    },
  )
  expect Desk.agent.state("A") == :gave_up(:no_answer) and Tower.bookings.size == 1

  Tower.is_broken = false
  negotiate(1s)
  expect Desk.agent.state("A") == :gave_up(:no_answer) and Tower.bookings.is_empty()
}

test "a call that leaves releases unsent says how many" with Desk = desk_with([]) {
  for minute in [0, 5] { Desk.hear(reply(0, :confirmation(slot(minute)), "A")) }

  Tower.is_broken = true
  expect negotiate(1s) fails :unsent(2)
}

test "a send or a wait for a reply that fails is tried again" with Desk = desk_with(["A"], 0) {
  Coordinator.send.answer_next(each(:broken, :timed_out, :malformed))
  Coordinator.wait_for_reply.answer_next(each(:broken, :timed_out, :malformed))
  negotiate(1s)
  expect Desk.agent.state("A") == :confirmed(slot(0))
}

test "the caller can ask and add flights while a round waits" with Desk = desk_with(["A"]) {
  Tower.script = [:prompt, :after(150ms)]
  _ = tasks.all(
    () => negotiate(1s),
    () => {
      _ = tasks.sleep(100ms)
      expect Desk.agent.state("A") == :awaiting_confirmation(slot(0))
      Desk.agent.request(sample_flight("B")) catch e { panic("{e}") }
    },
  )
  expect Desk.agent.state("B") == :confirmed(slot(5))
}

test "a canceled call can be resumed, but its deadlines go on"
    with Desk = desk_with(["A"], 0, 200ms) {
  Tower.script = [:prompt, :after(150ms)]
  expect tasks.limit_waits(100ms, () => negotiate(1s)) fails :canceled
  pause = each(0s, 200ms)
  _ = tasks.sleep(pause)
  negotiate(1s)
  expect Desk.agent.state("A")
    == if pause == 0s { :confirmed(slot(0)) } else { :gave_up(:no_answer) }
}

test "a flight gets the free slot in the middle of its window" with Desk = desk_with([]) {
  Tower.free_minutes = [4, 20, 31]
  Desk.agent.request(Flight { ..sample_flight(), preferred: at(10), earliest: at(5) })
  negotiate(1s)
  expect Desk.agent.state("BA117") == :confirmed(slot(20))
  expect Coordinator.send.calls.flat_map(call => call.args.messages.map(message => message.slot))
    == [slot(10), slot(17), slot(15), slot(20)]
}

test "two moves that want one slot can cost a flight its own, unless they're made one at a time"
    with Desk = desk_with([], round_time: 30s) {
  Tower.free_minutes = [0, 5, 60]
  Desk.agent.request(sample_flight("A", 0))
  Desk.agent.request(sample_flight("B", 5))
  negotiate(1s)

  is_one_at_a_time = each(false, true)
  Desk.agent.move_slot("A", delay())
  if is_one_at_a_time { negotiate(1s) }
  Desk.agent.move_slot("B", delay())
  negotiate(1s)

  expect Desk.agent.state("A") == :confirmed(slot(60))
  if is_one_at_a_time {
    expect Desk.agent.state("B") == :confirmed(slot(5))
  } else {
    expect Desk.agent.state("B") == :gave_up(:no_acceptable_offer)
    expect Tower.bookings == [Booking { flight: "A", slot: slot(60) }]
  }
}
