// Restarts an agent, and checks that it goes on from where it was.

import sim
import tasks
import ./agent { Agent, BadSave }
import ./flight { Policy }
import ./negotiation { Event, RequestError }
import ./protocol { Answer, Message, MessageKind, Reply }
import ./samples { restarted, sample_flight, sample_policy, slot }

// Returns an agent that has made BA117's request as message 1, and its confirm as message 2.
fn confirming_agent(policy: Policy = sample_policy()) -> Agent {
  sim.set_max_delay(0ms)
  var agent = Agent(policy)
  agent.request(sample_flight("BA117"))
  _ = agent.tick()
  agent.mark_sent(1)
  agent.answer(1, :offer(slot(0)))
  agent
}

fn confirmed_agent() -> Agent {
  var agent = confirming_agent()
  agent.mark_sent(2)
  agent.answer(2, :confirmation(slot(0)))
  agent
}

fn Agent.answer(edit self, in_reply_to: Int, answer: Answer) {
  @hear(Reply { flight: "BA117", in_reply_to, answer })
}

fn message(number: Int, kind: MessageKind, minute: Int, flight: Str = "BA117") -> Message {
  Message { number, flight, kind, slot: slot(minute) }
}

test "a confirmed flight keeps its slot through a restart" {
  before = confirmed_agent()
  var agent = restarted(before)
  expect agent.request(sample_flight("BA117")) fails RequestError.already_confirmed(slot(0))
  expect agent.state("BA117") == :confirmed(slot(0))
  expect agent.history("BA117") == before.history("BA117") and agent.history("BA117")?.size == 4
}

test "a confirmation that's repeated after a restart doesn't release the slot" {
  var agent = restarted(confirmed_agent())
  agent.answer(2, :confirmation(slot(0)))
  expect agent.unsent().is_empty()
  expect agent.history("BA117")?.last()
    == :ignored(Reply { flight: "BA117", in_reply_to: 2, answer: :confirmation(slot(0)) })
}

test "message numbers go on after a restart" {
  var agent = restarted(confirmed_agent())
  agent.request(sample_flight("AF1081"))
  _ = agent.tick()
  expect agent.unsent() == [message(3, :request, 0, "AF1081")]
}

test "a confirm that was open in the save lapses, and its slot is given back" {
  var agent = restarted(confirming_agent())
  expect agent.state("BA117") == :awaiting_confirmation(slot(0)) and agent.unsent().is_empty()

  ticks_first = each(true, false)
  if ticks_first { _ = agent.tick() }
  agent.answer(2, :confirmation(slot(0)))
  agent.answer(4, :offer(slot(5)))
  agent.answer(6, :confirmation(slot(5)))
  expect agent.state("BA117") == :confirmed(slot(5))
  expect agent.history("BA117") is some(history)
    and history[3..] == [
      Event.lapsed,
      :sent(message(3, :release, 0)),
      :sent(message(4, :request, 0)),
      :refused(slot(0)),
      :sent(message(5, :release, 0)),
      :offered(slot(5)),
      :sent(message(6, :confirm, 5)),
      :confirmed(slot(5)),
    ]
}

test "each restart in an open round uses a retry" {
  var agent = restarted(confirming_agent())
  _ = agent.tick()
  expect agent.state("BA117") == :awaiting_offer

  agent = restarted(agent)
  agent.answer(each(0, 4), :offer(slot(0)))
  expect agent.state("BA117") == :gave_up(:no_answer)
  expect agent.unsent() == [message(3, :release, 0)]
}

test "a release is still owed after a restart, and a queued flight is still queued" {
  var before = confirming_agent(sample_policy(max_retries: 0))
  before.mark_sent(2)
  before.answer(2, :decline)
  before.request(sample_flight("AF1081"))

  var agent = restarted(before)
  expect agent.state("BA117") == :gave_up(:declined) and agent.state("AF1081") == :queued
  _ = agent.tick()
  expect agent.unsent() == [message(3, :release, 0), message(4, :request, 0, "AF1081")]
}

test "an agent with no flights is restored, and its first message is number 1" {
  var agent = restarted(Agent(sample_policy()))
  agent.request(sample_flight("BA117"))
  _ = agent.tick()
  expect agent.unsent() == [message(1, :request, 0)]
}

test "a save doesn't depend on the clock, and leaves the old agent's round open" {
  var agent = confirming_agent()
  save = agent.save()
  _ = tasks.sleep(5s)
  expect agent.save() == save
  agent.answer(2, :confirmation(slot(0)))
  expect agent.state("BA117") == :confirmed(slot(0))
}

test "a save that's empty, cut short or too long is refused" {
  save = confirmed_agent().save()
  for size in 0..save.size { expect Agent.restore(save[..size]) fails BadSave {} }
  expect Agent.restore(save + [0]) fails BadSave {}
}

test "a save with any one byte changed is refused" {
  var save = confirmed_agent().save()
  for at in 0..save.size {
    for flipped in 1..=255 {
      save[at] ^= u8(flipped)
      expect Agent.restore(save) fails BadSave {}
      save[at] ^= u8(flipped)
    }
  }
}
