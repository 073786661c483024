// Restarts an agent, and checks that it goes on from where it was.

import sim
import ./agent { Agent }
import ./flight { Policy }
import ./negotiation { RequestError }
import ./protocol { Answer, Message, Reply }
import ./samples { restarted, sample_flight, sample_policy, slot }

// Returns an agent that has made BA117's request as message 1, and its confirm as message 2.
fn confirming_agent(policy: Policy = sample_policy()) -> Agent {
  sim.set_max_delay(0ms)
  var agent = Agent(policy)
  agent.request(sample_flight("BA117"))
  _ = agent.tick()
  agent.mark_sent(1)
  agent.answer(1, :offer(slot(0)))
  agent
}

fn confirmed_agent() -> Agent {
  var agent = confirming_agent()
  agent.mark_sent(2)
  agent.answer(2, :confirmation(slot(0)))
  agent
}

fn Agent.answer(edit self, in_reply_to: Int, answer: Answer) {
  @hear(Reply { flight: "BA117", in_reply_to, answer })
}

test "a confirmed flight keeps its slot through a restart" {
  before = confirmed_agent()
  var agent = restarted(before)
  expect agent.request(sample_flight("BA117")) fails RequestError.already_confirmed(slot(0))
  expect agent.state("BA117") == :confirmed(slot(0))
  expect agent.history("BA117") == before.history("BA117") and agent.history("BA117")?.size == 4
}

test "a confirmation that's repeated after a restart doesn't release the slot" {
  var agent = restarted(confirmed_agent())
  agent.answer(2, :confirmation(slot(0)))
  expect agent.unsent().is_empty()
  expect agent.history("BA117")?.last()
    == :ignored(Reply { flight: "BA117", in_reply_to: 2, answer: :confirmation(slot(0)) })
}

test "message numbers go on after a restart" {
  var agent = restarted(confirmed_agent())
  agent.request(sample_flight("AF1081"))
  _ = agent.tick()
  expect agent.unsent() == [Message { number: 3, flight: "AF1081", kind: :request, slot: slot(0) }]
}
