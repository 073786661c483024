// Agents at each stage of a negotiation, and the steps by which a test takes one further.

import sim
import tasks
import ./agent { Agent }
import ./flight { Policy, Times }
import ./protocol { Message }
import ./samples { delay, id, reply, sample_flight, sample_policy, slot }

// Returns an agent that has these flights queued, all wanting minute 0.
pub fn agent_with(flights: [Text], policy: Policy = sample_policy()) -> Agent {
  var agent = Agent(policy)
  for flight in flights {
    agent.request(sample_flight(flight)) catch e { panic("{e}") }
  }

  agent
}

// Like `agent_with`, but a sleep in the test then lasts exactly as long as it's asked to.
pub fn queued_agent(flights: [Text] = [id], policy: Policy = sample_policy()) -> Agent {
  sim.set_max_delay(0ms)
  agent_with(flights, policy)
}

// Returns an agent that has sent request 1, and has made confirm 2 of minute 0.
pub fn confirming_agent(policy: Policy = sample_policy()) -> Agent {
  var agent = queued_agent([id], policy)
  _ = send(edit agent)
  agent.hear(reply(1, :offer(slot(0))))
  agent
}

// Returns an agent whose flight holds minute 0, after request 1 and confirm 2.
pub fn confirmed_agent() -> Agent {
  var agent = queued_agent()
  agree_to_all(edit agent)
  agent
}

// Returns an agent whose flights hold minutes 0, 5, 10 and so on, with all its messages sent.
pub fn agent_holding(flights: [Text]) -> Agent {
  var agent = queued_agent([])
  for index, flight in flights {
    agent.request(sample_flight(flight, 5 * index)) catch e { panic("{e}") }
  }

  agree_to_all(edit agent)
  agent
}

// Returns an agent that holds minute 0, and has made a move's request as message 3.
pub fn moving_agent(to: Times = delay()) -> Agent {
  var agent = confirmed_agent()
  agent.move_slot(id, to) catch e { panic("{e}") }
  _ = agent.tick()
  agent
}

pub fn restarted(agent: Agent) -> Agent {
  Agent.restore(agent.save()) catch e { panic("{e}") }
}

// Ticks, and then sends all that's waiting and returns it.
pub fn send(edit agent: Agent) -> List<Message> {
  _ = agent.tick()
  messages = agent.unsent()
  if messages.last() is some(last) { agent.mark_sent(last.number) }
  messages
}

// Gets each flight that's queued or moving its preferred slot.
pub fn agree_to_all(edit agent: Agent) {
  for request in send(edit agent) {
    agent.hear(reply(request.number, :offer(request.slot), request.flight))
  }

  for message in send(edit agent) {
    if message.kind is :confirm {
      agent.hear(reply(message.number, :confirmation(message.slot), message.flight))
    }
  }
}

// Lets a whole round of the sample policy pass, and then ticks.
pub fn lapse(edit agent: Agent) {
  _ = tasks.sleep(sample_policy().round_time)
  _ = agent.tick()
}
