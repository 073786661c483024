// Restarts an agent, and checks that it goes on from where it was.

import tasks
import ./agent { Agent, BadSave }
import ./sample_agents { agent_holding, confirmed_agent, confirming_agent, restarted }
import ./samples { id, message, reply, sample_flight, sample_policy, sent, slot }
import ./status { Event, RequestError }

test "a confirmed flight keeps its slot through a restart" {
  before = confirmed_agent()
  var agent = restarted(before)
  expect agent.request(sample_flight()) fails RequestError.already_confirmed(slot(0))
  expect agent.state(id) == :confirmed(slot(0))
  expect agent.history(id) == before.history(id) and agent.history(id)?.size == 4
}

test "a confirmation that's repeated after a restart doesn't release the slot" {
  var agent = restarted(confirmed_agent())
  agent.hear(reply(2, :confirmation(slot(0))))
  expect agent.unsent().is_empty()
  expect agent.history(id)?.last() == :ignored(reply(2, :confirmation(slot(0))))
}

test "message numbers go on after a restart" {
  var agent = restarted(confirmed_agent())
  agent.request(sample_flight("AF1081"))
  _ = agent.tick()
  expect agent.unsent() == [message(3, :request, 0, "AF1081")]
}

test "a confirm that was open in the save lapses, and its slot is given back" {
  var agent = restarted(confirming_agent())
  expect agent.state(id) == :awaiting_confirmation(slot(0)) and agent.unsent().is_empty()

  ticks_first = each(true, false)
  if ticks_first { _ = agent.tick() }
  agent.hear(reply(2, :confirmation(slot(0))))
  agent.hear(reply(4, :offer(slot(5))))
  agent.hear(reply(6, :confirmation(slot(5))))
  expect agent.state(id) == :confirmed(slot(5))
  expect agent.history(id) is some(history)
    and history[3..] == [
      Event.lapsed,
      sent(3, :release, 0),
      sent(4, :request, 0),
      :refused(slot(0)),
      sent(5, :release, 0),
      :offered(slot(5)),
      sent(6, :confirm, 5),
      :confirmed(slot(5)),
    ]
}

test "each restart in an open round uses a retry" {
  var agent = restarted(confirming_agent())
  _ = agent.tick()
  expect agent.state(id) == :awaiting_offer

  agent = restarted(agent)
  agent.hear(reply(each(0, 4), :offer(slot(0))))
  expect agent.state(id) == :gave_up(:no_answer)
  expect agent.unsent() == [message(3, :release, 0)]
}

test "a release is still owed after a restart, and a queued flight is still queued" {
  var before = confirming_agent(sample_policy(max_retries: 0))
  before.mark_sent(2)
  before.hear(reply(2, :decline))
  before.request(sample_flight("AF1081"))

  var agent = restarted(before)
  expect agent.state(id) == :gave_up(:declined) and agent.state("AF1081") == :queued
  _ = agent.tick()
  expect agent.unsent() == [message(3, :release, 0), message(4, :request, 0, "AF1081")]
}

test "ids that differ only in case or by a space are different flights, through a restart too" {
  ids: List<Text> = ["BA117", "ba117", "BA117 "]
  var before = agent_holding(ids)
  expect ids.filter_map(flight => before.state(flight))
    == [:confirmed(slot(0)), :confirmed(slot(5)), :confirmed(slot(10))]
  before.cancel("ba117")

  agent = restarted(before)
  expect agent.flight_ids() == ids
  expect ids.filter_map(flight => agent.state(flight))
    == [:confirmed(slot(0)), :cancelled, :confirmed(slot(10))]
  expect agent.unsent() == [message(7, :release, 5, "ba117")]
}

test "an agent with no flights is restored, and its first message is number 1" {
  var agent = restarted(Agent(sample_policy()))
  agent.request(sample_flight())
  _ = agent.tick()
  expect agent.unsent() == [message(1, :request, 0)]
}

test "a save doesn't depend on the clock, and leaves the old agent's round open" {
  var agent = confirming_agent()
  save = agent.save()
  _ = tasks.sleep(5s)
  expect agent.save() == save
  agent.hear(reply(2, :confirmation(slot(0))))
  expect agent.state(id) == :confirmed(slot(0))
}

test "a save that's empty, cut short or too long is refused" {
  save = confirmed_agent().save()
  for size in 0..save.size { expect Agent.restore(save[..size]) fails BadSave {} }
  expect Agent.restore(save + [0]) fails BadSave {}
}

test "a save with any one byte changed is refused" {
  var save = confirmed_agent().save()
  for at in 0..save.size {
    for flipped in 1..=255 {
      save[at] ^= u8(flipped)
      expect Agent.restore(save) fails BadSave {}
      save[at] ^= u8(flipped)
    }
  }
}
