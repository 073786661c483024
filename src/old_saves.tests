// Restores the bytes that earlier builds saved. Don't make any of them again with a later build.

import codec
import ./agent { Agent, ForgottenFlight }
import ./sample_agents { agent_holding, send }
import ./samples { agreement, at, delay, id, message, noon, reply, sent, slot }

fn from_hex(lines: Str) -> List<u8> {
  codec.from_hex(lines.replace("\n", "")) else panic("the save is in hex")
}

// The build before moves and cancels saved this, for an agent with 10 s rounds and one retry.
const before_moves = """
  95d028c283bf34189de1f6847d333a5ed5801bea021b00a3e111011a8096988223097f10a2048902e437503b766b454c
  48393033830e2b27bad8c6c06faf434c48521e004b7d26a26806c048be08454c48393033830e2b27bad8c6c06faf434c
  48521e00a89b14a26806c018370909a50489020c46c74aaecb8636030e2b8239d85de1a127ba1e007ae57fa26806c06f
  af1e00a89b14a268064542413131371e00bff6dea16806434c485200c1ae57830e2b27bad8c6c06faf434c48521e00a8
  9b14a2680664c11ecd848902e437503b766b454241313137830e2b27bad8c6c06faf434c48521e00a89b14a26806c018
  3701c1c1f6830e2b27bad8c6c06faf434c48521e00a89b14a26806c11ecd848902e437503b766b454241313137830e2b
  27bad8c6c06faf434c48521e00a89b14a26806c0959e05c1ae57830e2b27bad8c6c06faf434c48521e00a89b14a26806
  8636030e2b8239d85de1a127ba1e007ae57fa26806c06faf1e00a89b14a26806464146313038311e00bff6dea1680643
  4c485200c14566830e2b27bad8c6c06faf434c48521e004b7d26a2680663c11ecd848902e437503b766b464146313038
  31830e2b27bad8c6c06faf434c48521e00a89b14a26806c0183702c1c1f6830e2b27bad8c6c06faf434c48521e004b7d
  26a26806c11ecd848902e437503b766b46414631303831830e2b27bad8c6c06faf434c48521e004b7d26a26806c0959e
  068636030e2b8239d85de1a127ba1e007ae57fa26806c06faf1e00a89b14a26806454c483930331e00bff6dea1680643
  4c485201c04d3c66c11ecd848902e437503b766b454c48393033830e2b27bad8c6c06faf434c48521e00a89b14a26806
  c0183703c1c1f6830e2b27bad8c6c06faf434c48521e004b7d26a26806c11ecd848902e437503b766b454c4839303383
  0e2b27bad8c6c06faf434c48521e004b7d26a26806c0959e07c0ef7bc11ecd848902e437503b766b454c48393033830e
  2b27bad8c6c06faf434c48521e004b7d26a26806c048be08c11ecd848902e437503b766b454c48393033830e2b27bad8
  c6c06faf434c48521e00a89b14a26806c01837098636030e2b8239d85de1a127ba1e007ae57fa26806c06faf1e00a89b
  14a26806464942333136331e00bff6dea16806434c485200c136ccc0ef7b63c11ecd848902e437503b766b4649423331
  3633830e2b27bad8c6c06faf434c48521e00a89b14a26806c0183704c0ef7bc136ccc0ef7b8636030e2b8239d85de1a1
  27ba1e007ae57fa26806c06faf1e00a89b14a26806464b4c313030381e00bff6dea16806434c485200c0645a60
  """

test "an old save is restored, with a flight in each state and an unsent release" {
  var agent = Agent.restore(from_hex(before_moves))
  expect agent.flight_ids() == [id, "AF1081", "LH903", "IB3163", "KL1008"]
  expect agent.state(id) == :confirmed(slot(0))
  expect agent.state("AF1081") == :awaiting_confirmation(slot(5))
  expect agent.state("LH903") == :awaiting_offer
  expect agent.state("IB3163") == :gave_up(:declined)
  expect agent.state("KL1008") == :queued
  expect agent.history(id) == agreement(1, 5, 0)
  expect agent.unsent() == [message(8, :release, 5, "LH903")]

  // LH903 had used its retry.
  _ = agent.tick()
  expect agent.state("LH903") == :gave_up(:no_answer)
  expect agent.unsent() == [
    message(8, :release, 5, "LH903"),
    message(10, :release, 5, "AF1081"),
    message(11, :request, 0, "AF1081"),
    message(12, :request, 0, "KL1008"),
  ]
}

test "an old save's confirmed flight can be moved" {
  var agent = Agent.restore(from_hex(before_moves))
  agent.move_slot(id, delay())
  _ = agent.tick()
  expect agent.state(id) == :moving(slot(0))
  agent.hear(reply(10, :offer(slot(60))))
  expect agent.unsent().last_items(2) == [message(14, :release, 0), message(15, :confirm, 60)]
}

// The build before `forget_before` saved `confirmed_agent` as this.
const before_forgetting = """
  c5518cf383bf34189de1f6847d333a5ed5801bea021b00a3e111011b80c3c9018223097f106002a10689020c46c74a55
  8ffdbfaecb8636030e2b8239d85de1a127ba1e007ae57fa26806c06faf1e00a89b14a268064542413131371e00bff6de
  a16806434c485200c1ae57830e2b27bad8c6c06faf434c48521e00a89b14a2680600e064c11ecd848902e437503b766b
  454241313137830e2b27bad8c6c06faf434c48521e00a89b14a26806c0183701c1c1f6830e2b27bad8c6c06faf434c48
  521e00a89b14a26806c11ecd848902e437503b766b454241313137830e2b27bad8c6c06faf434c48521e00a89b14a268
  06c0959e02c1ae57830e2b27bad8c6c06faf434c48521e00a89b14a26806
  """

test "an old save's flight can be forgotten" {
  var agent = Agent.restore(from_hex(before_forgetting))
  expect agent.state(id) == :confirmed(slot(0))
  expect agent.forget_before(at(noon))
    == [ForgottenFlight { id, state: :confirmed(slot(0)), history: agreement(1, 2, 0) }]
  expect agent.flight_ids().is_empty()
}

// A build with moves, cancels and `forget_before` saved the next test's agent as this.
const with_two_moves = """
  c6e5a6ba83bf34189de1f6847d333a5ed5801bea021b00a3e111011b80c3c9018223097f10a1048902e437503b766b41
  43830e2b27bad8c6c06faf434c48521e00ee5e38a26806c048be0808a30689020c46c74a558ffdbfaecb8636030e2b82
  39d85de1a127ba1e001e7956a36806c06faf1e004c2feba2680641411e00066cc7a26806434c485200c1b2a4830e2b27
  bad8c6c06faf434c48521e00a89b14a26806018336038239e1a11e007ae57fa268061e00a89b14a268061e00bff6dea1
  680666c11ecd848902e437503b766b4141830e2b27bad8c6c06faf434c48521e00a89b14a26806c0183701c1c1f6830e
  2b27bad8c6c06faf434c48521e00a89b14a26806c11ecd848902e437503b766b4141830e2b27bad8c6c06faf434c4852
  1e00a89b14a26806c0959e04c1ae57830e2b27bad8c6c06faf434c48521e00a89b14a26806c1549d8336038239e1a11e
  001e7956a368061e004c2feba268061e00066cc7a26806c11ecd848902e437503b766b4141830e2b27bad8c6c06faf43
  4c48521e004c2feba26806c01837078636030e2b8239d85de1a127ba1e001e7956a36806c06faf1e004c2feba2680641
  421e00066cc7a26806434c485200c1b2a4830e2b27bad8c6c06faf434c48521e004b7d26a26806008336038239e1a11e
  001dc791a268061e004b7d26a268061e0062d8f0a1680665c11ecd848902e437503b766b4142830e2b27bad8c6c06faf
  434c48521e004b7d26a26806c0183702c1c1f6830e2b27bad8c6c06faf434c48521e004b7d26a26806c11ecd848902e4
  37503b766b4142830e2b27bad8c6c06faf434c48521e004b7d26a26806c0959e05c1ae57830e2b27bad8c6c06faf434c
  48521e004b7d26a26806c1549d8336038239e1a11e001e7956a368061e004c2feba268061e00066cc7a268068636030e
  2b8239d85de1a127ba1e00c0a8a3a26806c06faf1e00ee5e38a2680641431e0005ba02a26806434c485200c0417c00e0
  66c11ecd848902e437503b766b4143830e2b27bad8c6c06faf434c48521e00ee5e38a26806c0183703c1c1f6830e2b27
  bad8c6c06faf434c48521e00ee5e38a26806c11ecd848902e437503b766b4143830e2b27bad8c6c06faf434c48521e00
  ee5e38a26806c0959e06c1ae57830e2b27bad8c6c06faf434c48521e00ee5e38a26806c0417cc11ecd848902e437503b
  766b4143830e2b27bad8c6c06faf434c48521e00ee5e38a26806c048be08
  """

test "the same calls give the same bytes as they did" {
  var agent = agent_holding(["A", "B", "C"])
  agent.move_slot("A", delay())
  expect send(edit agent) == [message(7, :request, 60, "A")]
  agent.move_slot("B", delay())
  agent.cancel("C")
  expect agent.save() == from_hex(with_two_moves)
}

test "an old save tells a move whose request was made from one that has yet to begin" {
  var agent = Agent.restore(from_hex(with_two_moves))
  expect agent.state("A") == :moving(slot(0)) and agent.state("B") == :moving(slot(5))
  expect agent.state("C") == :cancelled and agent.unsent() == [message(8, :release, 10, "C")]

  _ = agent.tick()
  expect agent.unsent() == [
    message(8, :release, 10, "C"),
    message(9, :request, 60, "A"),
    message(10, :request, 60, "B"),
  ]

  expect agent.history("A")
    == agreement(1, 4, 0, "A")
      + [:move_started(delay()), sent(7, :request, 60, "A"), :lapsed, sent(9, :request, 60, "A")]
  expect agent.history("B")
    == agreement(2, 5, 5, "B") + [:move_started(delay()), sent(10, :request, 60, "B")]
}
