# slots

A library, called from Rust, that negotiates takeoff and landing slots with a slot coordinator, for many flights at once. It sends requests, weighs offers, makes counter-offers inside each flight's window, and confirms what it accepts. Each round has a deadline, and a flight never holds two slots. A flight can be [moved or cancelled](#moves-and-cancels) at any time, and [forgotten](#forgetting-flights) once it's over.

## Try it
This builds the crate `stet_slots`, and runs a demo in which three flights want the same slot, and then one is moved and another is cancelled. It needs cc, and cargo with Rust 1.89 or later.
```sh
stet release slots.stet --lib rust -o dist/rust
cargo run --manifest-path hosts/rust/Cargo.toml
```
In your own program, depend on `stet_slots` by its path, dist/rust, and copy [SharedAgent](hosts/rust/src/shared_agent.rs), which is the `Agent` behind a mutex. Implement the trait `Coordinator` on your connection, as [ScriptedCoordinator](hosts/rust/src/scripted.rs) does for tests.
```rust
use flight_ops::{reply_to, ScriptedCoordinator, SharedAgent};
use std::time::{Duration, UNIX_EPOCH};
use stet_slots::stet::{block_on, Micros};
use stet_slots::*;

fn main() -> Result<(), Box<dyn std::error::Error>> {
    let agent = SharedAgent::new(Agent::new(&Policy {
        round_time: Micros(30_000_000),  // The coordinator has 30 s for each answer.
        tolerance: Micros(300_000_000),  // An offer within 5 minutes is taken at once.
        max_counter_offers: 2,
        max_retries: 1,                  // With 0, the first silence ends it.
    })?);

    let preferred = UNIX_EPOCH + Duration::from_secs(1_803_895_200);
    agent.lock().request(&Flight {
        id: "BA117".into(),
        airport: "LHR".into(),
        movement: Movement::Takeoff,
        preferred,
        earliest: preferred - Duration::from_secs(15 * 60),
        latest: preferred + Duration::from_secs(30 * 60),
    })?;

    // This coordinator agrees to everything, after 20 ms.
    let coordinator = ScriptedCoordinator::new(|message: &Message| {
        let answer = match message.kind {
            MessageKind::Request | MessageKind::CounterOffer => Answer::Offer(message.slot.clone()),
            MessageKind::Confirm => Answer::Confirmation(message.slot.clone()),
            MessageKind::Release => return vec![],
        };
        vec![(Duration::from_millis(20), reply_to(message, answer))]
    });

    // The call is async, and runs on any executor. Each send may take up to 5 s.
    block_on(negotiate(Micros(5_000_000), &coordinator, &mut &agent))?;

    assert!(matches!(agent.lock().state("BA117")?, Some(State::Confirmed(_))));
    println!("{:#?}", agent.lock().history("BA117")?);
    Ok(())
}
```
`negotiate` returns when every flight is confirmed, has given up or is cancelled. It doesn't keep the lock while it waits, so any thread or task can call `state`, `history`, `flight_ids`, `request`, `move_slot`, `cancel`, `forget_before` and `save` at any time. A flight that's requested just as the call ends stays `Queued`, so call it again if you've requested one meanwhile. If it fails or you drop it, the agent keeps everything, and the next call goes on from there. It fails with `Unfinished::Unsent` if it couldn't give slots back, so call it again until it succeeds. A slow link may need several calls. As long as the timeout is enough for one message, each gives a slot back, however many are owed.

This example stores nothing, so after a crash it could book its flight again. A real caller needs [saves](#restarts).

**Flights that want the same time need more retries.** They're all offered the same slot, one gets it, and each of the others uses a retry on its declined confirm. Of n such flights, the last may need n − 1 retries, even if there are slots for them all.

## Moves and cancels
```rust
use flight_ops::SharedAgent;
use std::time::{Duration, SystemTime};
use stet_slots::stet::{block_on, BoxError, Micros};
use stet_slots::*;

fn replan(agent: &SharedAgent, link: &impl Coordinator, later: SystemTime) -> Result<(), BoxError> {
    agent.lock().move_slot("BA117", &Times {
        preferred: later,
        earliest: later - Duration::from_secs(10 * 60),
        latest: later + Duration::from_secs(30 * 60),
    })?;
    agent.lock().cancel("AF1081")?;

    // The coordinator hears of neither until `negotiate` runs.
    block_on(negotiate(Micros(5_000_000), link, &mut &*agent))?;

    // BA117 may have a new slot, its old one, or none.
    println!("{:?}", agent.lock().state("BA117")?);
    Ok(())
}
```
`cancel` makes a flight `Cancelled` at once, ends its open round, and releases any slot that it holds or has accepted. The flight can be requested again. Cancelling one that has given up or is already cancelled changes nothing.

`move_slot` gives a confirmed flight a new preferred time and window, at the same airport and for the same movement. The flight is `Moving`, and holds its slot while it bargains, with all its retries. If that slot is inside the new window, only a nearer offer replaces it, and if it's within the tolerance too, the move ends at once. A move that finds nothing better ends with `Event::Kept`, and the flight is `Confirmed` in its old slot, even if that's outside the new window. So check the slot's time.

**A move can lose the slot.** A flight never has two, so when it accepts another, it releases the old one before it confirms the new one. If that confirm is declined, or lapses in an outage or a restart, the flight goes on as an ordinary negotiation in the new window, and may give up with no slot.

`cancel` fails with `UnknownFlight`. `move_slot` fails with a `MoveError`, which is `UnknownFlight`, `BadWindow` or `NotConfirmed`. Requesting a moving flight fails with `AlreadyNegotiating`. No failure changes anything. As with a request, call `negotiate` again if you've moved or cancelled a flight just as it ended.

## Forgetting flights
An agent keeps each flight, in memory and in every save, until you clear it out. Do that each day, and it doesn't grow, and a daily flight can keep its id.
```rust
use flight_ops::{SaveFile, SharedAgent};
use std::time::SystemTime;
use stet_slots::stet::BoxError;
use stet_slots::*;

fn clear_out(
    agent: &SharedAgent,
    file: &SaveFile,
    last_midnight: SystemTime,
    archive: impl FnOnce(Vec<ForgottenFlight>),
) -> Result<(), BoxError> {
    // Keep the lock until they're archived, so that no save without them is stored before that.
    let mut locked = agent.lock();
    archive(locked.forget_before(last_midnight)?);
    drop(locked);

    file.store(agent)
}
```
`forget_before` forgets each flight that's confirmed, has given up or is cancelled, if the window of its last request or move ended before the time. One that ends exactly then isn't over. A flight also stays while it holds a slot at or after the time, as it can when a move to an earlier window has found nothing. The call returns each forgotten flight's `id`, last `state` and whole `history`, in the order of `flight_ids`. The agent has no other copy, so `archive` has to keep them even if it can't write them yet. The call makes no message, and has no failure of its own. Its `Result` is there because Rust can pass a time that's over 18,000 years away.

A forgotten flight is as if it had never been requested. Requesting its id starts a new flight, with an empty history, at the end of the list. Message numbers go on, and a release that the old flight still owed is sent.

**The time must really have passed.** The agent takes your word for it, and doesn't release a forgotten flight's slot. With a time that's still to come, the coordinator would keep a slot that no flight holds, and requesting that id again could book it twice.

**A crash brings back the flights that were forgotten after the last save.** So store one after the call, and make the call again after a restart, before you reuse their ids. Your archive may then get a flight twice.

On one machine, forgetting 100,000 flights took 0.24 s. With 1,000 flights a day, the save was 217 KB on the first day and 220 KB on the 210th.

## The messages
Each `Message` has a number, a flight and a slot, and each `Reply` quotes the number that it answers.

| The agent sends | The coordinator answers |
|-|-|
| `Request`, with the preferred slot | `Offer` or `Decline` |
| `CounterOffer` | `Offer` or `Decline`. To agree, it offers that slot back |
| `Confirm`, to accept an offer | `Confirmation`, once it has booked the slot, or `Decline` |
| `Release`, to give a slot back or refuse a confirmation | Nothing. It frees that flight's booking of the slot, if there is one |

With whole-minute times and at least two counter-offers, a flight is offered a slot in its window if one stays free there, and the coordinator answers in time and always offers the nearest free slot, or always the next at or after the time asked. Another flight may still take the one that was offered. A coordinator that picks its offers in other ways, or that declines when it has nothing later, may have a slot that the agent never finds. A move whose held slot is inside its new window doesn't search like that, and stops at the first offer that isn't nearer.

Replies may be late, repeated, out of order or lost, and the agent still holds at most one slot for a flight. For the coordinator's own records to match the agent's, three things are up to you:
- `send` answers `Sent` only if the messages will arrive, in order. That has to hold even if your process then crashes, and none may be overtaken by a restored agent's. After `Broken` or a timeout, the agent sends them again.
- A send that fails or is dropped may deliver just its first few messages, but never a later one without those before it. So don't send them in parallel, or a release could be skipped and a flight booked twice.
- The coordinator skips any message whose number isn't above the highest that it has had from this agent.

`take_reply` hands over the next reply that has arrived, or returns `None`, and mustn't block. The agent hears that reply before anything else can end the call. After `None`, the call uses `wait_for_reply`, which answers `Ready` once there's a reply to take, and leaves it with the link. Replies that weren't taken have to stay with the link, for the next call.

Several calls can share a link, so a reply should wake every `wait_for_reply` that's under way, as `ScriptedCoordinator` does. In case it doesn't, each call also tries `take_reply` about every 10 ms.

**If your link has a `receive`,** from an earlier build, replace it with those two, and give the link a queue of replies. While the queue is empty, `wait_for_reply` reads as `receive` did, and adds the reply to the queue. `take_reply` removes the first. Copy `SavingLink` again too.

`send` and `wait_for_reply` may be dropped partway, so neither should lose data if it is. Report a lost connection as `Broken`, which counts as silence. An `Err` ends the call. So does a reply whose time is over 18,000 years away, which the agent can't hear. The call keeps its thread for as long as the link has another reply ready.

A new agent numbers its messages from 1, and they don't name the agent. So the coordinator has to start counting again for a new one, but not for one that's restored.

## Restarts
`save` returns the agent as bytes, at any time, and changes nothing. `Agent::restore` makes an agent from them, in any process, and fails with `BadSave` if they're empty, cut short or damaged. That agent has the same policy, flights, states, histories and retries used. It owes the same releases, and its message numbers go on. A round that was open is past its deadline, so its message isn't sent, and it lapses and uses a retry. Saves from earlier builds still restore. A build from before moves and cancels can't restore today's, and one from before `forget_before` may refuse a save if flights were forgotten while messages were unsent.

**A save is only safe to restore if the old agent has stopped, and gave the link no message that it made after that save.** Nothing can tell that a save is older than that, and restoring one can book a flight twice. Even with a safe save, a confirmation that was heard after it is lost, and its slot is given back. A flight that was requested after it is lost too.

**A crash loses a move or a cancel that no save has,** and the flight is back as it was in the save. So store a save after each, as the demo does, or make the call again after a restart.

To be safe in a crash, store a save before each send. Copy [SaveFile and SavingLink](hosts/rust/src/save_file.rs), which do that, and use them as the demo does:
```rust
use flight_ops::{SaveFile, SavingLink, SharedAgent};
use stet_slots::stet::{block_on, BoxError, Micros};
use stet_slots::*;

fn run(policy: &Policy, flights: &[Flight], link: &(impl Coordinator + Sync)) -> Result<(), BoxError> {
    let file = SaveFile::new("agent.save")?;
    let agent = SharedAgent::new(match file.load()? {
        Some(restored) => restored,
        None => Agent::new(policy)?,
    });

    // A forgotten flight has no state either, so `flights` mustn't have any that are over.
    for flight in flights {
        if agent.lock().state(&flight.id)?.is_none() {
            agent.lock().request(flight)?;
        }
    }

    let link = SavingLink { link, agent: &agent, file: &file };
    let outcome = block_on(negotiate(Micros(5_000_000), &link, &mut &agent));

    // No send follows the last confirmations, so store them before you rely on them.
    file.store(&agent)?;
    Ok(outcome?)
}
```
**One run at a time has the file.** From `SaveFile::new` until that value is dropped or its process ends, any other `SaveFile::new` for the file fails at once, in this process or another. The error's kind is `ResourceBusy`, and it says that the file is in use. So keep the `SaveFile` for as long as you use its agent. The lock is the operating system's, on an empty file beside the save, such as agent.save.lock. That file stays, and needs no clearing up after a crash. Don't remove it during a run, or a second run could start.

**All paths that lead to one file by symbolic links are the same save,** even if that file doesn't exist yet, and the links stay links. **A copy or a hard link counts as another save.** Nothing ties it to the first, so running from both can book a flight twice.

**What that costs.** A save is the whole agent, at about 220 bytes for a flight that needed no counter-offer, and as much again for such a move. It grows as flights are added or moved, until they're [forgotten](#forgetting-flights). Each send waits while one is taken, written and synced, which blocks the call's thread, and deadlines run meanwhile. So allow for it in the round time, and make the send timeout enough for a save and one message. On one machine, with a coordinator that agrees at once:

| Flights at once | One save | Taking it | Restoring it | Sends | `negotiate`, with saves | Without |
|-|-|-|-|-|-|-|
| 1,000 | 0.2 MB | 1.5 ms | 2 ms | 7 | 0.05 s | 0.02 s |
| 10,000 | 2.2 MB | 14 ms | 21 ms | 67 | 1.3 s | 0.16 s |
| 50,000 | 11 MB | 70 ms | 100 ms | 322 | 22 s | 1 s |

So the time grows with the square of the number of flights. A slower coordinator spreads its replies out, so there may be a send, and a save, for every message.

## What's proved
These rules hold for any replies, moves, cancels and calls to `forget_before`, in any order and at any times. A forgotten flight's slot no longer counts as booked, and its id's next flight is a new one.

Slots:
- A flight holds at most one slot, and every other slot that its history confirms has been released since. One that's never moved or cancelled is confirmed at most once, and keeps that slot until it's forgotten.
- A flight gets a slot exactly when a confirmation names the slot that the agent accepted, answers that round, and is heard before its deadline. Time passing never gives a flight a slot, or takes away one that it holds.
- A flight loses its slot only when it's cancelled, when it's forgotten at a time after that slot, or when its move accepts another. That other slot was offered since the flight's last request, and is inside the new window. If the old slot is inside it too, the new one is strictly nearer to the preferred time.
- Every request, counter-offer and confirm is inside the window that its flight has when it's made. A held slot is inside the window in which it was accepted.

Messages:
- A confirmation of any slot but the one that the flight holds or is waiting for is answered with a release.
- A reply to another message doesn't end or prolong a round that still has time to run. A reply never touches another flight.
- A coordinator that gets all the agent's messages, in order, never has a flight in two slots. Once it has caught up, the one booking that it has been asked to keep is the slot that the flight holds or is waiting for.
- One that misses some has no flight in two slots either, as long as it takes the rest in order and misses no release. Slots from before a time that you've given to `forget_before` aren't counted.
- Message numbers only rise. A release is kept until it's marked as sent, and so is any other message, unless its flight is forgotten.
- `unsent` gives out, in order, every waiting release, and just those other messages whose round is open and has time to run.

Rounds:
- Each request or move starts with no retries used, and has at most (`max_retries` + 1) × (`max_counter_offers` + 2) rounds. No round's deadline is ever put off.
- After a `tick`, no flight or move is waiting to start, and no round is past its deadline. It reports no flights left only when all are settled.
- An offer inside the window comes by the third, if a slot stays free there and the flight holds none there. That needs whole-minute times, at least two counter-offers, and a coordinator that always offers the nearest free slot, or always the next at or after the time asked. It's proved of the rule that picks counter-offers, and only tested for a whole negotiation.

Your calls:
- `cancel` and `move_slot` fail in just the cases under [Moves and cancels](#moves-and-cancels), and then change nothing. Neither touches another flight.
- A cancel's only message is the release of the slot that the flight held or had accepted.
- A move is recorded with its times, and makes no message in the call. It ends at once exactly when the held slot is inside the new window and within the tolerance.
- `forget_before` forgets just the flights described under [Forgetting flights](#forgetting-flights), and returns each one's id, state and whole history, in order. It makes no message, and every other flight is exactly as it was, in the same order and with the same unsent messages.
- A history only grows, until `forget_before` returns it. It has each of its flight's requests, counter-offers and confirms once, in order, and one record of each reply that the agent has heard for the flight.

Restarts:
- Whatever `save` returns, the same build can restore. The new agent has the same policy, flights in the same order, states, histories, retries used and unsent releases, and its numbers go on. So a slot that's held in the save is still held.
- A round that was open is past its deadline on any clock, and no flight gains a round.
- A restored agent keeps every rule above. The rules on the coordinator's bookings hold over any number of restarts, as long as each save was [safe to restore](#restarts).

`negotiate`:
- Each send is what `unsent` last gave it, or the first part of that. It marks messages as sent only after the link has answered `Sent` for them.
- The agent hears no reply that the link didn't give. Each one that `take_reply` returns is passed to the agent, with no wait in between at which a failing send or a drop could end the call.
- It doesn't succeed unless its last look at `unsent` found nothing.

Where the proofs stop:
- **They don't promise a flight a slot,** even if one is free. Another flight can take the slot that was offered. That the agent makes its request, takes a good offer and tries again after a declined confirm is only tested.
- **A reply counts from when the agent hears it, and not from when it arrives.** So a slow save, or keeping the agent's lock, can make a prompt reply late.
- **No Rust code is proved.** That includes `SharedAgent`, `SaveFile` and `SavingLink`. So it isn't proved that your `Desk` passes each call on to the agent, that your `Coordinator` keeps to the three rules under [The messages](#the-messages), or that a stored save is safe.
- **Times are cut to whole microseconds on the way in,** and the proofs are about the cut times. So don't use a finer one, such as `SystemTime::now()`, for a window or an offer.

## What's only tested
- The rest of `negotiate`: that it ticks and looks for replies about every 10 ms, gives up on a send that hangs, tries a broken link again, gets a backlog through a slow one however long the agent's own work takes, and returns when every flight is settled and not before. So the limit on rounds is proved, but that they run out in real time is tested.
- That the messages which reach the coordinator, over many sends that fail partway or overlap, are in order with no release skipped. Simulations lose, delay, repeat and reorder traffic, break the link, cancel the call and run two calls at once. They check at every step that neither side has two slots for a flight. [Others](crashes.tests) crash the agent and restore it too, with a save before each send, while flights are moved, cancelled, forgotten and requested again. They end by checking that the coordinator's bookings are exactly the agent's confirmed slots, apart from any that are past.
- That a save from before moves and cancels is restored, by [the bytes of one](src/old_saves.tests), and likewise [one from before `forget_before`](src/old_saves.tests).
- That the saves of an agent that's cleared each day don't grow, over 210 days, even with the link down. That its memory doesn't was measured by hand.
- That a save which is empty, cut short or damaged is refused. It has a CRC-32, which guards against accidents and not against forgery.
- Which time a counter-offer proposes, which offer is accepted (and, unless it replaces a held slot, that it was offered at all), why a flight gives up, when a move that has begun to bargain keeps its slot, and the history's exact entries. The agent is compared with a [plain model](src/model.tests) of the rules in NOTES.md, after each call of many random runs, some with moves, cancels, forgetting and restarts.
- That no reply is lost when Rust ends a call, by an `Err`, a panic or a drop [at each step in turn](hosts/rust/tests/hearing.rs), and that a dropped call doesn't stop another from hearing.
- The Rust side, by test/hosts.sh, which includes negotiating, moving, cancelling, saving and restoring 50,000 flights, forgetting 100,000, giving slots back over a slow link with 200,000 owed, and a process that dies during a send. It also has [runs that share a save file](hosts/rust/tests/save_file.rs), at the same time or through symbolic links. Nothing tests `SaveFile` against a power cut.

A flight's window and the policy's ranges are checked on each call from Rust. NOTES.md has the finer rules.
