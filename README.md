# slots

This library, called from Rust, negotiates takeoff and landing slots with a slot coordinator, for many flights at once. You give each flight a preferred time and a window. The agent sends requests, makes counter-offers inside the window, and confirms the offer that it accepts. Each round has a deadline, and a flight never holds two slots.

## Getting slots
These commands build the crate `stet_slots` and run a demo. They need cc, and cargo with Rust 1.89 or later.
```sh
stet release slots.stet --lib rust -o dist/rust
cargo run --manifest-path hosts/rust/Cargo.toml
```
In your own program, depend on `stet_slots` by its path, dist/rust. Copy [SharedAgent](hosts/rust/src/shared_agent.rs), [SaveFile and SavingLink](hosts/rust/src/save_file.rs) from the demo's crate, `flight_ops`. Then implement `Coordinator` on your connection, as [Writing a link](#writing-a-link) describes.

This example is safe in a crash, because it stores a save before each send. If you run it again, it goes on from that save.
```rust
use flight_ops::{reply_to, SaveFile, SavingLink, ScriptedCoordinator, SharedAgent};
use std::time::{Duration, UNIX_EPOCH};
use stet_slots::stet::{block_on, BoxError, Micros};
use stet_slots::*;

fn main() -> Result<(), BoxError> {
    let file = SaveFile::new("agent.save")?;
    let agent = SharedAgent::new(match file.load()? {
        Some(restored) => restored,
        None => Agent::new(&Policy {
            round_time: Micros(30_000_000), // The coordinator has 30 s for each answer.
            tolerance: Micros(300_000_000), // An offer within 5 minutes is taken at once.
            max_counter_offers: 2,
            max_retries: 1,                 // With 0, the first silence ends it.
        })?,
    });

    // A forgotten flight has no state either, so don't do this for one that's over.
    let id = "BA117/2027-03-01";
    if agent.lock().state(id)?.is_none() {
        let preferred = UNIX_EPOCH + Duration::from_secs(1_803_895_200); // 10:00 UTC that day
        agent.lock().request(&Flight {
            id: id.into(),
            airport: "LHR".into(),
            movement: Movement::Takeoff,
            preferred,
            earliest: preferred - Duration::from_secs(15 * 60),
            latest: preferred + Duration::from_secs(30 * 60),
        })?;
    }

    // This stands in for your link, and agrees to everything.
    let coordinator = ScriptedCoordinator::new(|message: &Message| {
        let answer = match message.kind {
            MessageKind::Request | MessageKind::CounterOffer => Answer::Offer(message.slot.clone()),
            MessageKind::Confirm => Answer::Confirmation(message.slot.clone()),
            MessageKind::Release => return vec![],
        };
        vec![(Duration::ZERO, reply_to(message, answer))]
    });

    // The call runs on any executor. Each send, with its save, may take up to 5 s.
    let link = SavingLink { link: &coordinator, agent: &agent, file: &file };
    let outcome = block_on(negotiate(Micros(5_000_000), &link, &mut &agent));

    // No send follows the last confirmations, so store them before you rely on them.
    file.store(&agent)?;
    outcome?;

    assert!(matches!(agent.lock().state(id)?, Some(State::Confirmed(_))));
    println!("{:#?}", agent.lock().history(id)?);
    Ok(())
}
```
`negotiate` returns when every flight is confirmed, has given up or is cancelled. Any thread can use the agent meanwhile, but a request, move or cancel that's made just as the call ends needs another call. If the call fails or you drop it, the next goes on from there. `Unfinished::Unsent` means that it couldn't give slots back, so call it again until it succeeds.

- **Put the date in each id.** If a daily flight keeps one id, the example silently skips tomorrow's while today's isn't forgotten, as when its window crosses midnight. Nor can tomorrow's be booked ahead, and an id that's requested ahead and declined every day is never forgotten.
- **A restored agent keeps its saved policy.** The example also skips a flight that gave up, so call `request` to try that again.
- **Flights that want the same time need more retries.** They're all offered the same slot, so the last of n may need n − 1 retries, even if there are slots for them all.

## What's proved
These rules hold for any replies, moves, cancels and calls to `forget_before`, in any order and at any times.

- A flight holds at most one slot, and every other slot that its history confirms has been released since.
- A flight gets a slot exactly when a confirmation names the slot that the agent accepted, answers that round, and is heard before its deadline. A confirmation of a slot that it neither holds nor awaits is released.
- A flight loses its slot only when it's cancelled, when it's forgotten at a time after that slot, or when its move accepts another that was offered inside the new window.
- Every request, counter-offer and confirm is inside the flight's window at the time.
- A coordinator that takes the messages in order, and misses no release, never has a flight in two slots. Slots from before a time that you've given to `forget_before` aren't counted. A release is kept until it counts as sent.
- Each request or move has at most (`max_retries` + 1) × (`max_counter_offers` + 2) rounds, and no deadline is put off.
- A history only grows, until `forget_before` returns it. It has each request, counter-offer and confirm, and a record of each reply that was heard for the flight.
- A reply, a move or a cancel touches no other flight, and a move or a cancel that fails changes nothing. `forget_before` forgets just the flights [described below](#forgetting-flights), and leaves the others as they were.
- The same build can restore any save, with its policy, states, histories, retries used, unsent releases and message numbers. These rules hold over any number of restarts from [safe saves](#saves).
- Each send has the messages that are due, or the first few, in order, and they count as sent only once the link says so. `negotiate` passes the agent each reply that the link hands over, and doesn't succeed unless its last look found nothing unsent.

**The proofs don't promise a flight a slot,** even if one is free, since another flight can take it. They do show that the rule for counter-offers draws an offer inside the window, if a slot stays free there and the flight holds none there. That needs whole-minute times, at least two counter-offers, and a coordinator that answers in time and always offers the nearest free slot, or always the next at or after the time asked. For a whole negotiation, it's only tested.

## What's only tested
- The agent's choices are compared with a [plain model](src/model.tests). They include making a request, which time to counter with, which offer to accept, when to retry, give up or keep a slot, and the history's exact entries.
- The rest of `negotiate` is simulated, including its timing, when it returns, and its order of messages over sends that fail or overlap. The simulations lose, delay, repeat and reorder traffic, and [crash the agent](crashes.tests). They check at every step that neither side has two slots for a flight.
- Tests show that [earlier builds' saves](src/old_saves.tests) restore, that damaged ones are refused, and that an agent that's cleared each day has saves that don't grow.
- No Rust code is proved. [Its tests](hosts/rust/tests) cover up to 200,000 flights, dropped calls, killed processes and runs that share a save file, but not a power cut. Nothing checks that your own `Desk` passes each call on to the agent, that your link keeps to its rules, or that a stored save is safe.

## Writing a link
Each `Message` has a number, a flight and a slot, and each `Reply` quotes the number that it answers. [ScriptedCoordinator](hosts/rust/src/scripted.rs) is a small link to start from.

| The agent sends | The coordinator answers |
|-|-|
| `Request`, with the preferred slot | `Offer` or `Decline` |
| `CounterOffer` | `Offer` or `Decline`. To agree, it offers that slot back |
| `Confirm`, to accept an offer | `Confirmation`, once it has booked the slot, or `Decline` |
| `Release`, to give a slot back or refuse a confirmation | Nothing. It frees that flight's booking of the slot, if there is one |

Replies may be late, repeated, out of order or lost. **To keep the coordinator from booking a flight twice, three things are up to you:**
- `send` answers `Sent` only if the messages will arrive, in order, even if your process then crashes. None may be overtaken by a restored agent's. After `Broken` or a timeout, the agent sends them again.
- A send that fails or is dropped may deliver just its first few messages, but never a later one without those before it. So don't send them in parallel.
- The coordinator skips any message whose number isn't above the highest that it has had from this agent. Messages don't name their agent, so it has to count from 1 again for a new one, but not for a restored one.

`take_reply` hands over the next reply or returns `None`, and mustn't block. `wait_for_reply` answers `Ready` once there's a reply, and leaves it with the link. Replies that weren't taken have to stay for the next call. Calls can share a link, so a reply should wake every `wait_for_reply`.

`send` and `wait_for_reply` may be dropped partway, and mustn't lose data if they are. Report a lost connection as `Broken`, which counts as silence. An `Err` ends the call, as does a reply whose time is over 18,000 years away.

**A link has to keep up,** since a round's time runs while its message waits. One with a size limit should split a large send itself. A message that the link can never carry holds up all those behind it.

A reply counts from when the agent hears it. So a slow save, or keeping the agent's lock, can make a prompt reply late and cost a flight its slot. Times are cut to whole microseconds, so don't use a finer one, such as `SystemTime::now()`, for a window or an offer.

## Moves and cancels
`cancel(id)` ends a flight's negotiation at once, and releases any slot that it holds or has accepted. `move_slot(id, &times)` gives a confirmed flight a new preferred time and window, and it's `Moving` while it bargains. The coordinator hears of neither until `negotiate` runs. [The demo](hosts/rust/src/main.rs) does both.

A move that finds nothing better leaves the flight `Confirmed` in its old slot, even if that's outside the new window. So check the slot's time.

**A move can lose the slot.** A flight releases its old slot before it confirms a new one. If that confirm is declined, or lapses in an outage or a restart, the flight may give up with no slot. Moves that run together can cost each other their slots in this way, and making them one at a time avoids that.

**A crash loses a move or a cancel that no save has.** So store a save after each, or make the call again after a restart.

## Forgetting flights
An agent keeps each flight, in memory and in every save, until you clear it out. Do that each day.
```rust
use flight_ops::{SaveFile, SharedAgent};
use std::time::SystemTime;
use stet_slots::{stet::BoxError, ForgottenFlight};

fn clear_out(
    agent: &SharedAgent,
    file: &SaveFile,
    last_midnight: SystemTime,
    archive: impl FnOnce(Vec<ForgottenFlight>),
) -> Result<(), BoxError> {
    // Keep the lock until they're archived, so that no save without them is stored before that.
    let mut locked = agent.lock();
    archive(locked.forget_before(last_midnight)?);
    drop(locked);

    file.store(agent)
}
```
`forget_before` forgets each flight that's confirmed, has given up or is cancelled, if its latest window and any slot that it holds are strictly before the time. It returns their ids, states and histories. The agent has no other copy, so `archive` has to keep them even if it can't write them yet.

**The time must really have passed,** since a forgotten flight's slot isn't released. Otherwise the coordinator keeps a slot that no flight holds, and requesting that id again could book it twice.

**A crash brings back the flights that were forgotten after the last save.** So make the call again after a restart, before you reuse their ids. Your archive may then get a flight twice.

## Saves
`save` returns the agent as bytes at any time, and `Agent::restore` makes an agent from them, or fails with `BadSave` if they're damaged. A round that was open in the save lapses, and uses a retry.

**A save is only safe to restore if the old agent has stopped, and gave the link no message that it made after that save.** Nothing can tell that a save is older than that, and restoring one can book a flight twice. So can starting a new agent after a crash. Even a safe save loses a flight that was requested after it, and a confirmation that was heard after it, whose slot is then given back.

**One run at a time has the file.** While a `SaveFile` is open, another for the same file fails at once with `ResourceBusy`. So keep it for as long as you use its agent. The lock is on a file beside the save, such as agent.save.lock, which needs no clearing up after a crash. Don't remove that during a run, or a second run could start.

**A copy or a hard link counts as another save,** and running from both can book a flight twice. Paths that lead to one file by symbolic links are the same save.

A save is the whole agent, at about 220 bytes a flight, and each send blocks the call's thread while one is stored. So allow for that in the round time, and make the send timeout enough for a save and one message. The cost grows with the square of the number of flights: on one machine, 10,000 took 1.3 s with saves, and 50,000 took 22 s. A store resets the save's permissions, and in an outage the whole save is written many times a second.

[NOTES.md](NOTES.md) has the finer rules.
