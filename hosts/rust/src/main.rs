//! Negotiates three takeoffs with an airport that has two usable slots. It then moves one flight
//! and cancels another, and prints what happened. If it's given a file, it keeps its save there,
//! and the next run goes on from that.

use flight_ops::{reply_to, SaveFile, SavingLink, ScriptedCoordinator, SharedAgent};
use std::io::{stdout, Write};
use std::path::Path;
use std::time::{Duration, SystemTime, UNIX_EPOCH};
use std::{env, fs, process};
use stet_slots::stet::{block_on, BoxError, Micros};
use stet_slots::{negotiate, Agent, Answer, Event, Flight, Message, MessageKind, Movement};
use stet_slots::{Policy, Reply, Slot, State, Times};

const SECOND: i64 = 1_000_000;

const POLICY: Policy = Policy {
    round_time: Micros(5 * SECOND),
    tolerance: Micros(5 * 60 * SECOND),
    max_counter_offers: 2,
    max_retries: 3,
};

fn main() -> Result<(), BoxError> {
    if let Some(path) = env::args_os().nth(1) {
        return run(path.as_ref());
    }
    let folder = env::temp_dir().join(format!("flight_ops-{}", process::id()));
    fs::create_dir_all(&folder)?;
    run(&folder.join("agent.save"))?;
    Ok(fs::remove_dir_all(folder)?)
}

fn run(path: &Path) -> Result<(), BoxError> {
    let file = SaveFile::new(path)?;
    let agent = SharedAgent::new(match file.load()? {
        Some(restored) => restored,
        None => Agent::new(&POLICY)?,
    });
    for id in ["BA117", "AF1081", "LH903"] {
        if agent.lock().state(id)?.is_some() {
            continue;
        }
        agent.lock().request(&Flight {
            id: id.into(),
            airport: "LHR".into(),
            movement: Movement::Takeoff,
            preferred: at(10, 0),
            earliest: at(9, 45),
            latest: at(10, 30),
        })?;
    }

    let coordinator = ScriptedCoordinator::new(airport(vec![at(10, 0), at(10, 20), at(11, 0)]));
    let link = SavingLink { link: &coordinator, agent: &agent, file: &file };
    let settle = || -> Result<(), BoxError> {
        let outcome = block_on(negotiate(Micros(5 * SECOND), &link, &mut &agent));

        // No send follows the last confirmations, so they aren't in a save yet.
        file.store(&agent)?;
        Ok(outcome?)
    };
    settle()?;

    // BA117 is delayed, unless an earlier run has already moved it.
    let delay = Times { preferred: at(11, 0), earliest: at(10, 50), latest: at(11, 30) };
    let state = agent.lock().state("BA117")?;
    if matches!(state, Some(State::Confirmed(slot)) if slot.time < delay.earliest) {
        agent.lock().move_slot("BA117", &delay)?;
    }
    agent.lock().cancel("AF1081")?;

    // A crash would lose a move or a cancel that no save has.
    file.store(&agent)?;
    settle()?;

    let agent = agent.lock();
    for id in agent.flight_ids()? {
        writeln!(stdout(), "{id}")?;
        for event in agent.history(&id)?.expect("a listed flight has a history") {
            writeln!(stdout(), "  {}", describe(&event))?;
        }
    }
    Ok(())
}

/// Offers the nearest free time, and books it when it's confirmed.
fn airport(times: Vec<SystemTime>) -> impl FnMut(&Message) -> Vec<(Duration, Reply)> {
    let mut bookings: Vec<(String, SystemTime)> = Vec::new();
    move |message| {
        let booking = (message.flight.clone(), message.slot.time);
        let mut free = times.iter().filter(|time| bookings.iter().all(|(_, at)| at != *time));
        let answer = match message.kind {
            MessageKind::Request | MessageKind::CounterOffer => free
                .min_by_key(|time| minutes(**time).abs_diff(minutes(booking.1)))
                .map_or(Answer::Decline, |&time| {
                    Answer::Offer(Slot { time, ..message.slot.clone() })
                }),
            MessageKind::Confirm if free.any(|time| *time == booking.1) => {
                bookings.push(booking);
                Answer::Confirmation(message.slot.clone())
            }
            MessageKind::Confirm => Answer::Decline,
            MessageKind::Release => {
                bookings.retain(|booked| *booked != booking);
                return vec![];
            }
        };
        vec![(Duration::ZERO, reply_to(message, answer))]
    }
}

fn describe(event: &Event) -> String {
    match event {
        Event::Sent(message) => format!("-> {:?} {}", message.kind, clock(message.slot.time)),
        Event::Offered(slot) => format!("<- offered {}", clock(slot.time)),
        Event::Declined => "<- declined".into(),
        Event::Confirmed(slot) => format!("<- confirmed {}", clock(slot.time)),
        Event::Refused(slot) => format!("refused a confirmation for {}", clock(slot.time)),
        Event::Lapsed => "the round lapsed".into(),
        Event::Ignored(reply) => format!("ignored a reply to message {}", reply.in_reply_to),
        Event::GaveUp(reason) => format!("gave up: {reason:?}"),
        Event::Cancelled => "cancelled".into(),
        Event::MoveStarted(times) => format!("moving to {}", clock(times.preferred)),
        Event::Kept(slot) => format!("kept {}", clock(slot.time)),
    }
}

/// A time on 1 March 2027, in UTC.
fn at(hour: u64, minute: u64) -> SystemTime {
    UNIX_EPOCH + Duration::from_secs(1_803_859_200 + (hour * 60 + minute) * 60)
}

fn minutes(time: SystemTime) -> u64 {
    time.duration_since(UNIX_EPOCH).expect("the demo's times are after 1970").as_secs() / 60
}

fn clock(time: SystemTime) -> String {
    format!("{:02}:{:02}", minutes(time) / 60 % 24, minutes(time) % 60)
}
