//! Negotiates, moves, cancels, saves and forgets very many flights.

mod common;

use common::*;
use flight_ops::{ScriptedCoordinator, SharedAgent};
use std::time::{Duration, Instant};
use stet_slots::stet::block_on;
use stet_slots::*;

#[test]
fn fifty_thousand_flights_are_negotiated_at_once_and_survive_a_restart() {
    let ids = numbered_ids(50_000);
    let agent = agent_with(&ids, policy(LONG_ROUND, 0));
    let coordinator = ScriptedCoordinator::new(|message: &Message| match message.kind {
        MessageKind::Request => at_once(message, Answer::Offer(slot(10, 45))),
        _ => agree(message),
    });
    block_on(negotiate(SEND_TIMEOUT, &coordinator, &mut &agent)).unwrap();
    assert!(ids.iter().all(|id| state(&agent, id) == State::Confirmed(slot(10, 7))));

    let start = Instant::now();
    let restored = SharedAgent::new(Agent::restore(&agent.lock().save().unwrap()).unwrap());
    assert!(start.elapsed() < Duration::from_secs(10));
    assert_eq!(restored.lock().flight_ids().unwrap(), ids);
    assert!(ids.iter().all(|id| state(&restored, id) == State::Confirmed(slot(10, 7))));
}

#[test]
fn fifty_thousand_flights_are_moved_and_then_cancelled() {
    let ids = numbered_ids(50_000);
    let agent = agent_with(&ids, policy(LONG_ROUND, 0));
    agree_to_all(&agent);

    ids.iter().for_each(|id| agent.lock().move_slot(id, &delay()).unwrap());
    let agent = SharedAgent::new(Agent::restore(&agent.lock().save().unwrap()).unwrap());
    assert!(ids.iter().all(|id| state(&agent, id) == State::Moving(slot(10, 0))));
    agree_to_all(&agent);
    assert!(ids.iter().all(|id| state(&agent, id) == State::Confirmed(slot(11, 0))));

    ids.iter().for_each(|id| agent.lock().cancel(id).unwrap());
    assert_eq!(agent.lock().unsent().unwrap().len(), ids.len());
    agree_to_all(&agent);
    assert!(ids.iter().all(|id| state(&agent, id) == State::Cancelled));
}

#[test]
fn a_thousand_daily_flights_have_saves_of_the_same_size_all_season() {
    let ids = numbered_ids(1_000);
    let agent = empty_agent(policy(LONG_ROUND, 0));
    let mut sizes = vec![];
    for day in 0..210 {
        ids.iter().for_each(|id| agent.lock().request(&flight(id, at(day * 24 + 10, 0))).unwrap());
        agree_to_all(&agent);
        sizes.push(agent.lock().save().unwrap().len());

        let midnight = at(day * 24 + 24, 0);
        let forgotten = agent.lock().forget_before(midnight).unwrap();
        assert!(forgotten.iter().map(|flight| &flight.id).eq(&ids));
        let confirmed = State::Confirmed(slot(day * 24 + 10, 0));
        assert!(forgotten.iter().all(|flight| flight.state == confirmed));
    }
    assert!(sizes.iter().all(|size| size.abs_diff(sizes[0]) * 10 <= sizes[0]), "{sizes:?}");
}

#[test]
fn one_call_forgets_a_hundred_thousand_flights_from_among_others() {
    let ids = numbered_ids(200_000);
    let agent = empty_agent(policy(LONG_ROUND, 0));
    for (day, id) in [0, 1].into_iter().cycle().zip(&ids) {
        agent.lock().request(&flight(id, at(day * 24 + 10, 0))).unwrap();
    }
    agree_to_all(&agent);

    let start = Instant::now();
    let forgotten = agent.lock().forget_before(at(12, 0)).unwrap();
    assert!(start.elapsed() < Duration::from_secs(5));
    assert!(forgotten.iter().map(|flight| &flight.id).eq(ids.iter().step_by(2)));
    assert!(forgotten.iter().all(|flight| flight.history.len() == 4));
    assert!(agent.lock().flight_ids().unwrap().iter().eq(ids[1..].iter().step_by(2)));
}
