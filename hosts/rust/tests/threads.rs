//! Uses the agent from other threads, as a caller may while `negotiate` runs.

mod common;

use common::*;
use flight_ops::ScriptedCoordinator;
use std::sync::mpsc;
use std::thread;
use std::time::Duration;
use stet_slots::stet::block_on;
use stet_slots::*;

#[test]
fn another_thread_can_ask_and_add_flights_while_a_round_waits() {
    let agent = agent_with(&["A"], policy(LONG_ROUND, 0));
    let (confirm_seen, wait_for_confirm) = mpsc::channel();
    // A's confirmation is kept back until B's, and comes after it.
    let mut kept_back = vec![];
    let coordinator = ScriptedCoordinator::new(move |message: &Message| match message.kind {
        MessageKind::Confirm if message.flight == "A" => {
            kept_back = agree(message);
            confirm_seen.send(()).unwrap();
            vec![]
        }
        MessageKind::Confirm => [agree(message), kept_back.clone()].concat(),
        _ => agree(message),
    });

    let mut desk = &agent;
    let call = negotiate(SEND_TIMEOUT, &coordinator, &mut desk);
    thread::scope(|scope| {
        scope.spawn(|| block_on(call).unwrap());
        wait_for_confirm.recv().unwrap();
        assert_eq!(state(&agent, "A"), State::AwaitingConfirmation(slot(10, 0)));
        assert_eq!(history(&agent, "A")[1], Event::Offered(slot(10, 0)));
        agent.lock().request(&flight("B", at(10, 0))).unwrap();
    });
    assert_eq!(state(&agent, "A"), State::Confirmed(slot(10, 0)));
    assert_eq!(state(&agent, "B"), State::Confirmed(slot(10, 0)));
}

#[test]
fn another_thread_can_move_and_cancel_flights_while_a_round_waits() {
    let agent = agent_with(&["A"], policy(LONG_ROUND, 0));
    agree_to_all(&agent);
    agent.lock().request(&flight("B", at(10, 0))).unwrap();

    // B's confirm is never answered, so only the cancel can end its round.
    let (seen, received) = mpsc::channel();
    let coordinator = ScriptedCoordinator::new(move |message: &Message| {
        seen.send((message.flight.clone(), message.kind.clone(), message.slot.clone())).unwrap();
        match message.kind {
            MessageKind::Confirm if message.flight == "B" => vec![],
            _ => agree(message),
        }
    });
    let expect_next = |id: &str, kind, slot| {
        let next = received.recv_timeout(Duration::from_secs(30)).unwrap();
        assert_eq!(next, (id.into(), kind, slot));
    };

    let mut desk = &agent;
    let call = negotiate(SEND_TIMEOUT, &coordinator, &mut desk);
    thread::scope(|scope| {
        scope.spawn(|| block_on(call).unwrap());
        expect_next("B", MessageKind::Request, slot(10, 0));
        expect_next("B", MessageKind::Confirm, slot(10, 0));
        agent.lock().move_slot("A", &delay()).unwrap();
        expect_next("A", MessageKind::Request, slot(11, 0));
        expect_next("A", MessageKind::Release, slot(10, 0));
        expect_next("A", MessageKind::Confirm, slot(11, 0));
        agent.lock().cancel("B").unwrap();
        expect_next("B", MessageKind::Release, slot(10, 0));
    });
    assert_eq!(state(&agent, "A"), State::Confirmed(slot(11, 0)));
    assert_eq!(state(&agent, "B"), State::Cancelled);
}

#[test]
fn another_thread_can_forget_a_flight_and_reuse_its_id_while_a_round_waits() {
    let agent = agent_with(&["A"], policy(LONG_ROUND, 0));
    agree_to_all(&agent);
    let (state_then, history_then) = (state(&agent, "A"), history(&agent, "A"));
    agent.lock().request(&flight("B", at(10, 0))).unwrap();

    // B's confirmation is kept back until the new A's.
    let (confirm_seen, wait_for_confirm) = mpsc::channel();
    let mut kept_back = vec![];
    let coordinator = ScriptedCoordinator::new(move |message: &Message| match message.kind {
        MessageKind::Confirm if message.flight == "B" => {
            kept_back = agree(message);
            confirm_seen.send(()).unwrap();
            vec![]
        }
        MessageKind::Confirm => [agree(message), kept_back.clone()].concat(),
        _ => agree(message),
    });

    let mut desk = &agent;
    let call = negotiate(SEND_TIMEOUT, &coordinator, &mut desk);
    let forgotten = thread::scope(|scope| {
        scope.spawn(|| block_on(call).unwrap());
        wait_for_confirm.recv().unwrap();
        let forgotten = agent.lock().forget_before(at(12, 0)).unwrap();
        agent.lock().request(&flight("A", at(24 + 10, 0))).unwrap();
        forgotten
    });
    let first = ForgottenFlight { id: "A".into(), state: state_then, history: history_then };
    assert_eq!(forgotten, [first]);
    assert_eq!(agent.lock().flight_ids().unwrap(), ["B", "A"]);
    assert_eq!(state(&agent, "A"), State::Confirmed(slot(24 + 10, 0)));
    assert_eq!(state(&agent, "B"), State::Confirmed(slot(10, 0)));
}

#[test]
fn the_agent_outlives_a_caller_that_panics_while_it_has_the_lock() {
    let agent = agent_with(&["A"], policy(LONG_ROUND, 0));
    agree_to_all(&agent);

    // A is confirmed, so this `unwrap` panics, and the guard lives until the statement ends.
    thread::scope(|scope| {
        let caller = scope.spawn(|| agent.lock().request(&flight("A", at(10, 0))).unwrap());
        assert!(caller.join().is_err());
    });

    assert_eq!(state(&agent, "A"), State::Confirmed(slot(10, 0)));
    agent.lock().request(&flight("B", at(10, 0))).unwrap();
    agree_to_all(&agent);
    assert_eq!(state(&agent, "B"), State::Confirmed(slot(10, 0)));
}
