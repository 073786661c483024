//! Tests the built crate, in real time.

mod common;

use common::*;
use flight_ops::{SaveFile, SavingLink, ScriptedCoordinator, SharedAgent};
use std::future::{pending, poll_fn, Future};
use std::path::{Path, PathBuf};
use std::pin::pin;
use std::process::{self, Command};
use std::sync::atomic::{AtomicBool, Ordering};
use std::sync::mpsc;
use std::task::Poll;
use std::time::{Duration, Instant};
use std::{env, fs, thread};
use stet_slots::stet::{block_on, BoxError, Error, ErrorKind, Micros};
use stet_slots::*;

const SHORT_TIMEOUT: Micros = Micros(100_000);

#[test]
fn another_thread_can_ask_and_add_flights_while_a_round_waits() {
    let agent = agent_with(&["A"], policy(LONG_ROUND, 0));
    let (confirm_seen, wait_for_confirm) = mpsc::channel();
    // A's confirmation is kept back until B's, and comes after it.
    let mut kept_back = vec![];
    let coordinator = ScriptedCoordinator::new(move |message: &Message| match message.kind {
        MessageKind::Confirm if message.flight == "A" => {
            kept_back = agree(message);
            confirm_seen.send(()).unwrap();
            vec![]
        }
        MessageKind::Confirm => [agree(message), kept_back.clone()].concat(),
        _ => agree(message),
    });

    let mut desk = &agent;
    let call = negotiate(SEND_TIMEOUT, &coordinator, &mut desk);
    thread::scope(|scope| {
        scope.spawn(|| block_on(call).unwrap());
        wait_for_confirm.recv().unwrap();
        assert_eq!(state(&agent, "A"), State::AwaitingConfirmation(slot(10, 0)));
        assert_eq!(history(&agent, "A")[1], Event::Offered(slot(10, 0)));
        agent.lock().request(&flight("B", at(10, 0))).unwrap();
    });
    assert_eq!(state(&agent, "A"), State::Confirmed(slot(10, 0)));
    assert_eq!(state(&agent, "B"), State::Confirmed(slot(10, 0)));
}

#[test]
fn another_thread_can_move_and_cancel_flights_while_a_round_waits() {
    let agent = agent_with(&["A"], policy(LONG_ROUND, 0));
    agree_to_all(&agent);
    agent.lock().request(&flight("B", at(10, 0))).unwrap();

    // B's confirm is never answered, so only the cancel can end its round.
    let (seen, received) = mpsc::channel();
    let coordinator = ScriptedCoordinator::new(move |message: &Message| {
        seen.send((message.flight.clone(), message.kind.clone(), message.slot.clone())).unwrap();
        match message.kind {
            MessageKind::Confirm if message.flight == "B" => vec![],
            _ => agree(message),
        }
    });
    let expect_next = |id: &str, kind, slot| {
        let next = received.recv_timeout(Duration::from_secs(30)).unwrap();
        assert_eq!(next, (id.into(), kind, slot));
    };

    let mut desk = &agent;
    let call = negotiate(SEND_TIMEOUT, &coordinator, &mut desk);
    thread::scope(|scope| {
        scope.spawn(|| block_on(call).unwrap());
        expect_next("B", MessageKind::Request, slot(10, 0));
        expect_next("B", MessageKind::Confirm, slot(10, 0));
        agent.lock().move_slot("A", &delay()).unwrap();
        expect_next("A", MessageKind::Request, slot(11, 0));
        expect_next("A", MessageKind::Release, slot(10, 0));
        expect_next("A", MessageKind::Confirm, slot(11, 0));
        agent.lock().cancel("B").unwrap();
        expect_next("B", MessageKind::Release, slot(10, 0));
    });
    assert_eq!(state(&agent, "A"), State::Confirmed(slot(11, 0)));
    assert_eq!(state(&agent, "B"), State::Cancelled);
}

#[test]
fn another_thread_can_forget_a_flight_and_reuse_its_id_while_a_round_waits() {
    let agent = agent_with(&["A"], policy(LONG_ROUND, 0));
    agree_to_all(&agent);
    let (state_then, history_then) = (state(&agent, "A"), history(&agent, "A"));
    agent.lock().request(&flight("B", at(10, 0))).unwrap();

    // B's confirmation is kept back until the new A's.
    let (confirm_seen, wait_for_confirm) = mpsc::channel();
    let mut kept_back = vec![];
    let coordinator = ScriptedCoordinator::new(move |message: &Message| match message.kind {
        MessageKind::Confirm if message.flight == "B" => {
            kept_back = agree(message);
            confirm_seen.send(()).unwrap();
            vec![]
        }
        MessageKind::Confirm => [agree(message), kept_back.clone()].concat(),
        _ => agree(message),
    });

    let mut desk = &agent;
    let call = negotiate(SEND_TIMEOUT, &coordinator, &mut desk);
    let forgotten = thread::scope(|scope| {
        scope.spawn(|| block_on(call).unwrap());
        wait_for_confirm.recv().unwrap();
        let forgotten = agent.lock().forget_before(at(12, 0)).unwrap();
        agent.lock().request(&flight("A", at(24 + 10, 0))).unwrap();
        forgotten
    });
    let first = ForgottenFlight { id: "A".into(), state: state_then, history: history_then };
    assert_eq!(forgotten, [first]);
    assert_eq!(agent.lock().flight_ids().unwrap(), ["B", "A"]);
    assert_eq!(state(&agent, "A"), State::Confirmed(slot(24 + 10, 0)));
    assert_eq!(state(&agent, "B"), State::Confirmed(slot(10, 0)));
}

#[test]
fn the_failures_of_a_move_and_a_cancel_can_be_told_apart() {
    let agent = agent_with(&["A"], policy(LONG_ROUND, 0));
    let mut agent = agent.lock();
    let bad = Times { preferred: at(11, 31), ..delay() };
    assert!(matches!(agent.cancel("B"), Err(Error::Failed(UnknownFlight {}))));
    for (id, times, expected) in [
        ("B", delay(), MoveError::UnknownFlight),
        ("A", bad, MoveError::BadWindow),
        ("A", delay(), MoveError::NotConfirmed),
    ] {
        let result = agent.move_slot(id, &times);
        assert!(matches!(result, Err(Error::Failed(error)) if error == expected));
    }
    assert_eq!(agent.state("A").unwrap(), Some(State::Queued));
}

#[test]
fn a_late_confirmation_that_crosses_a_new_request_is_refused() {
    let agent = agent_with(&["A"], policy(2_000, 1));
    let mut late = vec![];
    let coordinator = ScriptedCoordinator::new(|message: &Message| match message.kind {
        MessageKind::Confirm if late.is_empty() => {
            late = agree(message);
            vec![]
        }
        MessageKind::Request if !late.is_empty() => {
            [late.clone(), at_once(message, Answer::Offer(slot(10, 5)))].concat()
        }
        _ => agree(message),
    });
    block_on(negotiate(SEND_TIMEOUT, &coordinator, &mut &agent)).unwrap();
    assert_eq!(state(&agent, "A"), State::Confirmed(slot(10, 5)));
    assert!(history(&agent, "A").contains(&Event::Refused(slot(10, 0))));
}

#[test]
fn a_coordinator_that_is_too_slow_confirms_nothing() {
    let agent = agent_with(&["A"], policy(100, 2));
    let coordinator = ScriptedCoordinator::new(|message: &Message| agree_after(150, message));
    block_on(negotiate(SEND_TIMEOUT, &coordinator, &mut &agent)).unwrap();
    assert_eq!(state(&agent, "A"), State::GaveUp(Reason::NoAnswer));
    assert_eq!(history(&agent, "A").iter().filter(|event| **event == Event::Lapsed).count(), 3);
}

#[test]
fn what_a_broken_link_did_not_take_is_sent_by_the_next_call() {
    let agent = agent_with(&["A"], policy(100, 1));
    let stray =
        Reply { flight: "A".into(), in_reply_to: 7, answer: Answer::Confirmation(slot(9, 55)) };
    agent.lock().hear(&stray).unwrap();
    let coordinator = ScriptedCoordinator::new(agree);
    coordinator.set_broken(true);
    let result = block_on(negotiate(SHORT_TIMEOUT, &coordinator, &mut &agent));
    assert!(matches!(result, Err(Error::Failed(Unfinished::Unsent(1)))));
    assert_eq!(result.unwrap_err().to_string(), "1 message didn't reach the coordinator");

    coordinator.set_broken(false);
    block_on(negotiate(SEND_TIMEOUT, &coordinator, &mut &agent)).unwrap();
    assert_eq!(state(&agent, "A"), State::GaveUp(Reason::NoAnswer));
    assert_eq!(agent.lock().unsent().unwrap(), []);
}

#[test]
fn a_confirm_whose_deadline_passed_between_two_calls_is_never_sent() {
    let agent = agent_with(&["A"], policy(1_000, 0));
    let offer = Reply { flight: "A".into(), in_reply_to: 1, answer: Answer::Offer(slot(10, 0)) };
    agent.lock().tick().unwrap();
    agent.lock().hear(&offer).unwrap();
    assert_eq!(state(&agent, "A"), State::AwaitingConfirmation(slot(10, 0)));
    thread::sleep(Duration::from_millis(1_100));

    let mut kinds = vec![];
    let coordinator = ScriptedCoordinator::new(|message: &Message| {
        kinds.push(message.kind.clone());
        vec![]
    });
    block_on(negotiate(SEND_TIMEOUT, &coordinator, &mut &agent)).unwrap();
    assert_eq!(kinds, [MessageKind::Release]);
}

/// A link whose sends never finish.
enum BadLink {
    Silent,
    Failing,
}

impl Coordinator for BadLink {
    async fn send(&self, _: Vec<Message>) -> Result<CoordinatorSend, BoxError> {
        pending().await
    }

    async fn wait_for_reply(&self) -> Result<CoordinatorWaitForReply, BoxError> {
        match self {
            BadLink::Silent => pending().await,
            BadLink::Failing => Err("connection reset".into()),
        }
    }

    fn take_reply(&self) -> Result<Option<Reply>, BoxError> {
        Ok(None)
    }
}

#[test]
fn deadlines_pass_even_if_the_link_hangs() {
    let agent = agent_with(&["A"], policy(100, 0));
    block_on(negotiate(SHORT_TIMEOUT, &BadLink::Silent, &mut &agent)).unwrap();
    assert_eq!(state(&agent, "A"), State::GaveUp(Reason::NoAnswer));
}

#[test]
fn deadlines_pass_even_if_the_link_never_stops_talking() {
    let agent = agent_with(&["A"], policy(100, 0));
    let answer = Answer::Confirmation(slot(10, 0));
    let stray = Reply { flight: "A".into(), in_reply_to: 1, answer };
    let link = Babbling { link: BadLink::Silent, stray };
    let result = block_on(negotiate(SHORT_TIMEOUT, &link, &mut &agent));
    assert!(matches!(result, Err(Error::Failed(Unfinished::Unsent(_)))));
    assert_eq!(state(&agent, "A"), State::GaveUp(Reason::NoAnswer));
}

/// A link whose first send never finishes.
struct HangsOnce<Link> {
    link: Link,
    has_hung: AtomicBool,
}

impl<Link: Coordinator + Sync> Coordinator for HangsOnce<Link> {
    async fn send(&self, messages: Vec<Message>) -> Result<CoordinatorSend, BoxError> {
        if !self.has_hung.swap(true, Ordering::Relaxed) {
            pending::<()>().await;
        }
        self.link.send(messages).await
    }

    async fn wait_for_reply(&self) -> Result<CoordinatorWaitForReply, BoxError> {
        self.link.wait_for_reply().await
    }

    fn take_reply(&self) -> Result<Option<Reply>, BoxError> {
        self.link.take_reply()
    }
}

#[test]
fn a_send_that_hangs_is_dropped_and_tried_again() {
    let agent = agent_with(&["A"], policy(LONG_ROUND, 0));
    let link = HangsOnce { link: ScriptedCoordinator::new(agree), has_hung: false.into() };
    block_on(negotiate(SHORT_TIMEOUT, &link, &mut &agent)).unwrap();
    assert_eq!(state(&agent, "A"), State::Confirmed(slot(10, 0)));
}

#[test]
fn time_limits_of_thousands_of_years_do_not_overflow() {
    let ages = Micros(1 << 59);
    let agent =
        agent_with(&["A"], Policy { round_time: ages, tolerance: ages, ..policy(0, u32::MAX) });
    block_on(negotiate(ages, &ScriptedCoordinator::new(agree), &mut &agent)).unwrap();
    assert_eq!(state(&agent, "A"), State::Confirmed(slot(10, 0)));
}

#[test]
fn a_landing_gets_a_slot_to_land() {
    let (agent, movement) = (empty_agent(policy(LONG_ROUND, 0)), Movement::Landing);
    agent.lock().request(&Flight { movement: movement.clone(), ..flight("A", at(10, 0)) }).unwrap();
    agree_to_all(&agent);
    assert_eq!(state(&agent, "A"), State::Confirmed(Slot { movement, ..slot(10, 0) }));
}

#[test]
fn times_are_cut_to_whole_microseconds() {
    let agent = empty_agent(policy(LONG_ROUND, 0));
    let preferred = at(10, 0) + Duration::from_nanos(999);
    agent.lock().request(&Flight { preferred, ..flight("A", at(10, 0)) }).unwrap();
    agree_to_all(&agent);
    assert_eq!(state(&agent, "A"), State::Confirmed(slot(10, 0)));
}

#[test]
fn the_agent_outlives_an_error_from_the_link_and_a_dropped_call() {
    let agent = agent_with(&["A"], policy(LONG_ROUND, 0));
    let result = block_on(negotiate(SEND_TIMEOUT, &BadLink::Failing, &mut &agent));
    assert!(matches!(result, Err(Error::Call(error)) if error.cause.is_some()));

    block_on(async {
        let mut desk = &agent;
        let mut call = pin!(negotiate(SEND_TIMEOUT, &BadLink::Silent, &mut desk));
        poll_fn(|context| Poll::Ready(assert!(call.as_mut().poll(context).is_pending()))).await;
    });

    agree_to_all(&agent);
    assert_eq!(state(&agent, "A"), State::Confirmed(slot(10, 0)));
}

#[test]
fn bad_arguments_are_refused() {
    assert_eq!(Agent::new(&policy(0, 0)).unwrap_err().kind, ErrorKind::InvalidArgument);

    let agent = agent_with(&["A"], policy(LONG_ROUND, 0));
    let outside = agent.lock().request(&Flight { preferred: at(10, 31), ..flight("B", at(10, 0)) });
    assert!(matches!(outside, Err(Error::Call(error)) if error.kind == ErrorKind::InvalidArgument));
    let again = agent.lock().request(&flight("A", at(10, 0))).unwrap_err();
    assert_eq!(again.to_string(), "the flight is already being negotiated");
    assert_eq!(agent.lock().flight_ids().unwrap(), ["A"]);
}

#[test]
fn fifty_thousand_flights_are_negotiated_at_once_and_survive_a_restart() {
    let ids = numbered_ids(50_000);
    let agent = agent_with(&ids, policy(LONG_ROUND, 0));
    let coordinator = ScriptedCoordinator::new(|message: &Message| match message.kind {
        MessageKind::Request => at_once(message, Answer::Offer(slot(10, 45))),
        _ => agree(message),
    });
    block_on(negotiate(SEND_TIMEOUT, &coordinator, &mut &agent)).unwrap();
    assert!(ids.iter().all(|id| state(&agent, id) == State::Confirmed(slot(10, 7))));

    let start = Instant::now();
    let restored = SharedAgent::new(Agent::restore(&agent.lock().save().unwrap()).unwrap());
    assert!(start.elapsed() < Duration::from_secs(10));
    assert_eq!(restored.lock().flight_ids().unwrap(), ids);
    assert!(ids.iter().all(|id| state(&restored, id) == State::Confirmed(slot(10, 7))));
}

#[test]
fn fifty_thousand_flights_are_moved_and_then_cancelled() {
    let ids = numbered_ids(50_000);
    let agent = agent_with(&ids, policy(LONG_ROUND, 0));
    agree_to_all(&agent);

    ids.iter().for_each(|id| agent.lock().move_slot(id, &delay()).unwrap());
    let agent = SharedAgent::new(Agent::restore(&agent.lock().save().unwrap()).unwrap());
    assert!(ids.iter().all(|id| state(&agent, id) == State::Moving(slot(10, 0))));
    agree_to_all(&agent);
    assert!(ids.iter().all(|id| state(&agent, id) == State::Confirmed(slot(11, 0))));

    ids.iter().for_each(|id| agent.lock().cancel(id).unwrap());
    assert_eq!(agent.lock().unsent().unwrap().len(), ids.len());
    agree_to_all(&agent);
    assert!(ids.iter().all(|id| state(&agent, id) == State::Cancelled));
}

#[test]
fn a_thousand_daily_flights_have_saves_of_the_same_size_all_season() {
    let ids = numbered_ids(1_000);
    let agent = empty_agent(policy(LONG_ROUND, 0));
    let mut sizes = vec![];
    for day in 0..210 {
        ids.iter().for_each(|id| agent.lock().request(&flight(id, at(day * 24 + 10, 0))).unwrap());
        agree_to_all(&agent);
        sizes.push(agent.lock().save().unwrap().len());

        let midnight = at(day * 24 + 24, 0);
        let forgotten = agent.lock().forget_before(midnight).unwrap();
        assert!(forgotten.iter().map(|flight| &flight.id).eq(&ids));
        let confirmed = State::Confirmed(slot(day * 24 + 10, 0));
        assert!(forgotten.iter().all(|flight| flight.state == confirmed));
    }
    assert!(sizes.iter().all(|size| size.abs_diff(sizes[0]) * 10 <= sizes[0]), "{sizes:?}");
}

#[test]
fn one_call_forgets_a_hundred_thousand_flights_from_among_others() {
    let ids = numbered_ids(200_000);
    let agent = empty_agent(policy(LONG_ROUND, 0));
    for (day, id) in [0, 1].into_iter().cycle().zip(&ids) {
        agent.lock().request(&flight(id, at(day * 24 + 10, 0))).unwrap();
    }
    agree_to_all(&agent);

    let start = Instant::now();
    let forgotten = agent.lock().forget_before(at(12, 0)).unwrap();
    assert!(start.elapsed() < Duration::from_secs(5));
    assert!(forgotten.iter().map(|flight| &flight.id).eq(ids.iter().step_by(2)));
    assert!(forgotten.iter().all(|flight| flight.history.len() == 4));
    assert!(agent.lock().flight_ids().unwrap().iter().eq(ids[1..].iter().step_by(2)));
}

#[test]
fn the_agent_outlives_a_caller_that_panics_while_it_has_the_lock() {
    let agent = agent_with(&["A"], policy(LONG_ROUND, 0));
    agree_to_all(&agent);

    // A is confirmed, so this `unwrap` panics, and the guard lives until the statement ends.
    thread::scope(|scope| {
        let caller = scope.spawn(|| agent.lock().request(&flight("A", at(10, 0))).unwrap());
        assert!(caller.join().is_err());
    });

    assert_eq!(state(&agent, "A"), State::Confirmed(slot(10, 0)));
    agent.lock().request(&flight("B", at(10, 0))).unwrap();
    agree_to_all(&agent);
    assert_eq!(state(&agent, "B"), State::Confirmed(slot(10, 0)));
}

/// Returns a path that has no file yet.
fn save_path(name: &str) -> PathBuf {
    let path = Path::new(env!("CARGO_TARGET_TMPDIR")).join(name);
    let _ = fs::remove_file(&path);
    path
}

#[test]
fn a_process_that_dies_as_its_confirm_is_booked_gives_that_slot_back() {
    const CRASHED: i32 = 17;

    // The test runs itself again, as the process that dies.
    if let Some(path) = env::var_os("CRASH_WITH_SAVE") {
        let (agent, file) =
            (agent_with(&["A"], policy(LONG_ROUND, 1)), SaveFile::new(path).unwrap());
        let coordinator = ScriptedCoordinator::new(|message: &Message| match message.kind {
            MessageKind::Confirm => process::exit(CRASHED),
            _ => agree(message),
        });
        let link = SavingLink { link: &coordinator, agent: &agent, file: &file };
        return block_on(negotiate(SEND_TIMEOUT, &link, &mut &agent)).unwrap();
    }

    let path = save_path("crash.save");
    let mut child = Command::new(env::current_exe().unwrap());
    child.arg("a_process_that_dies").env("CRASH_WITH_SAVE", &path);
    assert_eq!(child.output().unwrap().status.code(), Some(CRASHED));

    let agent = SharedAgent::new(SaveFile::new(path).unwrap().load().unwrap().unwrap());
    let mut received = vec![];
    let coordinator = ScriptedCoordinator::new(|message: &Message| {
        received.push((message.number, message.kind.clone(), message.slot.clone()));
        match message.kind {
            MessageKind::Request => {
                let answer = Answer::Confirmation(slot(10, 0));
                let late = Reply { flight: "A".into(), in_reply_to: 2, answer };
                [vec![(Duration::ZERO, late)], at_once(message, Answer::Offer(slot(10, 5)))]
                    .concat()
            }
            _ => agree(message),
        }
    });
    block_on(negotiate(SEND_TIMEOUT, &coordinator, &mut &agent)).unwrap();
    assert_eq!(state(&agent, "A"), State::Confirmed(slot(10, 5)));
    assert_eq!(
        received,
        [
            (3, MessageKind::Release, slot(10, 0)),
            (4, MessageKind::Request, slot(10, 0)),
            (5, MessageKind::Release, slot(10, 0)),
            (6, MessageKind::Confirm, slot(10, 5)),
        ]
    );
}

#[test]
fn nothing_is_sent_if_the_save_cannot_be_stored() {
    let agent = agent_with(&["A"], policy(LONG_ROUND, 0));
    let folder = save_path("lost_folder");
    fs::create_dir_all(&folder).unwrap();
    let file = SaveFile::new(folder.join("agent.save")).unwrap();
    fs::remove_dir_all(&folder).unwrap();
    assert!(SaveFile::new(folder.join("agent.save")).is_err());

    let coordinator = ScriptedCoordinator::new(|_: &Message| panic!("a message was sent"));
    let link = SavingLink { link: &coordinator, agent: &agent, file: &file };
    let result = block_on(negotiate(SEND_TIMEOUT, &link, &mut &agent));
    assert!(matches!(result, Err(Error::Call(error)) if error.cause.is_some()));
    assert_eq!(agent.lock().unsent().unwrap().len(), 1);
}

#[test]
fn a_file_that_is_empty_or_cut_short_is_an_error_and_not_a_fresh_start() {
    let path = save_path("damaged.save");
    let file = SaveFile::new(&path).unwrap();
    assert!(file.load().unwrap().is_none());

    let save = agent_with(&["A"], policy(LONG_ROUND, 0)).lock().save().unwrap();
    for size in [0, save.len() - 1] {
        fs::write(&path, &save[..size]).unwrap();
        assert_eq!(file.load().unwrap_err().to_string(), "the save is empty, cut short or damaged");
    }
}

#[test]
fn the_file_has_every_message_that_is_sent_while_other_threads_store_too() {
    let agent = empty_agent(policy(LONG_ROUND, 0));
    let file = SaveFile::new(save_path("shared.save")).unwrap();
    let coordinator = ScriptedCoordinator::new(|message: &Message| {
        let stored = file.load().unwrap().unwrap().history(&message.flight).unwrap().unwrap();
        assert!(stored.contains(&Event::Sent(message.clone())));
        agree(message)
    });
    let link = SavingLink { link: &coordinator, agent: &agent, file: &file };
    thread::scope(|scope| {
        for _ in 0..2 {
            scope.spawn(|| (0..20).for_each(|_| file.store(&agent).unwrap()));
        }
        for id in ["A", "B", "C", "D", "E"] {
            agent.lock().request(&flight(id, at(10, 0))).unwrap();
            block_on(negotiate(SEND_TIMEOUT, &link, &mut &agent)).unwrap();
            assert_eq!(state(&agent, id), State::Confirmed(slot(10, 0)));
        }
    });
}
