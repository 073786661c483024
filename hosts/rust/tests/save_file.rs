//! Tests `SaveFile` and `SavingLink` through crashes, damage, runs that overlap and symbolic links.

mod common;

use common::*;
use flight_ops::{reply_to, SaveFile, SavingLink, ScriptedCoordinator, SharedAgent};
use std::io::{self, BufRead, BufReader, Read};
use std::os::unix::fs::symlink;
use std::path::{Path, PathBuf};
use std::process::{self, Command, Stdio};
use std::sync::Mutex;
use std::time::Duration;
use std::{env, fs, thread};
use stet_slots::stet::{block_on, BoxError, Error};
use stet_slots::*;

/// Has a slot every 5 minutes from 10:00, offers the nearest free one, and skips old numbers. It
/// fails the test if a flight is booked twice.
#[derive(Default)]
struct Airport(Mutex<Records>);

#[derive(Default)]
struct Records {
    received: Vec<Message>,
    bookings: Vec<(String, Slot)>,
}

impl Airport {
    fn answer(&self, message: &Message) -> Replies {
        let Records { received, bookings } = &mut *self.0.lock().unwrap();
        let is_old = received.iter().any(|earlier| earlier.number >= message.number);
        received.push(message.clone());
        if is_old {
            return vec![];
        }

        let is_free = |slot: &Slot| bookings.iter().all(|(_, booked)| booked != slot);
        let booking = (message.flight.clone(), message.slot.clone());
        let answer = match message.kind {
            MessageKind::Request | MessageKind::CounterOffer => {
                let distance = |slot: &Slot| {
                    slot.time.duration_since(message.slot.time).unwrap_or_else(|e| e.duration())
                };
                let free = (0..24).map(|n| slot(10, 5 * n)).filter(is_free);
                Answer::Offer(free.min_by_key(distance).unwrap())
            }
            MessageKind::Confirm if is_free(&message.slot) => {
                let is_booked = bookings.iter().any(|(id, _)| *id == message.flight);
                assert!(!is_booked, "{booking:?} is a second booking, after {bookings:?}");
                bookings.push(booking);
                Answer::Confirmation(message.slot.clone())
            }
            MessageKind::Confirm => Answer::Decline,
            MessageKind::Release => {
                bookings.retain(|booked| *booked != booking);
                return vec![];
            }
        };
        vec![(Duration::from_millis(50), reply_to(message, answer))]
    }

    fn bookings(&self) -> Vec<(String, Slot)> {
        self.0.lock().unwrap().bookings.clone()
    }
}

/// README.md's main example, for any flight. Returns the state that the flight ends in.
fn run_with_policy(
    path: &Path,
    policy: Policy,
    id: &str,
    script: impl Fn(&Message) -> Replies + Send,
) -> Result<State, BoxError> {
    let file = SaveFile::new(path)?;
    let agent = SharedAgent::new(match file.load()? {
        Some(restored) => restored,
        None => Agent::new(&policy)?,
    });
    if agent.lock().state(id)?.is_none() {
        agent.lock().request(&flight(id, at(10, 0)))?;
    }

    let link = SavingLink { link: &ScriptedCoordinator::new(script), agent: &agent, file: &file };
    let outcome = block_on(negotiate(SEND_TIMEOUT, &link, &mut &agent));
    file.store(&agent)?;
    outcome?;
    Ok(state(&agent, id))
}

fn run(
    path: &Path,
    id: &str,
    script: impl Fn(&Message) -> Replies + Send,
) -> Result<State, BoxError> {
    run_with_policy(path, policy(300, 3), id, script)
}

/// The script for a run that mustn't send anything.
fn nothing(message: &Message) -> Replies {
    panic!("{message:?} was sent")
}

fn is_in_use(error: &BoxError) -> bool {
    let kind = error.downcast_ref().map(io::Error::kind);
    kind == Some(io::ErrorKind::ResourceBusy) && error.to_string().ends_with("is in use")
}

/// Runs BA117 on one path, and tries to start a run on another while that awaits its first offer.
fn run_and_refuse_another(first: &Path, second: &Path, airport: &Airport) -> State {
    let script = |message: &Message| {
        let replies = airport.answer(message);
        if message.kind == MessageKind::Request {
            let save = fs::read(first).unwrap();
            assert!(is_in_use(&run(second, "BA117", nothing).unwrap_err()));
            assert_eq!(fs::read(first).unwrap(), save);
        }
        replies
    };
    run(first, "BA117", script).unwrap()
}

fn empty_folder(name: &str) -> PathBuf {
    let folder = Path::new(env!("CARGO_TARGET_TMPDIR")).join(name);
    let _ = fs::remove_dir_all(&folder);
    fs::create_dir(&folder).unwrap();
    folder
}

#[test]
fn a_process_that_dies_as_its_confirm_is_booked_gives_that_slot_back() {
    const CRASHED: i32 = 17;

    // The test runs itself again, as the process that dies.
    if let Some(path) = env::var_os("CRASH_WITH_SAVE") {
        let (agent, file) =
            (agent_with(&["A"], policy(LONG_ROUND, 1)), SaveFile::new(path).unwrap());
        let coordinator = ScriptedCoordinator::new(|message: &Message| match message.kind {
            MessageKind::Confirm => process::exit(CRASHED),
            _ => agree(message),
        });
        let link = SavingLink { link: &coordinator, agent: &agent, file: &file };
        return block_on(negotiate(SEND_TIMEOUT, &link, &mut &agent)).unwrap();
    }

    let path = empty_folder("crash").join("agent.save");
    let mut child = Command::new(env::current_exe().unwrap());
    child.arg("a_process_that_dies").env("CRASH_WITH_SAVE", &path);
    assert_eq!(child.output().unwrap().status.code(), Some(CRASHED));

    let agent = SharedAgent::new(SaveFile::new(path).unwrap().load().unwrap().unwrap());
    let mut received = vec![];
    let coordinator = ScriptedCoordinator::new(|message: &Message| {
        received.push((message.number, message.kind.clone(), message.slot.clone()));
        match message.kind {
            MessageKind::Request => {
                let answer = Answer::Confirmation(slot(10, 0));
                let late = Reply { flight: "A".into(), in_reply_to: 2, answer };
                [vec![(Duration::ZERO, late)], at_once(message, Answer::Offer(slot(10, 5)))]
                    .concat()
            }
            _ => agree(message),
        }
    });
    block_on(negotiate(SEND_TIMEOUT, &coordinator, &mut &agent)).unwrap();
    assert_eq!(state(&agent, "A"), State::Confirmed(slot(10, 5)));
    assert_eq!(
        received,
        [
            (3, MessageKind::Release, slot(10, 0)),
            (4, MessageKind::Request, slot(10, 0)),
            (5, MessageKind::Release, slot(10, 0)),
            (6, MessageKind::Confirm, slot(10, 5)),
        ]
    );
}

#[test]
fn nothing_is_sent_if_the_save_cannot_be_stored() {
    let agent = agent_with(&["A"], policy(LONG_ROUND, 0));
    let folder = empty_folder("lost_folder");
    let file = SaveFile::new(folder.join("agent.save")).unwrap();
    fs::remove_dir_all(&folder).unwrap();
    assert!(SaveFile::new(folder.join("agent.save")).is_err());

    let coordinator = ScriptedCoordinator::new(nothing);
    let link = SavingLink { link: &coordinator, agent: &agent, file: &file };
    let result = block_on(negotiate(SEND_TIMEOUT, &link, &mut &agent));
    assert!(matches!(result, Err(Error::Call(error)) if error.cause.is_some()));
    assert_eq!(agent.lock().unsent().unwrap().len(), 1);
}

#[test]
fn a_file_that_is_empty_or_cut_short_is_an_error_and_not_a_fresh_start() {
    let path = empty_folder("damaged").join("agent.save");
    let file = SaveFile::new(&path).unwrap();
    assert!(file.load().unwrap().is_none());

    let save = agent_with(&["A"], policy(LONG_ROUND, 0)).lock().save().unwrap();
    for size in [0, save.len() - 1] {
        fs::write(&path, &save[..size]).unwrap();
        assert_eq!(file.load().unwrap_err().to_string(), "the save is empty, cut short or damaged");
    }
}

#[test]
fn the_file_has_every_message_that_is_sent_while_other_threads_store_too() {
    let agent = empty_agent(policy(LONG_ROUND, 0));
    let file = SaveFile::new(empty_folder("shared").join("agent.save")).unwrap();
    let coordinator = ScriptedCoordinator::new(|message: &Message| {
        let stored = file.load().unwrap().unwrap().history(&message.flight).unwrap().unwrap();
        assert!(stored.contains(&Event::Sent(message.clone())));
        agree(message)
    });
    let link = SavingLink { link: &coordinator, agent: &agent, file: &file };
    thread::scope(|scope| {
        for _ in 0..2 {
            scope.spawn(|| (0..20).for_each(|_| file.store(&agent).unwrap()));
        }
        for id in ["A", "B", "C", "D", "E"] {
            agent.lock().request(&flight(id, at(10, 0))).unwrap();
            block_on(negotiate(SEND_TIMEOUT, &link, &mut &agent)).unwrap();
            assert_eq!(state(&agent, id), State::Confirmed(slot(10, 0)));
        }
    });
}

#[test]
fn a_later_run_keeps_the_saved_policy_and_skips_a_flight_that_gave_up() {
    let path = empty_folder("later_run").join("agent.save");
    let first = run_with_policy(&path, policy(100, 0), "A", agree).unwrap();
    assert_eq!(first, State::Confirmed(slot(10, 0)));

    let received = Mutex::new(vec![]);
    let silent = |message: &Message| {
        received.lock().unwrap().push(message.kind.clone());
        vec![]
    };
    let gave_up = State::GaveUp(Reason::NoAnswer);
    assert_eq!(run_with_policy(&path, policy(100, 5), "B", silent).unwrap(), gave_up);
    assert_eq!(received.into_inner().unwrap(), [MessageKind::Request]);

    assert_eq!(run_with_policy(&path, policy(100, 5), "B", agree).unwrap(), gave_up);
}

#[test]
fn a_second_run_is_refused_until_the_first_has_ended() {
    let (path, airport) = (empty_folder("second_run").join("agent.save"), Airport::default());
    assert_eq!(run_and_refuse_another(&path, &path, &airport), State::Confirmed(slot(10, 0)));
    assert_eq!(run(&path, "BA117", nothing).unwrap(), State::Confirmed(slot(10, 0)));
    assert_eq!(airport.bookings(), [("BA117".into(), slot(10, 0))]);
}

#[test]
fn a_file_is_in_use_before_anything_is_stored_in_it() {
    let path = empty_folder("nothing_stored").join("agent.save");
    let _open = SaveFile::new(&path).unwrap();
    assert!(is_in_use(&run(&path, "BA117", nothing).unwrap_err()));
    assert!(!path.exists());

    // Another save in the same folder isn't.
    SaveFile::new(path.with_extension("other")).unwrap();
}

#[test]
fn another_process_keeps_the_file_until_it_is_killed() {
    // The test runs itself again, as the process that's killed. That stops after its first message.
    if let Some(path) = env::var_os("KILL_WITH_SAVE") {
        let stop = |message: &Message| {
            eprintln!("{:?} {}", message.kind, message.number);
            io::stdin().read_exact(&mut [0]).unwrap();
            vec![]
        };
        run(path.as_ref(), "BA117", stop).unwrap();
        return;
    }

    let (path, airport) = (empty_folder("killed").join("agent.save"), Airport::default());
    let mut command = Command::new(env::current_exe().unwrap());
    command.args(["--nocapture", "another_process_keeps"]).env("KILL_WITH_SAVE", &path);
    command.stdin(Stdio::piped()).stdout(Stdio::null()).stderr(Stdio::piped());
    let mut child = command.spawn().unwrap();
    let sent = BufReader::new(child.stderr.as_mut().unwrap()).lines().next();
    assert_eq!(sent.unwrap().unwrap(), "Request 1");
    assert!(is_in_use(&run(&path, "BA117", nothing).unwrap_err()));
    child.kill().unwrap();
    child.wait().unwrap();

    let state = run(&path, "BA117", |message| airport.answer(message)).unwrap();
    assert_eq!(state, State::Confirmed(slot(10, 0)));
    assert_eq!(airport.bookings(), [("BA117".into(), slot(10, 0))]);
    let first = &airport.0.lock().unwrap().received[0];
    assert_eq!((&first.kind, first.number), (&MessageKind::Request, 2));
}

#[test]
fn no_overlap_of_runs_books_a_flight_twice_or_loses_one() {
    let ids = ["AF1", "BA117"];

    // A run takes about 100 ms, so the others start at each stage of it, and after it.
    for gap in [0, 1, 10, 20, 40, 60, 90, 120].map(Duration::from_millis) {
        let (path, airport) = (empty_folder("overlap").join("agent.save"), Airport::default());
        let run_for = |id| run(&path, id, |message| airport.answer(message));
        thread::scope(|scope| {
            for id in [ids, ids].concat() {
                scope.spawn(move || {
                    if let Err(error) = run_for(id) {
                        assert!(is_in_use(&error), "{error}");
                    }
                });
                thread::sleep(gap);
            }
        });

        for id in ids {
            let State::Confirmed(held) = run_for(id).unwrap() else { panic!("{id} has no slot") };
            assert!(airport.bookings().contains(&(id.into(), held)));
        }
    }
}

#[test]
fn a_run_that_panics_or_fails_leaves_the_file_free() {
    let (path, airport) = (empty_folder("ended").join("agent.save"), Airport::default());
    fs::write(&path, "not a save").unwrap();
    assert!(!is_in_use(&run(&path, "BA117", nothing).unwrap_err()));
    fs::remove_file(&path).unwrap();

    thread::scope(|scope| assert!(scope.spawn(|| run(&path, "BA117", nothing)).join().is_err()));

    let state = run(&path, "BA117", |message| airport.answer(message)).unwrap();
    assert_eq!(state, State::Confirmed(slot(10, 0)));
}

/// Returns data/agent.save, which doesn't exist yet, and the links to it in v1 and v2.
fn two_releases(name: &str) -> [PathBuf; 3] {
    let top = empty_folder(name);
    let [data, v1, v2] = ["data", "v1", "v2"].map(|folder| {
        fs::create_dir(top.join(folder)).unwrap();
        top.join(folder).join("agent.save")
    });
    for link in [&v1, &v2] {
        symlink("../data/agent.save", link).unwrap();
    }
    [data, v1, v2]
}

/// Reads the file itself, and not through `SaveFile`.
fn saved_state(path: &Path, id: &str) -> Option<State> {
    Agent::restore(&fs::read(path).unwrap()).unwrap().state(id).unwrap()
}

#[test]
fn two_links_to_one_save_share_it() {
    let ([data, v1, v2], airport) = (two_releases("links"), Airport::default());
    run(&data, "AF1", |message| airport.answer(message)).unwrap();

    let state = run(&v1, "BA117", |message| airport.answer(message)).unwrap();
    assert_eq!(state, State::Confirmed(slot(10, 5)));
    assert_eq!(run(&v2, "BA117", nothing).unwrap(), state);
    assert!(v1.is_symlink() && v2.is_symlink());
    assert_eq!(saved_state(&data, "AF1"), Some(State::Confirmed(slot(10, 0))));
    assert_eq!(saved_state(&data, "BA117"), Some(state));
}

#[test]
fn two_links_share_a_save_that_does_not_exist_yet() {
    let ([data, v1, v2], airport) = (two_releases("links_to_nothing"), Airport::default());
    let state = run_and_refuse_another(&v1, &v2, &airport);
    assert_eq!(state, State::Confirmed(slot(10, 0)));
    assert_eq!(run(&v2, "BA117", nothing).unwrap(), state);
    assert!(v1.is_symlink() && v2.is_symlink());
    assert_eq!(saved_state(&data, "BA117"), Some(state));
}

/// Returns a path of each kind that leads to one save, with the plain one first.
fn paths_to_one_save() -> Vec<PathBuf> {
    let [data, v1, v2] = two_releases("paths");
    let top = data.parent().unwrap().parent().unwrap();
    let link = |name: &str, target: &Path| {
        symlink(target, top.join(name)).unwrap();
        top.join(name)
    };

    // `..` after a link to a folder leads out of the target, and not back to the link's own folder.
    let deep = link("v2/deep", "../v1".as_ref());
    vec![
        data.clone(),
        v1,
        link("absolute", &data),
        link("chain", "absolute".as_ref()),
        link("mixed_chain", &v2),
        link("folder", "data".as_ref()).join("agent.save"),
        deep.join("agent.save"),
        deep.join("../data/agent.save"),
        link("through_folder", "v2/deep/../folder/./agent.save".as_ref()),
    ]
}

#[test]
fn every_path_that_leads_to_one_file_is_the_same_save() {
    for first in 0..paths_to_one_save().len() {
        let paths = paths_to_one_save();
        let links = || paths.iter().map(|path| fs::read_link(path).ok()).collect::<Vec<_>>();
        let links_before = links();

        // Each path has a turn at being the one that makes the file, and then they all add to it.
        let mut ids = vec![];
        for path in paths.iter().cycle().skip(first).take(paths.len()) {
            let file = SaveFile::new(path).unwrap();
            for other in &paths {
                let error = SaveFile::new(other).err();
                assert!(error.is_some_and(|error| is_in_use(&error.into())), "{path:?} {other:?}");
            }

            let mut agent = file.load().unwrap().unwrap_or(Agent::new(&policy(300, 3)).unwrap());
            assert_eq!(agent.flight_ids().unwrap(), ids, "{path:?}");
            let id = format!("F{}", ids.len());
            agent.request(&flight(&id, at(10, 0))).unwrap();
            file.store(&SharedAgent::new(agent)).unwrap();
            assert_eq!(saved_state(&paths[0], &id), Some(State::Queued), "{path:?}");
            assert_eq!(links(), links_before, "{path:?}");
            ids.push(id);
        }
    }
}

#[test]
fn a_link_that_leads_to_no_place_for_a_file_is_an_error_and_stays_a_link() {
    for target in ["agent.save", "missing/agent.save", "missing/../agent.save", "missing/", "."] {
        let path = empty_folder("bad_link").join("agent.save");
        symlink(target, &path).unwrap();
        assert!(!is_in_use(&run(&path, "BA117", nothing).unwrap_err()), "{target}");
        assert!(path.is_symlink());
    }
}

#[test]
fn a_run_keeps_its_save_when_the_link_is_pointed_elsewhere() {
    let [data, v1, _] = two_releases("moved_link");
    let file = SaveFile::new(&v1).unwrap();
    fs::remove_file(&v1).unwrap();
    symlink("../data/other.save", &v1).unwrap();
    file.store(&empty_agent(policy(300, 3))).unwrap();
    assert!(data.exists() && !v1.exists());
}
