//! The Rust side of a negotiation: an agent that threads can share, a file to keep it in, and a
//! coordinator to try it on.

mod save_file;
mod scripted;
mod shared_agent;

pub use save_file::{SaveFile, SavingLink};
pub use scripted::{reply_to, ScriptedCoordinator};
pub use shared_agent::SharedAgent;

/// Runs the README's examples as tests.
#[cfg(doctest)]
#[doc = include_str!("../../../README.md")]
struct Readme;
