//! The Rust side of a negotiation: an agent that threads can share, and a coordinator to try it on.

mod scripted;
mod shared_agent;

pub use scripted::{reply_to, ScriptedCoordinator};
pub use shared_agent::SharedAgent;

/// Runs the README's example as a test.
#[cfg(doctest)]
#[doc = include_str!("../../../README.md")]
struct Readme;
