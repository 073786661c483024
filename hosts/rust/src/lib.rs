//! The Rust side of a negotiation: an agent that threads can share, and a coordinator to try it on.

mod scripted;
mod shared_agent;

pub use scripted::{reply_to, ScriptedCoordinator};
pub use shared_agent::SharedAgent;
