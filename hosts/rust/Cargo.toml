[package]
name = "flight_ops"
version = "0.1.0"
edition = "2021"

[dependencies]
stet_slots = { path = "../../dist/rust" }
