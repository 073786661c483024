#!/bin/sh
# Builds the crate, and runs the Rust caller's tests and its demo. It runs in the package's folder.
set -e

stet build --lib rust slots.stet -o dist/rust
export CARGO_TARGET_DIR=dist/target
cargo test --offline --quiet --manifest-path hosts/rust/Cargo.toml
cargo run --offline --quiet --manifest-path hosts/rust/Cargo.toml > dist/demo.txt
diff -u hosts/rust/tests/demo.txt dist/demo.txt
