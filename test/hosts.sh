#!/bin/sh
# Builds the crate, and runs the Rust caller's tests and its demo. It runs in the package's folder.
set -e

stet build --lib rust slots.stet -o dist/rust
export CARGO_TARGET_DIR=dist/target

# README.md's example runs among the tests, and leaves its save in the crate's folder. Its second
# run goes on from that.
rm -f hosts/rust/agent.save*
cargo test --offline --quiet --manifest-path hosts/rust/Cargo.toml
cargo test --offline --quiet --manifest-path hosts/rust/Cargo.toml --doc
rm hosts/rust/agent.save*

cargo run --offline --quiet --manifest-path hosts/rust/Cargo.toml > dist/demo.txt
diff -u hosts/rust/tests/demo.txt dist/demo.txt

# The demo's second run restores the first one's agent, so it has nothing left to negotiate.
rm -f dist/demo.save
for run in first second; do
  cargo run --offline --quiet --manifest-path hosts/rust/Cargo.toml -- dist/demo.save > dist/demo.txt
  diff -u hosts/rust/tests/demo.txt dist/demo.txt
done
