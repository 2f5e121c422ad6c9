#!/bin/sh
# Builds the crate, runs the Rust caller's tests, and then tries a large registry.
set -e

stet build --lib rust lookalike.stet -o dist/rust
cd hosts/rust
cargo test --offline --quiet
cargo run --offline --quiet --release --example scale 300000
