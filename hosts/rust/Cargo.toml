[package]
name = "check-names"
version = "0.1.0"
edition = "2021"

[dependencies]
stet_lookalike = { path = "../../dist/rust" }
