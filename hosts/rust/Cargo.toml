[package]
name = "kickabout"
version = "0.1.0"
edition = "2021"

[dependencies]
stet_rollback = { path = "../../dist/rust" }

# The tests play hours of frames, and take over a minute without this.
[profile.test]
opt-level = 1
