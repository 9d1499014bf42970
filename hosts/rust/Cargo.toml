[package]
name = "kickabout"
version = "0.1.0"
edition = "2021"

[dependencies]
stet_rollback = { path = "../../dist/rust" }
