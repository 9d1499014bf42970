//! Tests of the client. A new one goes in the first of these files that fits it:
//!
//! - sample.rs, if it's about the demo or the sample `Match`.
//! - endings.rs, if it's about where a match ends, its result or when a client has finished, even if
//!   it takes damage or an outage to get there.
//! - damage.rs, if a packet is damaged.
//! - outages.rs, if packets are lost or late, or a friend stops.
//! - play.rs, for the rest.
//!
//! They share harness/, so extend that and don't write another loop. Tests that call the library
//! with no client are in ../api.rs.

mod damage;
mod endings;
mod harness;
mod outages;
mod play;
mod sample;
