//! Tests of the client, in matches that are played a round at a time.

mod endings;
mod game;
mod outages;
mod play;
mod sample;
mod trouble;
