//! Matches that are played a round at a time, in which a test decides what becomes of each packet.

mod endings;
mod game;
mod outages;
mod trouble;
