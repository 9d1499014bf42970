//! What the tests share: a match to play, and a way to damage its packets.

mod fields;
mod game;

pub use fields::{damage, Field};
pub use game::{clear, unreliable, Game, Line, SLOW};
