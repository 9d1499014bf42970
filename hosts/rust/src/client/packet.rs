//! What clients send each other, and the digests that show which parts of it were damaged.

use stet_rollback::{Checksum, Input, Notice, MAX_PLAYERS};

use crate::Result;

/// What one client sends another on each tick. It may be lost, repeated, overtaken or damaged.
#[derive(Clone)]
pub struct Packet {
    pub from: usize,
    /// All of the sender's inputs that the receiver hasn't acknowledged.
    pub inputs: Vec<Input>,
    /// The sender has the receiver's inputs for every frame before this one.
    pub acknowledged: usize,
    pub checksum: Option<Checksum>,
    /// A damaged checksum could pass for the last one, or be for a frame that never comes.
    pub checksum_digest: u64,
    pub news: News,
    /// A notice can't be taken back, so one that was damaged could stop the match for good.
    pub news_digest: u64,
    /// Dropped players' inputs, which the receiver needs and hasn't acknowledged.
    pub passed_on: Vec<Input>,
}

/// What a client tells the others so that they can drop a player, or stop waiting for one.
#[derive(Clone, Default)]
pub struct News {
    /// The sender's tick, so that news that was overtaken can be told from the latest.
    pub tick: usize,
    /// The players whom the sender has stopped hearing from, or who have long been deaf.
    pub silent: [bool; MAX_PLAYERS as usize],
    /// The sender has long heard nobody who stays.
    pub is_deaf: bool,
    /// The first frame for which the sender lacks each player's input.
    pub first_missing: [usize; MAX_PLAYERS as usize],
    /// Every notice that the sender has, in the order that it took them.
    pub notices: Vec<Notice>,
    pub frames_confirmed: usize,
    /// The frame of the winning goal, if the sender has confirmed one.
    pub last_frame: Option<usize>,
    /// If the sender will give no more inputs, the most frames that anyone's match should have.
    pub frame_limit: Option<usize>,
}

/// Which parts of a packet match their digests.
#[derive(Clone, Copy)]
pub(super) struct Soundness {
    pub news: bool,
    pub checksum: bool,
}

impl Packet {
    /// Fills in the digests, once the other fields are final.
    pub(super) fn seal(&mut self) {
        self.news_digest = self.news.digest(self.from);
        self.checksum_digest = checksum_digest(self.checksum, self.from);
    }

    /// Says which parts are sound. It fails unless the packet is surely from one of the receiver's
    /// friends, and then none of it may be used.
    pub(super) fn check(&self, receiver: usize, players: usize) -> Result<Soundness> {
        if self.from >= players || self.from == receiver {
            return Err("a packet came from a stranger".into());
        }
        let sender = self.from as i64;
        if self.inputs.iter().any(|input| input.player != sender) {
            return Err("a packet has someone else's inputs".into());
        }
        let sound = Soundness {
            news: self.news_digest == self.news.digest(self.from),
            checksum: self.checksum_digest == checksum_digest(self.checksum, self.from),
        };
        // Either digest shows who sent it.
        if !sound.news && !sound.checksum {
            return Err("a packet's sender may be wrong".into());
        }
        Ok(sound)
    }
}

impl News {
    /// Hashes the news and its sender.
    fn digest(&self, from: usize) -> u64 {
        let notices = self
            .notices
            .iter()
            .flat_map(|notice| [notice.giver as usize, notice.leaver as usize, notice.frame]);
        let ending = [self.last_frame, self.frame_limit]
            .into_iter()
            .flat_map(|frame| [usize::from(frame.is_some()), frame.unwrap_or(0)]);
        let numbers = [from, self.tick, self.frames_confirmed]
            .into_iter()
            .chain(self.silent.map(usize::from))
            .chain([usize::from(self.is_deaf)])
            .chain(self.first_missing)
            .chain(notices)
            .chain(ending);
        digest(numbers.map(|number| number as u64))
    }
}

/// Hashes a checksum and its sender.
fn checksum_digest(checksum: Option<Checksum>, from: usize) -> u64 {
    let numbers = checksum
        .iter()
        .flat_map(|sum| [sum.frame as u64, sum.value]);
    digest(numbers.chain([from as u64]))
}

/// Hashes numbers, so that a change to any one of them always shows.
fn digest(numbers: impl Iterator<Item = u64>) -> u64 {
    let mix = |bits: u64| (bits ^ (bits >> 32)).wrapping_mul(0x9e3779b97f4a7c15);
    numbers.fold(0xcbf29ce484222325, |hash, number| mix(mix(hash ^ number)))
}
