//! One player's end of a match. This file and the folder client/ are what a real client would copy.
//!
//! On each tick, pass the packets that have come to `receive`, call `tick` or `settle`, and send
//! each friend their `packet_for`. Those calls are here, and each job that they do has a file.

mod comparison; // Finding out whose game differs from ours.
mod drops; // Notices, and passing on a leaver's inputs.
mod effects; // Starting, keeping and stopping sounds.
mod endings; // How a match ends, and `has_finished`.
mod friend; // What we know of each friend.
mod packet; // What's sent, and its digests.
mod silence; // The clock, and who has gone silent.

use std::collections::BTreeSet;

use stet_rollback::{Effect, Input, Notice, Session, Update, BUTTON_KICK};

use crate::Result;
use friend::Friend;
pub use packet::{News, Packet};

pub struct Client {
    seat: usize,
    session: Session,
    own_inputs: Vec<Input>,
    /// `BUTTON_KICK` if it was held during a wait, until the next frame takes it. Otherwise 0.
    unused_kick: u8,
    /// The other players, in order of seat. One who's dropped is removed.
    friends: Vec<Friend>,
    /// The drop frame of each player in the match, including us.
    drop_frames: Vec<Option<usize>>,
    ticks: usize,
    /// Every notice that we have, in the order that we took them.
    notices: Vec<Notice>,
    /// If a friend's match has ended without ours, how many frames ours will have. It may yet fall.
    cut_short_at: Option<usize>,
    /// What the last tick came to, including the world to draw.
    pub latest: Update,
    /// Stands in for the sounds that have been started, and may have to be stopped.
    pub tentative: BTreeSet<(usize, Effect)>,
    /// The effects that have been kept, each with its frame.
    pub confirmed: Vec<(usize, Effect)>,
    /// The seats of the friends whose games have been found to differ from ours.
    pub disagrees_with: BTreeSet<usize>,
}

impl Client {
    /// Joins a match with no winning score. Seats count from 0, and the first tick panics if the
    /// match has no such seat.
    pub fn new(seat: usize, players: usize, history_limit: usize) -> Result<Client> {
        Client::start(seat, players, Session::new(players as i64, history_limit)?)
    }

    /// Joins a match that ends when a team reaches `winning_score`, which everyone has to agree on.
    /// Its result is then in `latest.outcome`.
    pub fn with_winning_score(
        seat: usize,
        players: usize,
        history_limit: usize,
        winning_score: i64,
    ) -> Result<Client> {
        let session = Session::with_winning_score(players as i64, history_limit, winning_score)?;
        Client::start(seat, players, session)
    }

    fn start(seat: usize, players: usize, mut session: Session) -> Result<Client> {
        let others = (0..players).filter(|&other| other != seat);
        Ok(Client {
            seat,
            latest: session.settle()?,
            session,
            own_inputs: Vec::new(),
            unused_kick: 0,
            friends: others.map(Friend::new).collect(),
            drop_frames: vec![None; players],
            ticks: 0,
            notices: Vec::new(),
            cut_short_at: None,
            tentative: BTreeSet::new(),
            confirmed: Vec::new(),
            disagrees_with: BTreeSet::new(),
        })
    }

    /// Plays a frame with the buttons that are held now, unless the world has to wait. A kick
    /// that a wait leaves unused goes into the next frame that we give buttons for.
    pub fn tick(&mut self, buttons: u8) -> Result<()> {
        if !self.may_play_on() {
            return self.settle();
        }
        self.run_clock();
        self.give_any_notice()?;
        self.give_input(buttons)?;
        self.latest = self.session.advance()?;
        self.play_effects();
        self.compare_with_friends()
    }

    /// Takes the place of `tick` once the agreed length has been played, until `has_finished`.
    pub fn settle(&mut self) -> Result<()> {
        if self.is_dropped() {
            self.cancel_effects();
            return Ok(());
        }
        self.run_clock();
        self.give_any_notice()?;
        if self.progress().has_ended_early() {
            self.cancel_effects();
        } else {
            self.latest = self.session.settle()?;
            self.play_effects();
        }
        self.compare_with_friends()
    }

    /// Returns what to send to this friend after a tick.
    pub fn packet_for(&self, friend: usize) -> Result<Packet> {
        let news = self.news()?;
        let mut packet = Packet {
            from: self.seat,
            inputs: Vec::new(),
            acknowledged: self.session.first_missing(friend as i64)?,
            checksum: None,
            checksum_digest: 0,
            news,
            news_digest: 0,
            passed_on: Vec::new(),
        };
        // Someone who has been dropped only needs to hear of it.
        if self.drop_frame(friend).is_none() {
            // Our own seat has no `Friend`, and counts as having nothing.
            let friend = self.friends.iter().find(|other| other.seat == friend);
            let acknowledged = friend.map_or(0, |friend| friend.acknowledged);
            let first_missing = friend.map(|friend| friend.news.first_missing);
            packet.inputs = self.own_inputs[acknowledged..].to_vec();
            packet.checksum = self.latest.checksum;
            packet.passed_on = self.inputs_to_pass_on(&first_missing.unwrap_or_default())?;
        }
        packet.seal();
        Ok(packet)
    }

    /// An error means that the packet was damaged, or that an earlier one was. The match can go on.
    pub fn receive(&mut self, packet: &Packet) -> Result<()> {
        if self.is_dropped() {
            return Ok(());
        }
        let sound = packet.check(self.seat, self.drop_frames.len())?;
        let is_sender = |friend: &&mut Friend| friend.seat == packet.from;
        let Some(friend) = self.friends.iter_mut().find(is_sender) else {
            return Ok(()); // They've been dropped.
        };
        friend.contact.note_packet(self.ticks);

        // A friend who took a wrong input may repeat a bad part in every packet, until the other
        // parts get through. So every part is tried, and only then is the worst error reported.
        let acknowledged = friend.take_acknowledgment(packet.acknowledged, self.own_inputs.len());
        let checksum = friend.take_checksum(packet.checksum, sound);
        let news = friend
            .take_news(&packet.news, sound, self.ticks)
            .and_then(|()| self.take_notices(&packet.news.notices));
        let passed_on = self.take_passed_on(&packet.passed_on);
        let inputs = self.take_inputs(&packet.inputs);
        inputs
            .and(acknowledged)
            .and(checksum)
            .and(news)
            .and(passed_on)
    }

    fn give_input(&mut self, buttons: u8) -> Result<()> {
        // After a wait, this frame's input has already been sent, and mustn't change.
        let frame = self.session.frames_played()?;
        if frame == self.own_inputs.len() {
            let input = Input {
                frame,
                player: self.seat as i64,
                buttons: buttons | self.unused_kick,
            };
            self.session.add_input(&input)?;
            self.own_inputs.push(input);
            self.unused_kick = 0;
        } else {
            self.unused_kick |= buttons & BUTTON_KICK;
        }
        Ok(())
    }

    fn take_inputs(&mut self, inputs: &[Input]) -> Result<()> {
        for input in inputs {
            self.session.add_input(input)?;
        }
        Ok(())
    }

    fn compare_with_friends(&mut self) -> Result<()> {
        self.compare_endings();
        self.follow_endings();
        self.compare_checksums()
    }

    fn news(&self) -> Result<News> {
        let progress = self.progress();
        let mut news = News {
            tick: self.ticks,
            is_deaf: self.is_deaf(),
            notices: self.notices.clone(),
            frames_confirmed: progress.frames_confirmed,
            last_frame: progress.last_frame,
            frame_limit: progress.frame_limit,
            ..News::default()
        };
        for friend in &self.friends {
            news.silent[friend.seat] = self.is_silent(friend.seat);
        }
        for seat in 0..self.drop_frames.len() {
            news.first_missing[seat] = self.session.first_missing(seat as i64)?;
        }
        Ok(news)
    }
}
