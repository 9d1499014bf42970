//! One player's end of a match. This is the part that a real client would copy.

use std::collections::BTreeSet;
use stet_rollback::{Checksum, Effect, Input, Session, Status, Update, Verdict, BUTTON_KICK};

use crate::Result;

/// What one client sends another on each tick. It may be lost, repeated, overtaken or damaged.
#[derive(Clone)]
pub struct Packet {
    pub from: usize,
    /// All of the sender's inputs that the receiver hasn't acknowledged.
    pub inputs: Vec<Input>,
    /// The sender has the receiver's inputs for every frame before this one.
    pub acknowledged: usize,
    pub checksum: Option<Checksum>,
}

#[derive(Clone, Default)]
struct Friend {
    acknowledged: usize,
    /// Their checksum of a frame that we may not have confirmed yet.
    unchecked: Option<Checksum>,
    /// How many frames the checksums that we've compared with theirs cover.
    frames_compared: usize,
}

pub struct Client {
    seat: usize,
    session: Session,
    own_inputs: Vec<Input>,
    /// `BUTTON_KICK` if it was held during a wait, until the next frame takes it. Otherwise 0.
    unused_kick: u8,
    friends: Vec<Friend>,
    pub latest: Update,
    /// Stands in for the sounds that have been started, and may have to be stopped.
    pub tentative: BTreeSet<(usize, Effect)>,
    pub confirmed: Vec<(usize, Effect)>,
    pub disagrees_with: BTreeSet<usize>,
}

impl Client {
    pub fn new(seat: usize, players: usize, history_limit: usize) -> Result<Client> {
        let mut session = Session::new(players as i64, history_limit)?;
        Ok(Client {
            seat,
            latest: session.settle()?,
            session,
            own_inputs: Vec::new(),
            unused_kick: 0,
            friends: vec![Friend::default(); players],
            tentative: BTreeSet::new(),
            confirmed: Vec::new(),
            disagrees_with: BTreeSet::new(),
        })
    }

    /// Plays a frame with the buttons that are held now, unless the world has to wait. A kick
    /// that a wait leaves unused goes into the next frame that we give buttons for.
    pub fn tick(&mut self, buttons: u8) -> Result<()> {
        // After a wait, this frame's input has already been sent, and mustn't change.
        let frame = self.session.frames_played()?;
        if frame == self.own_inputs.len() {
            let input = Input {
                frame,
                player: self.seat as i64,
                buttons: buttons | self.unused_kick,
            };
            self.session.add_input(&input)?;
            self.own_inputs.push(input);
            self.unused_kick = 0;
        } else {
            self.unused_kick |= buttons & BUTTON_KICK;
        }
        self.latest = self.session.advance()?;
        self.play_effects();
        self.compare_checksums()
    }

    /// Takes the place of `tick` after the last frame, until `has_finished`.
    pub fn settle(&mut self) -> Result<()> {
        self.latest = self.session.settle()?;
        self.play_effects();
        self.compare_checksums()
    }

    /// Says whether a match of this length has been compared with every friend's, to its end. Only
    /// then is `disagrees_with` complete. Keep sending for a while, so that they can finish too.
    pub fn has_finished(&self, frames: usize) -> bool {
        self.friends
            .iter()
            .enumerate()
            .all(|(seat, friend)| seat == self.seat || friend.frames_compared >= frames)
    }

    pub fn packet_for(&self, friend: usize) -> Result<Packet> {
        Ok(Packet {
            from: self.seat,
            inputs: self.own_inputs[self.friends[friend].acknowledged..].to_vec(),
            acknowledged: self.session.first_missing(friend as i64)?,
            checksum: self.latest.checksum,
        })
    }

    /// An error means that the packet was damaged, or that an earlier one was. The match can go on.
    pub fn receive(&mut self, packet: &Packet) -> Result<()> {
        let friend = self
            .friends
            .get_mut(packet.from)
            .filter(|_| packet.from != self.seat)
            .ok_or("a packet came from a stranger")?;
        if packet
            .inputs
            .iter()
            .any(|input| input.player != packet.from as i64)
        {
            return Err("a packet has someone else's inputs".into());
        }

        // A friend who took a wrong input may repeat a bad part in every packet, until the other
        // parts get through. So those are used first, and the errors come afterward.
        let sent = self.own_inputs.len();
        // This may go back, which costs a resend, and undoes one that was too high.
        friend.acknowledged = packet.acknowledged.min(sent);
        // Nobody can have confirmed a frame before we sent our input for it.
        let checksum = packet.checksum.filter(|checksum| checksum.frame < sent);
        // The older one is kept, since a friend's newest might always be ahead of us.
        friend.unchecked = friend.unchecked.or(checksum);
        for input in &packet.inputs {
            self.session.add_input(input)?;
        }

        if packet.acknowledged > sent {
            return Err("a packet acknowledges inputs that were never sent".into());
        }
        if checksum != packet.checksum {
            return Err("a packet confirms inputs that were never sent".into());
        }
        Ok(())
    }

    fn play_effects(&mut self) {
        for event in &self.latest.events {
            let sound = (event.frame, event.effect.clone());
            match event.status {
                Status::Tentative => assert!(self.tentative.insert(sound)),
                Status::Canceled => assert!(self.tentative.remove(&sound)),
                Status::Confirmed => {
                    assert!(self.tentative.remove(&sound));
                    self.confirmed.push(sound);
                }
            }
        }
    }

    fn compare_checksums(&mut self) -> Result<()> {
        for (seat, friend) in self.friends.iter_mut().enumerate() {
            let Some(checksum) = friend.unchecked.take() else {
                continue;
            };
            match self.session.compare(&checksum)? {
                Verdict::Agrees => {}
                Verdict::Disagrees => _ = self.disagrees_with.insert(seat),
                Verdict::TooSoon => {
                    friend.unchecked = Some(checksum);
                    continue;
                }
            }
            friend.frames_compared = friend.frames_compared.max(checksum.frame + 1);
        }
        Ok(())
    }
}
