//! A match in which player 0 charges at the goal, and the others run out of the way.

use std::cmp::max_by_key;
use std::collections::{BTreeMap, BTreeSet};

use kickabout::client::{Client, Packet};
use kickabout::Rng;
use stet_rollback::*;

/// Is given the round, the receiver and a packet that's due. It may damage the packet, and says
/// whether it arrives.
pub trait Line: FnMut(usize, usize, &mut Packet) -> bool {}
impl<F: FnMut(usize, usize, &mut Packet) -> bool> Line for F {}

/// Returns how many rounds each copy of a packet takes, given its sender and receiver.
type Delays = Box<dyn FnMut(usize, usize) -> Vec<usize>>;

/// Loses some packets and repeats others. Each takes up to its link's number of rounds.
pub fn unreliable(longest: [[usize; 4]; 4], mut rng: Rng) -> Delays {
    Box::new(move |from, to| {
        let copies = [0, 1, 1, 1, 2][rng.below(5)];
        (0..copies)
            .map(|_| 1 + rng.below(longest[from][to]))
            .collect()
    })
}

pub struct Game {
    pub clients: Vec<Client>,
    pub length: usize,
    pub delays: Delays,
    pub round: usize,
    /// The seats of the clients that don't tick, send or receive.
    pub stopped: BTreeSet<usize>,
    /// Every event that each client has reported.
    pub events: Vec<Vec<Event>>,
    /// The latest checksum to arrive unchanged, by its receiver and then its real sender.
    pub checksums_heard: Vec<Vec<Option<Checksum>>>,
    /// Every error that `receive` has given.
    pub errors: Vec<String>,
    in_flight: BTreeMap<usize, Vec<(usize, Packet)>>,
}

impl Game {
    /// There's a player for each history limit and winning score.
    pub fn new(players: &[(usize, Option<i64>)]) -> Game {
        let join = |(seat, &(limit, goals))| match goals {
            Some(goals) => Client::with_winning_score(seat, players.len(), limit, goals).unwrap(),
            None => Client::new(seat, players.len(), limit).unwrap(),
        };
        Game {
            clients: players.iter().enumerate().map(join).collect(),
            length: 3_600,
            delays: Box::new(|_, _| vec![1]),
            round: 0,
            stopped: BTreeSet::new(),
            events: vec![Vec::new(); players.len()],
            checksums_heard: vec![vec![None; players.len()]; players.len()],
            errors: Vec::new(),
            in_flight: BTreeMap::new(),
        }
    }

    pub fn play_round(&mut self, line: impl Line) {
        self.deliver(line);
        self.tick_and_send();
    }

    pub fn deliver(&mut self, mut line: impl Line) {
        for (to, mut packet) in self.in_flight.remove(&self.round).unwrap_or_default() {
            let (from, checksum) = (packet.from, packet.checksum);
            if self.stopped.contains(&to) || !line(self.round, to, &mut packet) {
                continue;
            }
            if let Err(error) = self.clients[to].receive(&packet) {
                self.errors
                    .push(format!("round {}, {from} to {to}: {error}", self.round));
            }
            if (packet.from, packet.checksum) == (from, checksum) {
                let heard = &mut self.checksums_heard[to][from];
                *heard = max_by_key(*heard, checksum, |sum| sum.map(|sum| sum.frame));
            }
        }
    }

    pub fn tick_and_send(&mut self) {
        let players = self.clients.len();
        for (seat, client) in self.clients.iter_mut().enumerate() {
            if self.stopped.contains(&seat) {
                continue;
            }
            if client.latest.frames_played >= self.length {
                client.settle().unwrap();
            } else if seat == 0 {
                client.tick(BUTTON_RIGHT | BUTTON_KICK).unwrap();
            } else {
                client.tick(BUTTON_UP).unwrap();
            }
            self.events[seat].extend_from_slice(&client.latest.events);
            for to in (0..players).filter(|&to| to != seat) {
                for delay in (self.delays)(seat, to) {
                    let due = self.in_flight.entry(self.round + delay).or_default();
                    due.push((to, client.packet_for(to).unwrap()));
                }
            }
        }
        self.round += 1;
    }

    pub fn play_until(&mut self, round: usize, mut line: impl Line) {
        while self.round < round {
            self.play_round(&mut line);
        }
    }

    /// Plays until these players have all finished.
    pub fn finish(&mut self, seats: &[usize], mut line: impl Line) {
        while !seats.iter().all(|&seat| self.has_finished(seat)) {
            assert!(self.round < 20_000, "the match is stuck");
            self.play_round(&mut line);
        }
    }

    pub fn has_finished(&self, seat: usize) -> bool {
        self.clients[seat].has_finished(self.length)
    }

    /// Returns the players who haven't been dropped, as far as this one knows.
    pub fn stayers(&self, seat: usize) -> Vec<usize> {
        (0..self.clients.len())
            .filter(|&player| self.clients[seat].drop_frame(player).is_none())
            .collect()
    }
}
