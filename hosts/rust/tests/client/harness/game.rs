//! A match between clients, in which a test decides what becomes of each packet.
//!
//! In each round, the packets that are due arrive, and then each client ticks and sends to the
//! others. Unless a test says otherwise, player 0 charges at the goal and scores in frame 94, the
//! others run out of the way, and every packet takes one round.

use std::cmp::max_by_key;
use std::collections::{BTreeMap, BTreeSet};

use kickabout::client::{Client, Packet};
use kickabout::{bot::Bot, network::Conditions, Rng};
use stet_rollback::*;

pub const SLOW: Conditions = Conditions {
    delay: 5,
    jitter: 6,
    loss_percent: 20,
};

/// Is given the round, the receiver and a packet that's due. It may damage the packet, and says
/// whether it arrives.
pub trait Line: FnMut(usize, usize, &mut Packet) -> bool {}
impl<F: FnMut(usize, usize, &mut Packet) -> bool> Line for F {}

/// The `Line` on which every packet arrives whole.
pub fn clear(_round: usize, _to: usize, _packet: &mut Packet) -> bool {
    true
}

/// Returns how many rounds each copy of a packet takes, given its sender and receiver.
type Delays = Box<dyn FnMut(usize, usize) -> Vec<usize>>;

/// Loses some packets and repeats others. Each takes up to its link's number of rounds.
pub fn unreliable(longest: [[usize; 4]; 4], mut rng: Rng) -> Delays {
    Box::new(move |from, to| {
        let copies = [0, 1, 1, 1, 2][rng.below(5)];
        (0..copies)
            .map(|_| 1 + rng.below(longest[from][to]))
            .collect()
    })
}

pub struct Game {
    pub clients: Vec<Client>,
    pub length: usize,
    pub delays: Delays,
    /// The seats of the clients that don't tick, send or receive.
    pub stopped: BTreeSet<usize>,
    pub round: usize,
    /// A match that hasn't finished by this round is stuck.
    pub round_limit: usize,
    /// Every event that each client has reported.
    pub events: Vec<Vec<Event>>,
    /// The latest checksum to arrive unchanged, by its receiver and then its real sender.
    pub checksums_heard: Vec<Vec<Option<Checksum>>>,
    bots: Option<Vec<Bot>>,
    allows_errors: bool,
    dead_links: BTreeSet<(usize, usize)>,
    in_flight: BTreeMap<usize, Vec<(usize, Packet)>>,
}

impl Game {
    /// There's a player for each history limit and winning score.
    pub fn new(players: &[(usize, Option<i64>)]) -> Game {
        let join = |(seat, &(limit, goals))| match goals {
            Some(goals) => Client::with_winning_score(seat, players.len(), limit, goals).unwrap(),
            None => Client::new(seat, players.len(), limit).unwrap(),
        };
        Game {
            clients: players.iter().enumerate().map(join).collect(),
            length: 3_600,
            delays: Box::new(|_, _| vec![1]),
            stopped: BTreeSet::new(),
            round: 0,
            round_limit: 5_000,
            events: vec![Vec::new(); players.len()],
            checksums_heard: vec![vec![None; players.len()]; players.len()],
            bots: None,
            allows_errors: false,
            dead_links: BTreeSet::new(),
            in_flight: BTreeMap::new(),
        }
    }

    /// Returns a match on the demo's `SLOW` connection, with a player for each history limit.
    pub fn slow(limits: &[usize], goals: Option<i64>, length: usize, seed: u64) -> Game {
        let players: Vec<_> = limits.iter().map(|&limit| (limit, goals)).collect();
        let mut rng = Rng(seed);
        Game {
            length,
            delays: Box::new(move |_, _| SLOW.draw_delays(&mut rng).collect()),
            ..Game::new(&players)
        }
    }

    /// The same, with the demo's bots pressing the buttons.
    pub fn of_bots(limits: &[usize], goals: Option<i64>, length: usize, seed: u64) -> Game {
        let bots = (0..limits.len()).map(|seat| Bot::new(seat, seed));
        Game {
            bots: Some(bots.collect()),
            ..Game::slow(limits, goals, length, seed)
        }
    }

    /// Is for a test that damages packets. In any other, an error from `receive` fails the test.
    pub fn allowing_errors(mut self) -> Game {
        self.allows_errors = true;
        self
    }

    pub fn play_round(&mut self, line: impl Line) {
        self.deliver(line);
        self.tick_and_send();
    }

    pub fn play_until(&mut self, round: usize, mut line: impl Line) {
        while self.round < round {
            self.play_round(&mut line);
        }
    }

    pub fn play_for(&mut self, rounds: usize) {
        self.play_until(self.round + rounds, clear);
    }

    /// Plays some rounds, and loses each packet that's sent in them for which `is_dead(from, to)`.
    /// Those that were already on their way still arrive.
    pub fn play_without(&mut self, rounds: usize, is_dead: impl Fn(usize, usize) -> bool) {
        let links = (0..4).flat_map(|from| (0..4).map(move |to| (from, to)));
        self.dead_links = links.filter(|&(from, to)| is_dead(from, to)).collect();
        self.play_for(rounds);
        self.dead_links.clear();
    }

    /// Plays until everyone who hasn't stopped has finished.
    pub fn finish(&mut self, line: impl Line) {
        let seats = BTreeSet::from_iter(0..self.clients.len());
        self.finish_for(&Vec::from_iter(&seats - &self.stopped), line);
    }

    /// Plays until these players have finished.
    pub fn finish_for(&mut self, seats: &[usize], mut line: impl Line) {
        while !seats.iter().all(|&seat| self.has_finished(seat)) {
            assert!(self.round < self.round_limit, "the match is stuck");
            self.play_round(&mut line);
        }
    }

    /// Plays the first half of a round.
    pub fn deliver(&mut self, mut line: impl Line) {
        let round = self.round;
        for (to, mut packet) in self.in_flight.remove(&round).unwrap_or_default() {
            let (from, checksum) = (packet.from, packet.checksum);
            if self.stopped.contains(&to) || !line(round, to, &mut packet) {
                continue;
            }
            if let Err(error) = self.clients[to].receive(&packet) {
                assert!(self.allows_errors, "round {round}, {from} to {to}: {error}");
            }
            if (packet.from, packet.checksum) == (from, checksum) {
                let heard = &mut self.checksums_heard[to][from];
                *heard = max_by_key(*heard, checksum, |sum| sum.map(|sum| sum.frame));
            }
        }
    }

    /// Plays the second half of a round.
    pub fn tick_and_send(&mut self) {
        let players = self.clients.len();
        for (seat, client) in self.clients.iter_mut().enumerate() {
            if self.stopped.contains(&seat) {
                continue;
            }
            if client.latest.frames_played < self.length {
                let buttons = match &mut self.bots {
                    Some(bots) => bots[seat].buttons(&client.latest.world),
                    None if seat == 0 => BUTTON_RIGHT | BUTTON_KICK,
                    None => BUTTON_UP,
                };
                client.tick(buttons).unwrap();
            } else {
                client.settle().unwrap();
            }
            self.events[seat].extend_from_slice(&client.latest.events);
            for to in (0..players).filter(|&to| to != seat) {
                let packet = client.packet_for(to).unwrap();
                if self.dead_links.contains(&(seat, to)) {
                    continue;
                }
                for delay in (self.delays)(seat, to) {
                    let due = self.in_flight.entry(self.round + delay).or_default();
                    due.push((to, packet.clone()));
                }
            }
        }
        self.round += 1;
    }

    pub fn has_finished(&self, seat: usize) -> bool {
        self.clients[seat].has_finished(self.length)
    }

    /// Returns the players who haven't been dropped, as far as this one knows.
    pub fn stayers(&self, seat: usize) -> Vec<usize> {
        (0..self.clients.len())
            .filter(|&player| self.clients[seat].drop_frame(player).is_none())
            .collect()
    }

    /// Checks that these players have finished a whole match, agree on all of it and dropped just
    /// the others. It returns their checksum.
    pub fn assert_agreed(&self, stayers: &[usize]) -> u64 {
        let first = &self.clients[stayers[0]];
        let outcome = first.latest.outcome;
        let frames = outcome.map_or(self.length, |outcome| outcome.last_frame + 1);
        for &seat in stayers {
            let client = &self.clients[seat];
            assert!(self.has_finished(seat));
            assert_eq!(client.latest.frames_confirmed, frames);
            assert_eq!(client.latest.world, first.latest.world);
            assert_eq!(client.latest.checksum, first.latest.checksum);
            assert_eq!(client.latest.outcome, outcome);
            assert_eq!(client.confirmed, first.confirmed);
            assert!(client.tentative.is_empty() && client.disagrees_with.is_empty());
            assert_eq!(self.stayers(seat), stayers);
            for player in 0..self.clients.len() {
                assert_eq!(client.drop_frame(player), first.drop_frame(player));
            }
        }
        first.latest.checksum.unwrap().value
    }

    /// Checks that there were goals, and that player 0 kept an effect for each one.
    pub fn assert_goals_were_kept(&self) {
        let client = &self.clients[0];
        let kept = [Team::Left, Team::Right].map(|team| {
            let effects = client.confirmed.iter().map(|(_, effect)| effect);
            effects
                .filter(|&effect| *effect == Effect::Goal(team))
                .count()
        });
        let Score { left, right } = client.latest.world.score;
        assert_eq!(kept, [left, right]);
        assert!(left + right > 0, "the match was too dull to test anything");
    }
}
