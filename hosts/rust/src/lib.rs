//! A small caller of the library, in which bots play a match over a simulated network.

pub mod bot;
pub mod client;
pub mod network;

use std::collections::BTreeSet;

use bot::Bot;
use client::Client;
use network::{Conditions, Network};

pub type Result<T> = std::result::Result<T, Box<dyn std::error::Error>>;

/// Has `cargo test` run the README's examples.
#[cfg(doctest)]
#[doc = include_str!("../../../README.md")]
struct Readme;

pub struct Match {
    pub clients: Vec<Client>,
    pub network: Network,
    /// The seats of the clients that are no longer running.
    pub stopped: BTreeSet<usize>,
    bots: Vec<Bot>,
    frames: usize,
}

impl Match {
    /// There's a player for each of `history_limits`.
    pub fn new(
        history_limits: &[usize],
        frames: usize,
        conditions: Conditions,
        seed: u64,
    ) -> Result<Match> {
        let seats = 0..history_limits.len();
        let new_client = |seat| Client::new(seat, history_limits.len(), history_limits[seat]);
        Ok(Match {
            clients: seats.clone().map(new_client).collect::<Result<_>>()?,
            network: Network::new(conditions, seed),
            stopped: BTreeSet::new(),
            bots: seats.map(|seat| Bot::new(seat, seed)).collect(),
            frames,
        })
    }

    /// Says that every client that's still running has finished, which comes after its match ends.
    pub fn is_over(&self) -> bool {
        let mut clients = self.clients.iter().enumerate();
        clients
            .all(|(seat, client)| self.stopped.contains(&seat) || client.has_finished(self.frames))
    }

    pub fn tick(&mut self) -> Result<()> {
        for (to, packet) in self.network.tick() {
            if !self.stopped.contains(&to) {
                self.clients[to].receive(&packet)?;
            }
        }
        self.play()
    }

    /// Does the rest of a tick, once its packets have been delivered.
    pub fn play(&mut self) -> Result<()> {
        for (seat, client) in self.clients.iter_mut().enumerate() {
            if self.stopped.contains(&seat) {
                continue;
            }
            if client.latest.frames_played < self.frames {
                client.tick(self.bots[seat].buttons(&client.latest.world))?;
            } else {
                client.settle()?;
            }
            for friend in (0..self.bots.len()).filter(|&friend| friend != seat) {
                self.network.send(friend, client.packet_for(friend)?);
            }
        }
        Ok(())
    }
}

/// A linear congruential generator, which is random enough for bots and lost packets.
pub struct Rng(pub u64);

impl Rng {
    pub fn below(&mut self, limit: usize) -> usize {
        self.0 = self
            .0
            .wrapping_mul(6364136223846793005)
            .wrapping_add(1442695040888963407);
        (self.0 >> 33) as usize % limit
    }
}
