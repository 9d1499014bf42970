//! A bad connection, simulated so that a seed repeats it exactly.

use std::collections::{BTreeMap, BTreeSet};

use crate::{client::Packet, Rng};

#[derive(Clone, Copy)]
pub struct Conditions {
    /// The fewest ticks that a packet takes, beyond the one in which it's sent.
    pub delay: usize,
    /// The most ticks that it may take on top of that.
    pub jitter: usize,
    pub loss_percent: usize,
}

pub struct Network {
    pub conditions: Conditions,
    /// The senders and receivers between whom every packet is lost.
    pub dead_links: BTreeSet<(usize, usize)>,
    rng: Rng,
    now: usize,
    in_flight: BTreeMap<usize, Vec<(usize, Packet)>>,
}

impl Network {
    pub fn new(conditions: Conditions, seed: u64) -> Network {
        Network {
            conditions,
            dead_links: BTreeSet::new(),
            rng: Rng(seed),
            now: 0,
            in_flight: BTreeMap::new(),
        }
    }

    pub fn send(&mut self, to: usize, packet: Packet) {
        if self.dead_links.contains(&(packet.from, to)) {
            return;
        }
        let copies = if self.rng.below(20) == 0 { 2 } else { 1 };
        for _ in 0..copies {
            if self.rng.below(100) >= self.conditions.loss_percent {
                let delay = self.conditions.delay + self.rng.below(self.conditions.jitter + 1);
                self.in_flight
                    .entry(self.now + 1 + delay)
                    .or_default()
                    .push((to, packet.clone()));
            }
        }
    }

    /// Moves on a tick, and returns the packets that arrive, each with its receiver.
    pub fn tick(&mut self) -> Vec<(usize, Packet)> {
        self.now += 1;
        self.in_flight.remove(&self.now).unwrap_or_default()
    }
}
