//! A bad connection, simulated so that a seed repeats it exactly.

use std::collections::{BTreeMap, BTreeSet};

use crate::{client::Packet, Rng};

#[derive(Clone, Copy)]
pub struct Conditions {
    /// The fewest ticks that a packet takes, beyond the one in which it's sent.
    pub delay: usize,
    /// The most ticks that it may take on top of that.
    pub jitter: usize,
    pub loss_percent: usize,
}

impl Conditions {
    /// Draws what becomes of one packet, as the ticks that each copy of it takes to arrive.
    pub fn draw_delays(self, rng: &mut Rng) -> impl Iterator<Item = usize> + '_ {
        let copies = if rng.below(20) == 0 { 2 } else { 1 };
        (0..copies).filter_map(move |_| {
            let arrives = rng.below(100) >= self.loss_percent;
            arrives.then(|| 1 + self.delay + rng.below(self.jitter + 1))
        })
    }
}

pub struct Network {
    pub conditions: Conditions,
    /// The senders and receivers between whom every packet is lost.
    pub dead_links: BTreeSet<(usize, usize)>,
    rng: Rng,
    now: usize,
    in_flight: BTreeMap<usize, Vec<(usize, Packet)>>,
}

impl Network {
    pub fn new(conditions: Conditions, seed: u64) -> Network {
        Network {
            conditions,
            dead_links: BTreeSet::new(),
            rng: Rng(seed),
            now: 0,
            in_flight: BTreeMap::new(),
        }
    }

    pub fn send(&mut self, to: usize, packet: Packet) {
        if self.dead_links.contains(&(packet.from, to)) {
            return;
        }
        for delay in self.conditions.draw_delays(&mut self.rng) {
            let due = self.in_flight.entry(self.now + delay).or_default();
            due.push((to, packet.clone()));
        }
    }

    /// Moves on a tick, and returns the packets that arrive, each with its receiver.
    pub fn tick(&mut self) -> Vec<(usize, Packet)> {
        self.now += 1;
        self.in_flight.remove(&self.now).unwrap_or_default()
    }
}
