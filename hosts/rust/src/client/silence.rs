//! The client's clock, and judging from it who has gone silent. All times are in our own ticks.

use super::Client;

/// A player is dropped once all the others have heard nothing from them for this many ticks, or
/// only that they're deaf. A player is deaf once they've heard nobody for as long.
const PATIENCE: usize = 180;

/// A friend is in touch while the gaps between their packets are no more than this many ticks.
const LONGEST_GAP: usize = 30;

/// When we've heard from one friend.
#[derive(Default)]
pub(super) struct Contact {
    /// When their latest packet came.
    heard_at: usize,
    /// When their first packet after a long gap came.
    back_at: usize,
    /// When their first news of being deaf came, if they still are.
    deaf_at: Option<usize>,
}

impl Contact {
    pub fn note_packet(&mut self, now: usize) {
        if self.gap(now) > LONGEST_GAP {
            self.back_at = now;
        }
        self.heard_at = now;
    }

    pub fn note_deafness(&mut self, is_deaf: bool, now: usize) {
        self.deaf_at = is_deaf.then_some(self.deaf_at.unwrap_or(now));
    }

    fn gap(&self, now: usize) -> usize {
        now - self.heard_at
    }

    /// News that they're deaf counts as hearing nothing. We don't act on it at once, since after an
    /// outage that cut everyone off, it keeps coming from a friend on a slow link who can hear again.
    fn is_lost(&self, now: usize) -> bool {
        self.gap(now) > PATIENCE || self.deaf_at.is_some_and(|at| now - at > PATIENCE)
    }

    /// Says that they're in touch, and have been for a while.
    fn is_steady(&self, now: usize) -> bool {
        self.gap(now) <= LONGEST_GAP && now - self.back_at > LONGEST_GAP
    }
}

impl Client {
    /// Counts a tick.
    pub(super) fn run_clock(&mut self) {
        self.ticks += 1;
        // While we're cut off ourselves, a friend may hear again without our knowing.
        if self.has_heard_nobody_for(LONGEST_GAP) {
            for friend in &mut self.friends {
                friend.contact.deaf_at = None;
            }
        }
    }

    /// Says that we've lost contact with this friend, though we do hear the others. After an outage
    /// that cut everyone off, whoever came back a moment late would otherwise be dropped.
    pub(super) fn is_silent(&self, seat: usize) -> bool {
        self.friends.iter().all(|friend| {
            if friend.seat == seat {
                friend.contact.is_lost(self.ticks)
            } else {
                friend.contact.is_steady(self.ticks)
            }
        })
    }

    pub(super) fn is_deaf(&self) -> bool {
        self.has_heard_nobody_for(PATIENCE)
    }

    fn has_heard_nobody_for(&self, ticks: usize) -> bool {
        self.friends
            .iter()
            .all(|friend| friend.contact.gap(self.ticks) > ticks)
    }
}
