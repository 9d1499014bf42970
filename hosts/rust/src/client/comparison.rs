//! Comparing each friend's checksums and ending with ours, to fill in `disagrees_with`.

use stet_rollback::{Checksum, Verdict};

use super::Client;
use crate::Result;

/// How much of one friend's match we've compared with ours.
#[derive(Default)]
pub(super) struct Comparison {
    /// Their checksum of a frame that we may not have confirmed yet.
    unchecked: Option<Checksum>,
    /// How many frames the checksums that we've compared with theirs cover.
    frames_compared: usize,
    /// How many frames their match had, if it ended early. This lags behind their news until
    /// `compare_endings` has run, so that we can't finish on an ending that it hasn't seen.
    early_length: Option<usize>,
}

impl Comparison {
    /// Keeps a checksum to compare. An older one stays, since a friend's newest might always be
    /// ahead of us.
    pub fn offer(&mut self, checksum: Option<Checksum>) {
        self.unchecked = self.unchecked.or(checksum);
    }

    pub fn is_complete(&self, agreed_length: usize) -> bool {
        self.frames_compared >= agreed_length
            || self
                .early_length
                .is_some_and(|length| self.frames_compared >= length)
    }
}

impl Client {
    /// Spots a friend whose match ended where ours didn't, or didn't end where ours did. With
    /// different winning scores, the checksums needn't show that.
    pub(super) fn compare_endings(&mut self) {
        let ours = self.progress();
        for friend in &mut self.friends {
            let theirs = friend.news.progress();
            let can_tell = theirs.has_ended_early()
                && theirs.frames_confirmed <= ours.frames_confirmed
                || ours.has_ended_early() && ours.frames_confirmed <= theirs.frames_confirmed;
            let differs = theirs.frames_confirmed != ours.frames_confirmed
                || theirs.last_frame != ours.last_frame;
            if can_tell && differs {
                self.disagrees_with.insert(friend.seat);
            }
            friend.comparison.early_length =
                theirs.has_ended_early().then_some(theirs.frames_confirmed);
        }
    }

    pub(super) fn compare_checksums(&mut self) -> Result<()> {
        let has_ended_early = self.progress().has_ended_early();
        for friend in &mut self.friends {
            let comparison = &mut friend.comparison;
            let Some(checksum) = comparison.unchecked.take() else {
                continue;
            };
            match self.session.compare(&checksum)? {
                Verdict::Agrees => {}
                Verdict::TooSoon if !has_ended_early => {
                    comparison.unchecked = Some(checksum);
                    continue;
                }
                // The session doesn't know when a match has been cut short.
                Verdict::Disagrees | Verdict::TooSoon => {
                    self.disagrees_with.insert(friend.seat);
                }
            }
            comparison.frames_compared = comparison.frames_compared.max(checksum.frame + 1);
        }
        Ok(())
    }
}
