//! How a match ends, and when a client has finished with it.
//!
//! A client's match ends in one of four ways:
//!
//! - **At the agreed length.** Only the caller knows it. They change from `tick` to `settle` there,
//!   and pass it to `has_finished`.
//! - **With a win,** once the session has confirmed the winning goal and `latest.outcome` is set.
//! - **Cut short,** when a friend's match was won and ours wasn't, so that they give no more inputs.
//!   We then stop giving ours, and tell the others to. The session knows nothing of this.
//! - **With our own drop,** which drops.rs learns of.
//!
//! A win and a cut are the *early ends*. Friends can't foresee them, so `News` carries our
//! `Progress`, and the same rules read ours and theirs.
//!
//! Finishing comes after ending. A client has finished once no effect is left running and, unless
//! it was dropped, comparison.rs has compared each friend's match to its end.

use super::{Client, News};

/// How far a client's match has got, and where it will stop. `News` describes the fields.
#[derive(Clone, Copy)]
pub(super) struct Progress {
    pub frames_confirmed: usize,
    pub last_frame: Option<usize>,
    pub frame_limit: Option<usize>,
}

impl Progress {
    /// Says that the match has been won, or cut short to no more than this many frames.
    fn stops_by(self, frames: usize) -> bool {
        self.last_frame.is_some() || self.frame_limit.is_some_and(|limit| limit <= frames)
    }

    /// Says that the last frame of a match that was won or cut short has been confirmed.
    pub fn has_ended_early(self) -> bool {
        self.stops_by(self.frames_confirmed)
    }
}

impl News {
    pub(super) fn progress(&self) -> Progress {
        Progress {
            frames_confirmed: self.frames_confirmed,
            last_frame: self.last_frame,
            frame_limit: self.frame_limit,
        }
    }
}

impl Client {
    /// Says whether a match of this length has been compared to its end, or to its winning goal,
    /// with every friend who stays. Only then is `disagrees_with` complete. Keep sending for a
    /// while, so that they can finish too. It's also true if we've been dropped, once the next
    /// tick has canceled our effects.
    pub fn has_finished(&self, length: usize) -> bool {
        if self.is_dropped() {
            return self.tentative.is_empty();
        }
        let is_done_playing = if self.progress().has_ended_early() {
            self.tentative.is_empty()
        } else {
            self.latest.frames_confirmed >= length
        };
        let mut friends = self.friends.iter();
        is_done_playing && friends.all(|friend| friend.comparison.is_complete(length))
    }

    pub(super) fn progress(&self) -> Progress {
        Progress {
            frames_confirmed: self.latest.frames_confirmed,
            last_frame: self.latest.outcome.map(|outcome| outcome.last_frame),
            frame_limit: match self.latest.outcome {
                Some(_) => Some(self.own_inputs.len()),
                None => self.cut_short_at,
            },
        }
    }

    /// Says that neither a drop, a win nor a cut rules out another frame.
    pub(super) fn may_play_on(&self) -> bool {
        !self.is_dropped() && !self.progress().stops_by(self.latest.frames_played)
    }

    /// Cuts our match short if a friend's has ended without it, or has been cut short itself. We
    /// all go on to the lowest limit, so that friends whose games agree end in the same frame.
    pub(super) fn follow_endings(&mut self) {
        if self.latest.outcome.is_some() {
            return;
        }
        // Until we've confirmed a friend's last frame, ours may end there too.
        let may_be_ours = |last| last >= self.latest.frames_confirmed;
        let lowest = self
            .friends
            .iter()
            .filter(|friend| !friend.news.last_frame.is_some_and(may_be_ours))
            .filter_map(|friend| friend.news.frame_limit)
            .min();
        if let Some(theirs) = lowest {
            let ours = self.cut_short_at.unwrap_or(self.own_inputs.len());
            self.cut_short_at = Some(ours.min(theirs));
        }
    }
}
