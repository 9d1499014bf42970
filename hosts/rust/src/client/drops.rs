//! Dropping a player: giving and taking notices, and passing on the leaver's inputs.

use stet_rollback::{stet::Error::Failed, BadNotice, Input, Notice, MAX_PLAYERS};

use super::Client;
use crate::Result;

impl Client {
    /// Returns the first frame that's played without this player, if they've been dropped.
    pub fn drop_frame(&self, seat: usize) -> Option<usize> {
        self.drop_frames[seat]
    }

    /// Says whether we've heard that the others dropped us. There's no way back, and whatever we
    /// confirmed from our `drop_frame` on is void. A result that came of it is taken away.
    pub fn is_dropped(&self) -> bool {
        self.drop_frame(self.seat).is_some()
    }

    /// Gives notice on the first friend whom we should give up on, unless the session can't.
    pub(super) fn give_any_notice(&mut self) -> Result<()> {
        let mut seats = self.friends.iter().map(|friend| friend.seat);
        let Some(leaver) = seats.find(|&seat| self.should_give_up_on(seat)) else {
            return Ok(());
        };
        match self.session.give_notice(self.seat as i64, leaver as i64) {
            Err(Failed(BadNotice::OneAtATime | BadNotice::OnlyTwoLeft)) => Ok(()),
            notice => self.take_notice(notice?),
        }
    }

    /// Says that another friend has given notice on this one, or that we all find them silent.
    fn should_give_up_on(&self, leaver: usize) -> bool {
        let others = || self.friends.iter().filter(|friend| friend.seat != leaver);
        let has_given_notice = |giver: usize| {
            let players = (giver as i64, leaver as i64);
            self.notices
                .iter()
                .any(|notice| (notice.giver, notice.leaver) == players)
        };
        others().any(|friend| has_given_notice(friend.seat))
            || self.is_silent(leaver) && others().all(|friend| friend.news.silent[leaver])
    }

    pub(super) fn take_notices(&mut self, notices: &[Notice]) -> Result<()> {
        for &notice in notices {
            self.take_notice(notice)?;
        }
        Ok(())
    }

    fn take_notice(&mut self, notice: Notice) -> Result<()> {
        if self.is_dropped() || self.notices.contains(&notice) {
            return Ok(());
        }
        match self.session.add_notice(&notice) {
            // We went on hearing the others, and confirmed frames that they play without us.
            Err(Failed(BadNotice::TooLate(drop))) if drop.player == self.seat as i64 => {
                self.drop_frames[self.seat] = Some(drop.frame);
                self.latest.outcome = None;
                // A friend needs it to accept the inputs that we now pass on.
                self.notices.push(notice);
                return Ok(());
            }
            added => added?,
        }
        self.notices.push(notice);
        for (drop_frame, seat) in self.drop_frames.iter_mut().zip(0..) {
            *drop_frame = self.session.drop_frame(seat)?;
        }
        // This also forgets a leaver's checksums, which may be of frames with themselves in.
        self.friends
            .retain(|friend| self.drop_frames[friend.seat].is_none());
        Ok(())
    }

    /// Returns the leavers' inputs that a friend needs, given the first that they lack of each.
    pub(super) fn inputs_to_pass_on(
        &self,
        first_missing: &[usize; MAX_PLAYERS as usize],
    ) -> Result<Vec<Input>> {
        let mut inputs = Vec::new();
        for (seat, &drop_frame) in self.drop_frames.iter().enumerate() {
            let Some(drop_frame) = drop_frame else {
                continue;
            };
            for frame in first_missing[seat]..drop_frame {
                match self.session.input(frame, seat as i64)? {
                    Some(input) => inputs.push(input),
                    None => break,
                }
            }
        }
        Ok(inputs)
    }

    /// The packet's own notices have been taken first, so we know of any drop that its sender does.
    pub(super) fn take_passed_on(&mut self, inputs: &[Input]) -> Result<()> {
        for input in inputs {
            let drop_frame = self.session.drop_frame(input.player)?;
            if drop_frame.is_none_or(|frame| input.frame >= frame) {
                return Err("a packet passes on an input that no drop needs".into());
            }
            self.session.add_input(input)?;
        }
        Ok(())
    }
}
