//! Starting, keeping and stopping effects. A real client would play its sounds here.

use stet_rollback::{Event, Status};

use super::Client;

impl Client {
    /// Acts on the latest update's events.
    pub(super) fn play_effects(&mut self) {
        for event in &self.latest.events {
            let sound = (event.frame, event.effect.clone());
            match event.status {
                Status::Tentative => assert!(self.tentative.insert(sound)),
                Status::Canceled => assert!(self.tentative.remove(&sound)),
                Status::Confirmed => {
                    assert!(self.tentative.remove(&sound));
                    self.confirmed.push(sound);
                }
            }
        }
    }

    /// Takes the place of the session's update once we've been dropped or have ended early. It
    /// cancels the effects that are running, since their frames will never be confirmed.
    pub(super) fn cancel_effects(&mut self) {
        let canceled = self.tentative.iter().map(|(frame, effect)| Event {
            frame: *frame,
            effect: effect.clone(),
            status: Status::Canceled,
        });
        self.latest.events = canceled.collect();
        self.latest.frames_replayed = 0;
        self.latest.waiting_for.clear();
        self.play_effects();
    }
}
