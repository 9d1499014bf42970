//! What we know of one friend, and how the parts of their packets change it.

use stet_rollback::Checksum;

use super::comparison::Comparison;
use super::packet::{News, Soundness};
use super::silence::Contact;
use crate::Result;

/// Another player who hasn't been dropped.
#[derive(Default)]
pub(super) struct Friend {
    pub seat: usize,
    /// They have our inputs for every frame before this one.
    pub acknowledged: usize,
    /// Their latest news, by when it was sent.
    pub news: News,
    pub contact: Contact,
    pub comparison: Comparison,
}

impl Friend {
    pub fn new(seat: usize) -> Friend {
        Friend {
            seat,
            ..Friend::default()
        }
    }

    pub fn take_acknowledgment(&mut self, acknowledged: usize, sent: usize) -> Result<()> {
        // This may go back, which costs a resend, and undoes one that was too high.
        self.acknowledged = acknowledged.min(sent);
        if acknowledged > sent {
            return Err("a packet acknowledges inputs that were never sent".into());
        }
        Ok(())
    }

    pub fn take_news(&mut self, news: &News, sound: Soundness, now: usize) -> Result<()> {
        if !sound.news {
            return Err("a packet's news is damaged".into());
        }
        if news.tick >= self.news.tick {
            self.news.clone_from(news);
            self.contact.note_deafness(news.is_deaf, now);
        }
        Ok(())
    }

    pub fn take_checksum(&mut self, checksum: Option<Checksum>, sound: Soundness) -> Result<()> {
        if checksum.is_some() && !sound.checksum {
            return Err("a packet's checksum is damaged".into());
        }
        // A checksum needs its news, which says whether the sender's match ended there.
        if sound.news {
            self.comparison.offer(checksum);
        }
        Ok(())
    }
}
