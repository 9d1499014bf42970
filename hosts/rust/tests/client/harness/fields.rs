//! Random damage to a chosen field of a packet.

use kickabout::{client::Packet, Rng};

#[derive(Clone, Copy, Debug, PartialEq)]
pub enum Field {
    From,
    InputFrame,
    InputPlayer,
    InputButtons,
    Acknowledged,
    ChecksumFrame,
    ChecksumValue,
    ChecksumDigest,
    Tick,
    Silent,
    IsDeaf,
    FirstMissing,
    NoticeGiver,
    NoticeLeaver,
    NoticeFrame,
    FramesConfirmed,
    LastFrame,
    FrameLimit,
    NewsDigest,
    PassedOnFrame,
    PassedOnPlayer,
    PassedOnButtons,
}

/// Changes a field, and says whether the packet had it.
pub fn damage(packet: &mut Packet, field: Field, rng: &mut Rng) -> bool {
    use Field::*;
    let input = match field {
        // The first is most likely to be taken, since a refusal skips the rest.
        PassedOnFrame | PassedOnPlayer | PassedOnButtons if rng.below(2) == 0 => {
            packet.passed_on.first_mut()
        }
        PassedOnFrame | PassedOnPlayer | PassedOnButtons => one_of(&mut packet.passed_on, rng),
        _ => one_of(&mut packet.inputs, rng),
    };
    let news = &mut packet.news;
    let notice = one_of(&mut news.notices, rng);
    match (field, input, notice, &mut packet.checksum) {
        (From, ..) => garble(&mut packet.from, rng),
        (InputFrame | PassedOnFrame, Some(input), ..) => garble(&mut input.frame, rng),
        (InputPlayer | PassedOnPlayer, Some(input), ..) => input.player ^= mask(rng) as i64,
        (InputButtons | PassedOnButtons, Some(input), ..) => {
            // There are five buttons, and any other bit is refused.
            let width = [5, 5, 8][rng.below(3)];
            input.buttons ^= 1 << rng.below(width);
        }
        (Acknowledged, ..) => garble(&mut packet.acknowledged, rng),
        (ChecksumFrame, .., Some(checksum)) => garble(&mut checksum.frame, rng),
        (ChecksumValue, .., Some(checksum)) => checksum.value ^= 1 << rng.below(64),
        (ChecksumDigest, ..) => packet.checksum_digest ^= 1 << rng.below(64),
        (Tick, ..) => garble(&mut news.tick, rng),
        (Silent, ..) => news.silent[rng.below(4)] ^= true,
        (IsDeaf, ..) => news.is_deaf ^= true,
        (FirstMissing, ..) => garble(&mut news.first_missing[rng.below(4)], rng),
        (NoticeGiver, _, Some(notice), _) => notice.giver ^= mask(rng) as i64,
        (NoticeLeaver, _, Some(notice), _) => notice.leaver ^= mask(rng) as i64,
        (NoticeFrame, _, Some(notice), _) => garble(&mut notice.frame, rng),
        (FramesConfirmed, ..) => garble(&mut news.frames_confirmed, rng),
        // An ending that's made up is put near the first goal, where it's plausible.
        (LastFrame, ..) => garble(news.last_frame.get_or_insert(90), rng),
        (FrameLimit, ..) => garble(news.frame_limit.get_or_insert(90), rng),
        (NewsDigest, ..) => packet.news_digest ^= 1 << rng.below(64),
        _ => return false,
    }
    true
}

fn one_of<'a, T>(items: &'a mut [T], rng: &mut Rng) -> Option<&'a mut T> {
    items.get_mut(rng.below(items.len().max(1)))
}

/// Raises a number a little, or flips some of its bits.
fn garble(number: &mut usize, rng: &mut Rng) {
    if rng.below(3) == 0 {
        *number = number.wrapping_add(1 + rng.below(3));
    } else {
        *number ^= mask(rng);
    }
}

/// Returns some bits to flip. They're usually low, since a value that's nearly right does most harm.
fn mask(rng: &mut Rng) -> usize {
    match rng.below(5) {
        0 | 1 => 1 + rng.below(3),
        2 | 3 => 1 << rng.below(7),
        _ => 1 << rng.below(64),
    }
}
