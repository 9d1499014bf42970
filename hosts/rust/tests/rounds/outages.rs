//! Matches in which packets are lost or late, but never damaged.

use crate::game::{Game, Line};

/// Plays to the end, checks that these players agree and dropped just the others, and returns
/// their checksum.
fn finish_with(game: &mut Game, stayers: &[usize], line: impl Line) -> u64 {
    game.finish(stayers, line);
    let checksum = game.clients[stayers[0]].latest.checksum.unwrap();
    for &seat in stayers {
        let client = &game.clients[seat];
        assert_eq!(game.stayers(seat), stayers);
        assert_eq!(client.latest.frames_confirmed, game.length);
        assert_eq!(client.latest.checksum, Some(checksum));
        assert!(client.tentative.is_empty() && client.disagrees_with.is_empty());
    }
    checksum.value
}

#[test]
fn a_friend_who_is_heard_but_hears_nobody_is_dropped() {
    let mut game = Game::new(&[(12, None); 4]);
    game.play_until(1_000, |round, to, _| round < 600 || to != 3);
    for client in &game.clients[..3] {
        assert_eq!(client.drop_frame(3), Some(612));
        assert!(client.latest.frames_played > 624);
    }
    let checksum = finish_with(&mut game, &[0, 1, 2], |_, to, _| to != 3);
    assert_eq!(checksum, 1886399362749224995);

    // They learn of it as soon as they hear anyone.
    game.play_round(|_, _, _| true);
    assert_eq!(game.clients[3].drop_frame(3), Some(612));
    assert!(game.has_finished(3));
}

#[test]
fn a_short_deafness_a_dead_link_and_an_outage_for_everyone_drop_nobody() {
    let check = |delay: usize, last: usize, is_dead: fn(usize, usize) -> bool| {
        let mut game = Game::new(&[(12, None); 4]);
        game.delays = Box::new(move |_, _| vec![delay]);
        let checksum = finish_with(&mut game, &[0, 1, 2, 3], |round, to, packet| {
            !((600..=last).contains(&round) && is_dead(packet.from, to))
        });
        assert_eq!(checksum, 15108789477147105734);
    };
    check(1, 769, |_, to| to == 3);
    check(1, 1_199, |from, to| matches!((from, to), (0, 3) | (3, 0)));
    check(1, 1_199, |_, _| true);
    check(40, 1_199, |_, _| true);
}
