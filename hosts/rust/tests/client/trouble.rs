//! Drawn matches in which anything may go wrong, and the rules that have to hold in all of them.

use std::collections::BTreeSet;

use kickabout::{client::Packet, Rng};
use stet_rollback::Status;

use crate::game::{unreliable, Game};

/// Flips a bit, or moves the number a little, since one that's nearly right does most harm.
fn garble(number: &mut usize, rng: &mut Rng) {
    match [0, 0, 2, 7, 64][rng.below(5)] {
        0 => *number = number.wrapping_add(1 + rng.below(3)),
        width => *number ^= 1 << rng.below(width),
    }
}

const FIELDS: usize = 13;

fn damage(packet: &mut Packet, field: usize, rng: &mut Rng) {
    let at = rng.below((packet.inputs.len() + packet.passed_on.len()).max(1));
    let input = packet
        .inputs
        .iter_mut()
        .chain(&mut packet.passed_on)
        .nth(at);
    match (field, input, &mut packet.checksum) {
        (0, Some(input), _) => input.buttons ^= 1 << rng.below(6),
        (1, Some(input), _) => garble(&mut input.frame, rng),
        (2, Some(input), _) => input.player ^= 1 << rng.below(3),
        (3, _, Some(checksum)) => garble(&mut checksum.frame, rng),
        (4, _, Some(checksum)) => checksum.value ^= 1 << rng.below(64),
        (5, _, _) => packet.from ^= 1 + rng.below(4),
        (6, _, _) => garble(&mut packet.acknowledged, rng),
        (7, _, _) => garble(&mut packet.news.tick, rng),
        (8, _, _) => garble(packet.news.last_frame.get_or_insert(90), rng),
        (9, _, _) => packet.news.is_deaf ^= true,
        (10, _, _) => garble(packet.news.frame_limit.get_or_insert(90), rng),
        (11, _, _) => garble(&mut packet.news.frames_confirmed, rng),
        (12, _, _) => packet.checksum_digest ^= 1 << rng.below(64),
        _ => {} // This packet has no such field.
    }
}

/// Plays a match until all who stay have finished, and a little longer. It calls `check` with each
/// player who says that they've finished, both before and after each tick.
fn play_troubled_match(seed: u64, check: impl Fn(&Game, usize)) {
    println!("seed {seed}");
    let mut rng = Rng(seed);
    let players = 2 + rng.below(3);
    let scores = [&[Some(1)][..], &[Some(1), Some(2), None]][usize::from(rng.below(4) == 0)];
    let lineup = [(); 4].map(|_| {
        (
            [0, 2, 12, 100][rng.below(4)],
            scores[rng.below(scores.len())],
        )
    });
    let mut game = Game::new(&lineup[..players]).allowing_errors();
    game.length = [94, 95, 96, 100, 200, 200][rng.below(6)];

    let jitter = [[(); 4]; 4].map(|links| links.map(|_| [1, 1, 3, 20][rng.below(4)]));
    game.delays = unreliable(jitter, Rng(!seed));

    let fields: Vec<_> = (0..FIELDS).filter(|_| rng.below(2) == 0).collect();
    let (early_odds, late_odds) = ([20, 200, 5_000][rng.below(3)], [3, 10, 100][rng.below(3)]);
    // Near the first goal, one player's links may fail one after another, so that they're dropped.
    let leaver = (players > 2 && rng.below(3) == 0).then(|| rng.below(players));
    let unheard_after = [(); 4].map(|_| rng.below(40));

    let check_finished = |game: &Game| {
        let finished = (0..players).filter(|&seat| game.has_finished(seat));
        finished.inspect(|&seat| check(game, seat)).count()
    };
    let (mut rounds_near_goal, mut rounds_finished) = (0, 0);
    while rounds_finished < 40 {
        assert!(game.round < 10_000, "the match is stuck");
        game.deliver(|_, to, packet| {
            if Some(packet.from) == leaver && rounds_near_goal > unheard_after[to] {
                return false;
            }
            let odds = match rounds_near_goal {
                0 => early_odds,
                1..100 => late_odds,
                _ => return true,
            };
            for &field in &fields {
                if rng.below(odds) == 0 {
                    damage(packet, field, &mut rng);
                }
            }
            true
        });

        check_finished(&game);
        game.tick_and_send();
        rounds_finished += usize::from(check_finished(&game) == players);
        rounds_near_goal += usize::from(game.clients[0].latest.frames_confirmed > 85);
    }
}

#[test]
fn everyone_finishes_once_sound_packets_flow_again() {
    for seed in 0..500 {
        play_troubled_match(seed, |_, _| {});
    }
}

#[test]
fn whoever_has_finished_has_kept_or_stopped_each_effect_and_starts_no_more() {
    for seed in 500..800 {
        play_troubled_match(seed, |game, seat| {
            let mut running = BTreeSet::new();
            for event in &game.events[seat] {
                let effect = (event.frame, &event.effect);
                match event.status {
                    Status::Tentative => assert!(running.insert(effect)),
                    Status::Confirmed | Status::Canceled => assert!(running.remove(&effect)),
                }
            }
            assert!(running.is_empty(), "{seat} left {running:?} running");
        });
    }
}

#[test]
fn whoever_has_finished_has_every_last_checksum_and_names_just_those_whose_games_differ() {
    for seed in 800..1_300 {
        play_troubled_match(seed, |game, seat| {
            let ours = &game.clients[seat];
            for friend in game.stayers(seat) {
                let theirs = &game.clients[friend];
                if friend == seat || ours.is_dropped() || theirs.is_dropped() {
                    continue;
                }
                let last = theirs.latest.checksum;
                assert_eq!(
                    game.checksums_heard[seat][friend], last,
                    "{seat} lacks {friend}'s last checksum"
                );
                let differs =
                    last != ours.latest.checksum || theirs.latest.outcome != ours.latest.outcome;
                assert_eq!(
                    ours.disagrees_with.contains(&friend),
                    differs,
                    "{seat} is wrong about {friend}"
                );
            }
        });
    }
}
