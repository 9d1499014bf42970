//! Damaged packets: what's refused, and what comes of damage that can't be seen.

use std::collections::BTreeSet;

use kickabout::client::{Client, Packet};
use kickabout::Rng;
use stet_rollback::{Checksum, Input, Status};

use crate::harness::{clear, damage, unreliable, Field, Field::*, Game};

/// Returns a match of two that has lost every packet of its first ten ticks, and the packet that
/// player 1 would send next.
fn after_an_outage() -> (Game, Packet) {
    let mut game = Game::of_bots(&[12; 2], None, 300, 1).allowing_errors();
    game.play_without(10, |_, _| true);
    let packet = game.clients[1].packet_for(0).unwrap();
    (game, packet)
}

/// Changes the buttons for one frame, if the packet has it.
fn change_buttons(packet: &mut Packet, frame: usize) {
    for input in &mut packet.inputs {
        if input.frame == frame {
            input.buttons ^= 1;
        }
    }
}

/// Returns the players whose games ended differently from this player's.
fn really_differing(game: &Game, seat: usize) -> BTreeSet<usize> {
    let ending = |seat: usize| game.clients[seat].latest.checksum;
    (0..game.clients.len())
        .filter(|&friend| ending(friend) != ending(seat))
        .collect()
}

// Damage that `receive` reports. It still uses a packet's sound parts, if it knows who sent them.

#[test]
fn a_damaged_packet_gives_its_worst_error_and_is_used_only_if_its_sender_is_known() {
    type Change = fn(&mut Packet);
    let stranger: Change = |packet| packet.from = 3;
    let misnamed: Change = |packet| packet.from = 2;
    let no_inputs: Change = |packet| packet.inputs.clear();
    let news: Change = |packet| packet.news.tick = 0;
    let checksum: Change = |packet| packet.checksum = Some(Checksum { frame: 0, value: 0 });
    let too_many: Change = |packet| packet.acknowledged = 5;

    let check = |changes: &[Change], error: &str, acknowledged: usize| {
        let [mut ours, mut theirs] = [0, 1].map(|seat| Client::new(seat, 3, 12).unwrap());
        theirs.tick(0).unwrap();
        let mut packet = theirs.packet_for(0).unwrap();
        changes.iter().for_each(|change| change(&mut packet));
        assert_eq!(ours.receive(&packet).unwrap_err().to_string(), error);
        assert_eq!(ours.packet_for(1).unwrap().acknowledged, acknowledged);
    };
    check(&[stranger], "a packet came from a stranger", 0);
    check(&[misnamed], "a packet has someone else's inputs", 0);
    check(&[misnamed, no_inputs], "a packet's sender may be wrong", 0);
    check(&[news], "a packet's news is damaged", 1);
    check(&[checksum], "a packet's checksum is damaged", 1);
    check(&[news, checksum], "a packet's sender may be wrong", 0);
    let never_sent = "a packet acknowledges inputs that were never sent";
    check(&[news, too_many], never_sent, 1);
}

#[test]
fn a_checksum_that_does_not_match_its_digest_is_refused() {
    for frame in [1 << 30, usize::MAX, 10] {
        let (mut game, mut packet) = after_an_outage();
        packet.checksum = Some(Checksum { frame, value: 0 });
        let answer = game.clients[0].receive(&packet);
        game.finish(clear);
        assert_eq!(
            answer.unwrap_err().to_string(),
            "a packet's checksum is damaged"
        );
        assert!(game.clients[0].disagrees_with.is_empty());
    }
}

#[test]
fn a_packet_cannot_press_the_receivers_own_buttons() {
    let (mut game, mut packet) = after_an_outage();
    packet.from = 0;
    packet.inputs = vec![Input {
        frame: 20,
        player: 0,
        buttons: 31,
    }];
    let answer = game.clients[0].receive(&packet);
    game.finish(clear);
    assert!(answer.is_err());
}

#[test]
fn a_packet_cannot_pass_on_the_inputs_of_someone_who_stays() {
    let (mut game, mut packet) = after_an_outage();
    packet.passed_on = vec![Input {
        frame: 20,
        player: 0,
        buttons: 31,
    }];
    let answer = game.clients[0].receive(&packet);
    game.finish(clear);
    assert!(answer.is_err() && really_differing(&game, 0).is_empty());
}

// Damage that `receive` can't see, since inputs and acknowledgments have no digest.

#[test]
fn inputs_that_were_acknowledged_by_mistake_are_sent_again() {
    let (mut game, mut packet) = after_an_outage();
    packet.acknowledged = 4;
    game.clients[0].receive(&packet).unwrap();
    game.finish(clear);
    assert_eq!(really_differing(&game, 0), [].into());
}

#[test]
fn checksums_expose_an_input_that_was_damaged_on_its_way() {
    let mut game = Game::of_bots(&[12; 4], None, 300, 1);

    // Player 0 gets the wrong buttons for player 1's first frame, and acknowledges them.
    game.play_without(1, |_, _| true);
    let mut packet = game.clients[1].packet_for(0).unwrap();
    change_buttons(&mut packet, 0);
    game.clients[0].receive(&packet).unwrap();
    let reply = game.clients[0].packet_for(1).unwrap();
    game.clients[1].receive(&reply).unwrap();

    game.finish(clear);
    assert_eq!(game.clients[0].disagrees_with, [1, 2, 3].into());
    for client in &game.clients[1..] {
        assert_eq!(client.disagrees_with, [0].into());
    }
}

#[test]
fn a_disagreement_in_the_last_frame_is_spotted() {
    let mut game = Game::of_bots(&[12; 2], None, 300, 1).allowing_errors();
    game.finish(|_, to, packet| {
        if to == 0 {
            change_buttons(packet, 299);
        }
        true
    });

    let (ours, theirs) = (&game.clients[0], &game.clients[1]);
    assert_ne!(ours.latest.world, theirs.latest.world);
    assert_eq!(ours.disagrees_with, [1].into());
    assert_eq!(theirs.disagrees_with, [0].into());
}

#[test]
fn everyone_learns_whom_they_disagree_with_wherever_it_began() {
    const FRAMES: usize = 30;
    let lineups: [&[usize]; 3] = [&[12; 4], &[0, 1, 100], &[4; 2]];
    for limits in lineups {
        for frame in 0..FRAMES {
            for victim in 0..limits.len() {
                let mut game = Game::of_bots(limits, None, FRAMES, frame as u64).allowing_errors();
                game.finish(|_, to, packet| {
                    if to == victim {
                        change_buttons(packet, frame);
                    }
                    true
                });

                assert_eq!(really_differing(&game, victim).len(), limits.len() - 1);
                for (seat, client) in game.clients.iter().enumerate() {
                    assert_eq!(
                        client.disagrees_with,
                        really_differing(&game, seat),
                        "player {seat} of {limits:?}, with frame {frame} damaged for {victim}"
                    );
                }
            }
        }
    }
}

#[test]
fn friends_who_each_took_a_wrong_input_play_on_and_are_told() {
    let (mut game, to_0) = after_an_outage();
    let to_1 = game.clients[0].packet_for(1).unwrap();
    for (to, mut packet) in [(0, to_0), (1, to_1)] {
        change_buttons(&mut packet, 0);
        game.clients[to].receive(&packet).unwrap();
    }

    // Each now resends the real buttons, which conflict, until it sees them acknowledged.
    game.finish(clear);
    assert_eq!(game.clients[0].disagrees_with, [1].into());
    assert_eq!(game.clients[1].disagrees_with, [0].into());
}

// Drawn damage.

const PASSED_ON: [Field; 3] = [PassedOnFrame, PassedOnPlayer, PassedOnButtons];

#[test]
fn no_damage_stops_a_match_or_hides_a_disagreement_once_the_line_clears() {
    let all = [
        From,
        InputFrame,
        InputPlayer,
        InputButtons,
        Acknowledged,
        ChecksumFrame,
        ChecksumValue,
    ];
    let lineups: [&[usize]; 4] = [&[12; 4], &[0, 1, 100], &[4; 2], &[0; 2]];
    for fields in all.chunks(1).chain([&all[..]]) {
        for seed in 0..40 {
            let limits = lineups[seed as usize % lineups.len()];
            let mut game = Game::of_bots(limits, None, 40, seed).allowing_errors();
            let (mut rng, mut hits_left) = (Rng(seed), 100);
            println!("damaging {fields:?}, with seed {seed}");
            game.finish(|_, _, packet| {
                if hits_left > 0 && rng.below(4) == 0 {
                    damage(packet, fields[rng.below(fields.len())], &mut rng);
                    hits_left -= 1;
                }
                true
            });

            for (seat, client) in game.clients.iter().enumerate() {
                assert_eq!(client.disagrees_with, really_differing(&game, seat));
            }
        }
    }
}

#[test]
fn no_damage_changes_a_drop_or_hides_a_disagreement_in_it() {
    let in_news = [
        Tick,
        Silent,
        FirstMissing,
        NewsDigest,
        NoticeGiver,
        NoticeLeaver,
        NoticeFrame,
    ];
    for field in in_news.into_iter().chain(PASSED_ON) {
        for seed in 0..6 {
            // Only player 1 hears player 3, who gives 26 inputs and then stops.
            let mut game = Game::of_bots(&[12; 4], None, 40, seed).allowing_errors();
            game.play_without(60, |from, to| from == 3 && to != 1);
            game.stopped.insert(3);

            let (mut rng, mut hits) = (Rng(seed), 0);
            println!("damaging {field:?}, with seed {seed}");
            game.finish(|_, _, packet| {
                if rng.below(2) == 0 {
                    hits += usize::from(damage(packet, field, &mut rng));
                }
                true
            });
            assert!(hits > 0);

            for (seat, client) in game.clients[..3].iter().enumerate() {
                let drops = [0, 1, 2, 3].map(|player| client.drop_frame(player));
                assert_eq!(drops, [None, None, None, Some(26)]);
                let differing = &really_differing(&game, seat) - &[3].into();
                assert_eq!(client.disagrees_with, differing);
                // Only an input that's passed on can be taken wrongly.
                assert!(differing.is_empty() || PASSED_ON.contains(&field));
            }
        }
    }
}

// Drawn matches in which anything may go wrong at once, and the rules that hold in all of them.

const TROUBLED_FIELDS: [Field; 13] = [
    From,
    InputFrame,
    InputPlayer,
    InputButtons,
    Acknowledged,
    ChecksumFrame,
    ChecksumValue,
    ChecksumDigest,
    Tick,
    IsDeaf,
    FramesConfirmed,
    LastFrame,
    FrameLimit,
];

/// Plays a match until all who stay have finished, and a little longer. It calls `check` with each
/// player who says that they've finished, both before and after each tick.
fn play_troubled_match(seed: u64, check: impl Fn(&Game, usize)) {
    println!("seed {seed}");
    let mut rng = Rng(seed);
    let players = 2 + rng.below(3);
    let scores = [&[Some(1)][..], &[Some(1), Some(2), None]][usize::from(rng.below(4) == 0)];
    let lineup = [(); 4].map(|_| {
        (
            [0, 2, 12, 100][rng.below(4)],
            scores[rng.below(scores.len())],
        )
    });
    let mut game = Game::new(&lineup[..players]).allowing_errors();
    game.length = [94, 95, 96, 100, 200, 200][rng.below(6)];

    let jitter = [[(); 4]; 4].map(|links| links.map(|_| [1, 1, 3, 20][rng.below(4)]));
    game.delays = unreliable(jitter, Rng(!seed));

    let all = TROUBLED_FIELDS.into_iter().chain(PASSED_ON);
    let fields: Vec<_> = all.filter(|_| rng.below(2) == 0).collect();
    let (early_odds, late_odds) = ([20, 200, 5_000][rng.below(3)], [3, 10, 100][rng.below(3)]);
    // Near the first goal, one player's links may fail one after another, so that they're dropped.
    let leaver = (players > 2 && rng.below(3) == 0).then(|| rng.below(players));
    let unheard_after = [(); 4].map(|_| rng.below(40));

    let check_finished = |game: &Game| {
        let finished = (0..players).filter(|&seat| game.has_finished(seat));
        finished.inspect(|&seat| check(game, seat)).count()
    };
    let (mut rounds_near_goal, mut rounds_finished) = (0, 0);
    while rounds_finished < 40 {
        assert!(game.round < 10_000, "the match is stuck");
        game.deliver(|_, to, packet| {
            if Some(packet.from) == leaver && rounds_near_goal > unheard_after[to] {
                return false;
            }
            let odds = match rounds_near_goal {
                0 => early_odds,
                1..100 => late_odds,
                _ => return true,
            };
            for &field in &fields {
                if rng.below(odds) == 0 {
                    damage(packet, field, &mut rng);
                }
            }
            true
        });

        check_finished(&game);
        game.tick_and_send();
        rounds_finished += usize::from(check_finished(&game) == players);
        rounds_near_goal += usize::from(game.clients[0].latest.frames_confirmed > 85);
    }
}

#[test]
fn everyone_finishes_once_sound_packets_flow_again() {
    for seed in 0..500 {
        play_troubled_match(seed, |_, _| {});
    }
}

#[test]
fn whoever_has_finished_has_kept_or_stopped_each_effect_and_starts_no_more() {
    for seed in 500..800 {
        play_troubled_match(seed, |game, seat| {
            let mut running = BTreeSet::new();
            for event in &game.events[seat] {
                let effect = (event.frame, &event.effect);
                match event.status {
                    Status::Tentative => assert!(running.insert(effect)),
                    Status::Confirmed | Status::Canceled => assert!(running.remove(&effect)),
                }
            }
            assert!(running.is_empty(), "{seat} left {running:?} running");
        });
    }
}

#[test]
fn whoever_has_finished_has_every_last_checksum_and_names_just_those_whose_games_differ() {
    for seed in 800..1_300 {
        play_troubled_match(seed, |game, seat| {
            let ours = &game.clients[seat];
            for friend in game.stayers(seat) {
                let theirs = &game.clients[friend];
                if friend == seat || ours.is_dropped() || theirs.is_dropped() {
                    continue;
                }
                let last = theirs.latest.checksum;
                assert_eq!(
                    game.checksums_heard[seat][friend], last,
                    "{seat} lacks {friend}'s last checksum"
                );
                let differs =
                    last != ours.latest.checksum || theirs.latest.outcome != ours.latest.outcome;
                assert_eq!(
                    ours.disagrees_with.contains(&friend),
                    differs,
                    "{seat} is wrong about {friend}"
                );
            }
        });
    }
}
