//! Matches in which packets are damaged on their way.

use std::collections::BTreeSet;

use kickabout::client::{Client, Packet};
use kickabout::{network::Conditions, Match, Rng};
use stet_rollback::{Checksum, Input};

const SLOW: Conditions = Conditions {
    delay: 5,
    jitter: 6,
    loss_percent: 20,
};

/// Plays to the end, showing `damage` each packet and its receiver. A refused packet is dropped.
fn finish(game: &mut Match, mut damage: impl FnMut(usize, &mut Packet)) {
    for _ in 0..5_000 {
        for (to, mut packet) in game.network.tick() {
            damage(to, &mut packet);
            _ = game.clients[to].receive(&packet);
        }
        game.play().unwrap();
        if game.is_over() {
            return;
        }
    }
    panic!("the match is stuck");
}

/// Changes the buttons for one frame, if the packet has it.
fn change_buttons(packet: &mut Packet, frame: usize) {
    for input in &mut packet.inputs {
        if input.frame == frame {
            input.buttons ^= 1;
        }
    }
}

#[test]
fn a_disagreement_in_the_last_frame_is_spotted() {
    let mut game = Match::new(&[12; 2], 300, SLOW, 1).unwrap();
    finish(&mut game, |to, packet| {
        if to == 0 {
            change_buttons(packet, 299);
        }
    });

    let (ours, theirs) = (&game.clients[0], &game.clients[1]);
    assert_ne!(ours.latest.world, theirs.latest.world);
    assert_eq!(ours.disagrees_with, [1].into());
    assert_eq!(theirs.disagrees_with, [0].into());
}

/// Returns the players whose games ended differently from this player's.
fn really_differing(game: &Match, seat: usize) -> BTreeSet<usize> {
    let ending = |seat: usize| game.clients[seat].latest.checksum;
    (0..game.clients.len())
        .filter(|&friend| ending(friend) != ending(seat))
        .collect()
}

#[test]
fn everyone_learns_whom_they_disagree_with_wherever_it_began() {
    const FRAMES: usize = 30;
    let lineups: [&[usize]; 3] = [&[12; 4], &[0, 1, 100], &[4; 2]];
    for limits in lineups {
        for frame in 0..FRAMES {
            for victim in 0..limits.len() {
                let mut game = Match::new(limits, FRAMES, SLOW, frame as u64).unwrap();
                finish(&mut game, |to, packet| {
                    if to == victim {
                        change_buttons(packet, frame);
                    }
                });

                assert_eq!(really_differing(&game, victim).len(), limits.len() - 1);
                for (seat, client) in game.clients.iter().enumerate() {
                    assert_eq!(
                        client.disagrees_with,
                        really_differing(&game, seat),
                        "player {seat} of {limits:?}, with frame {frame} damaged for {victim}"
                    );
                }
            }
        }
    }
}

/// Returns a match of two that has lost every packet of its first ten ticks, and the packet that
/// player 1 would send next.
fn after_an_outage() -> (Match, Packet) {
    let mut game = Match::new(&[12; 2], 300, SLOW, 1).unwrap();
    game.network.conditions.loss_percent = 100;
    for _ in 0..10 {
        game.tick().unwrap();
    }
    game.network.conditions = SLOW;
    let packet = game.clients[1].packet_for(0).unwrap();
    (game, packet)
}

#[test]
fn inputs_that_were_acknowledged_by_mistake_are_sent_again() {
    let (mut game, mut packet) = after_an_outage();
    packet.acknowledged = 4;
    game.clients[0].receive(&packet).unwrap();
    finish(&mut game, |_, _| {});
    assert_eq!(really_differing(&game, 0), [].into());
}

#[test]
fn a_checksum_of_a_frame_that_cannot_be_confirmed_yet_is_refused() {
    for frame in [1 << 30, usize::MAX, 10] {
        let (mut game, mut packet) = after_an_outage();
        packet.checksum = Some(Checksum { frame, value: 0 });
        let answer = game.clients[0].receive(&packet);
        finish(&mut game, |_, _| {});
        assert!(answer.is_err() && game.clients[0].disagrees_with.is_empty());
    }
}

#[test]
fn a_packet_cannot_press_the_receivers_own_buttons() {
    let (mut game, mut packet) = after_an_outage();
    packet.from = 0;
    packet.inputs = vec![Input {
        frame: 20,
        player: 0,
        buttons: 31,
    }];
    let answer = game.clients[0].receive(&packet);
    finish(&mut game, |_, _| {});
    assert!(answer.is_err());
}

#[test]
fn friends_who_each_took_a_wrong_input_play_on_and_are_told() {
    let (mut game, to_0) = after_an_outage();
    let to_1 = game.clients[0].packet_for(1).unwrap();
    for (to, mut packet) in [(0, to_0), (1, to_1)] {
        change_buttons(&mut packet, 0);
        game.clients[to].receive(&packet).unwrap();
    }

    // Each now resends the real buttons, which conflict, until it sees them acknowledged.
    finish(&mut game, |_, _| {});
    assert_eq!(game.clients[0].disagrees_with, [1].into());
    assert_eq!(game.clients[1].disagrees_with, [0].into());
}

#[derive(Clone, Copy, Debug, PartialEq)]
enum Field {
    From,
    Frame,
    Player,
    Buttons,
    Acknowledged,
    ChecksumFrame,
    ChecksumValue,
}

/// Flips a bit of the field. It's usually a low one, since a value that's nearly right does most harm.
fn flip_a_bit(packet: &mut Packet, field: Field, rng: &mut Rng) {
    let width = [2, 6, 6, 64][rng.below(4)];
    let bit = 1u64 << rng.below(width);
    let at = rng.below(packet.inputs.len().max(1));
    match (field, packet.inputs.get_mut(at), &mut packet.checksum) {
        (Field::From, _, _) => packet.from ^= bit as usize,
        (Field::Frame, Some(input), _) => input.frame ^= bit as usize,
        (Field::Player, Some(input), _) => input.player ^= bit as i64,
        (Field::Buttons, Some(input), _) => input.buttons ^= bit as u8,
        (Field::Acknowledged, _, _) => packet.acknowledged ^= bit as usize,
        (Field::ChecksumFrame, _, Some(checksum)) => checksum.frame ^= bit as usize,
        (Field::ChecksumValue, _, Some(checksum)) => checksum.value ^= bit,
        _ => {} // This packet has no such field.
    }
}

#[test]
fn no_damage_stops_a_match_or_hides_a_disagreement_once_the_line_clears() {
    use Field::*;
    let all = [
        From,
        Frame,
        Player,
        Buttons,
        Acknowledged,
        ChecksumFrame,
        ChecksumValue,
    ];
    let lineups: [&[usize]; 4] = [&[12; 4], &[0, 1, 100], &[4; 2], &[0; 2]];
    for fields in all.chunks(1).chain([&all[..]]) {
        for seed in 0..40 {
            let limits = lineups[seed as usize % lineups.len()];
            let mut game = Match::new(limits, 40, SLOW, seed).unwrap();
            let (mut rng, mut flips_left) = (Rng(seed), 100);
            println!("damaging {fields:?}, with seed {seed}");
            finish(&mut game, |_, packet| {
                if flips_left > 0 && rng.below(4) == 0 {
                    flip_a_bit(packet, fields[rng.below(fields.len())], &mut rng);
                    flips_left -= 1;
                }
            });

            for (seat, client) in game.clients.iter().enumerate() {
                assert_eq!(client.disagrees_with, really_differing(&game, seat));
            }
        }
    }
}

/// Flips a bit in one of the fields that a drop uses, and says whether the packet had that field.
fn damage_a_drop(packet: &mut Packet, field: usize, rng: &mut Rng) -> bool {
    let width = [2, 6, 6, 64][rng.below(4)];
    let bit = 1usize << rng.below(width);
    let news = &mut packet.news;
    let (seat, at) = (rng.below(4), rng.below(news.notices.len().max(1)));
    match (
        field,
        news.notices.get_mut(at),
        packet.passed_on.first_mut(),
    ) {
        (0, _, _) => news.tick ^= bit,
        (1, _, _) => news.silent[seat] ^= true,
        (2, _, _) => news.first_missing[seat] ^= bit,
        (3, _, _) => packet.news_digest ^= bit as u64,
        (4, Some(notice), _) => notice.giver ^= bit as i64,
        (5, Some(notice), _) => notice.leaver ^= bit as i64,
        (6, Some(notice), _) => notice.frame ^= bit,
        (7, _, Some(input)) => input.frame ^= bit,
        (8, _, Some(input)) => input.player ^= bit as i64,
        (9, _, Some(input)) => input.buttons ^= bit as u8,
        _ => return false,
    }
    true
}

#[test]
fn no_damage_changes_a_drop_or_hides_a_disagreement_in_it() {
    for field in 0..10 {
        for seed in 0..6 {
            // Only player 1 hears player 3, who gives 26 inputs and then stops.
            let mut game = Match::new(&[12; 4], 40, SLOW, seed).unwrap();
            game.network.dead_links = [(3, 0), (3, 2)].into();
            for _ in 0..60 {
                game.tick().unwrap();
            }
            game.stopped.insert(3);

            let (mut rng, mut flips) = (Rng(seed), 0);
            println!("damaging field {field}, with seed {seed}");
            finish(&mut game, |_, packet| {
                if rng.below(2) == 0 {
                    flips += usize::from(damage_a_drop(packet, field, &mut rng));
                }
            });
            assert!(flips > 0);

            for (seat, client) in game.clients[..3].iter().enumerate() {
                let drops = [0, 1, 2, 3].map(|player| client.drop_frame(player));
                assert_eq!(drops, [None, None, None, Some(26)]);
                let differing = &really_differing(&game, seat) - &[3].into();
                assert_eq!(client.disagrees_with, differing);
                // Only an input that's passed on can be taken wrongly.
                assert!(differing.is_empty() || field >= 7);
            }
        }
    }
}

#[test]
fn a_packet_cannot_pass_on_the_inputs_of_someone_who_stays() {
    let (mut game, mut packet) = after_an_outage();
    packet.passed_on = vec![Input {
        frame: 20,
        player: 0,
        buttons: 31,
    }];
    let answer = game.clients[0].receive(&packet);
    finish(&mut game, |_, _| {});
    assert!(answer.is_err() && really_differing(&game, 0).is_empty());
}

#[test]
fn a_damaged_packet_gives_its_worst_error_and_is_used_only_if_its_sender_is_known() {
    type Change = fn(&mut Packet);
    let stranger: Change = |packet| packet.from = 3;
    let misnamed: Change = |packet| packet.from = 2;
    let no_inputs: Change = |packet| packet.inputs.clear();
    let news: Change = |packet| packet.news.tick = 0;
    let checksum: Change = |packet| packet.checksum = Some(Checksum { frame: 0, value: 0 });
    let too_many: Change = |packet| packet.acknowledged = 5;

    let check = |changes: &[Change], error: &str, acknowledged: usize| {
        let [mut ours, mut theirs] = [0, 1].map(|seat| Client::new(seat, 3, 12).unwrap());
        theirs.tick(0).unwrap();
        let mut packet = theirs.packet_for(0).unwrap();
        changes.iter().for_each(|change| change(&mut packet));
        assert_eq!(ours.receive(&packet).unwrap_err().to_string(), error);
        assert_eq!(ours.packet_for(1).unwrap().acknowledged, acknowledged);
    };
    check(&[stranger], "a packet came from a stranger", 0);
    check(&[misnamed], "a packet has someone else's inputs", 0);
    check(&[misnamed, no_inputs], "a packet's sender may be wrong", 0);
    check(&[news], "a packet's news is damaged", 1);
    check(&[checksum], "a packet's checksum is damaged", 1);
    check(&[news, checksum], "a packet's sender may be wrong", 0);
    let never_sent = "a packet acknowledges inputs that were never sent";
    check(&[news, too_many], never_sent, 1);
}

#[test]
fn checksums_expose_an_input_that_was_damaged_on_its_way() {
    let mut game = Match::new(&[12; 4], 300, SLOW, 1).unwrap();

    // Player 0 gets the wrong buttons for player 1's first frame, and acknowledges them.
    game.network.conditions.loss_percent = 100;
    game.tick().unwrap();
    let mut packet = game.clients[1].packet_for(0).unwrap();
    change_buttons(&mut packet, 0);
    game.clients[0].receive(&packet).unwrap();
    let reply = game.clients[0].packet_for(1).unwrap();
    game.clients[1].receive(&reply).unwrap();

    game.network.conditions = SLOW;
    while !game.is_over() {
        game.tick().unwrap();
    }
    assert_eq!(game.clients[0].disagrees_with, [1, 2, 3].into());
    for client in &game.clients[1..] {
        assert_eq!(client.disagrees_with, [0].into());
    }
}
