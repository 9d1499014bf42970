//! Matches with a winning score.

use kickabout::client::{Client, Packet};
use kickabout::{network::Conditions, Match};
use stet_rollback::*;

const SLOW: Conditions = Conditions {
    delay: 5,
    jitter: 6,
    loss_percent: 20,
};

const ONE_NIL: Outcome = Outcome {
    winner: Team::Left,
    score: Score { left: 1, right: 0 },
    last_frame: 94,
};

fn first_to(goals: i64, limits: &[usize], length: usize, seed: u64) -> Match {
    let mut game = Match::new(limits, length, SLOW, seed).unwrap();
    for (seat, client) in game.clients.iter_mut().enumerate() {
        *client = Client::with_winning_score(seat, limits.len(), limits[seat], goals).unwrap();
    }
    game
}

/// Runs a tick in which player 0 charges at the goal and the others run out of the way. It shows
/// `damage` each packet and its receiver.
fn charge(game: &mut Match, length: usize, damage: impl Fn(usize, &mut Packet)) {
    for (to, mut packet) in game.network.tick() {
        damage(to, &mut packet);
        _ = game.clients[to].receive(&packet);
    }
    let players = game.clients.len();
    for (seat, client) in game.clients.iter_mut().enumerate() {
        let buttons = if seat == 0 {
            BUTTON_RIGHT | BUTTON_KICK
        } else {
            BUTTON_UP
        };
        if client.latest.frames_played < length {
            client.tick(buttons).unwrap();
        } else {
            client.settle().unwrap();
        }
        for friend in (0..players).filter(|&friend| friend != seat) {
            game.network
                .send(friend, client.packet_for(friend).unwrap());
        }
    }
}

fn finish(game: &mut Match, mut tick: impl FnMut(&mut Match)) {
    for _ in 0..20_000 {
        tick(game);
        if game.is_over() {
            return;
        }
    }
    panic!("the match is stuck");
}

#[test]
fn clients_finish_at_the_winning_goal() {
    for limits in [[0, 0], [12, 12], [0, 100]] {
        for (seed, length) in (0..).zip([3_600, 100, 95].repeat(4)) {
            let mut game = first_to(1, &limits, length, seed);
            finish(&mut game, |game| charge(game, length, |_, _| {}));
            for client in &game.clients {
                assert_eq!(client.latest.outcome, Some(ONE_NIL));
                assert_eq!(client.latest.frames_confirmed, 95);
                assert_eq!(client.latest.checksum.unwrap().value, 14975544139407024971);
                assert!(client.tentative.is_empty() && client.disagrees_with.is_empty());
            }
        }
    }
}

#[test]
fn there_is_no_result_if_the_length_runs_out_first() {
    for limits in [[0, 0], [12, 12]] {
        let mut game = first_to(1, &limits, 94, 1);
        finish(&mut game, |game| charge(game, 94, |_, _| {}));
        for client in &game.clients {
            assert_eq!(client.latest.outcome, None);
            assert_eq!(client.latest.frames_confirmed, 94);
            assert_eq!(client.latest.world.score, Score { left: 0, right: 0 });
            assert!(client.disagrees_with.is_empty());
        }
    }
}

#[test]
fn a_winner_has_not_finished_until_the_last_checksum_is_compared() {
    let mut game = first_to(1, &[12; 2], 3_600, 1);
    for _ in 0..1_000 {
        charge(&mut game, 3_600, |_, packet| {
            packet.checksum.take_if(|checksum| checksum.frame == 94);
        });
    }
    for client in &game.clients {
        assert!(client.latest.outcome.is_some() && !client.has_finished(3_600));
    }
    finish(&mut game, |game| charge(game, 3_600, |_, _| {}));
}

#[test]
fn bots_on_a_slow_connection_get_the_same_result() {
    let lineups: [&[usize]; 3] = [&[12; 4], &[1, 8, 100], &[30; 2]];
    for limits in lineups {
        for seed in 0..3 {
            let mut game = first_to(2, limits, 1_000_000, seed);
            finish(&mut game, |game| game.tick().unwrap());

            let first = &game.clients[0];
            let Outcome {
                winner,
                score,
                last_frame,
            } = first.latest.outcome.unwrap();
            assert_eq!(score.left.max(score.right), 2);
            assert_eq!(
                first.confirmed.last(),
                Some(&(last_frame, Effect::Goal(winner)))
            );
            for client in &game.clients {
                assert_eq!(client.latest.outcome, first.latest.outcome);
                assert_eq!(client.confirmed, first.confirmed);
                assert!(client.tentative.is_empty() && client.disagrees_with.is_empty());
            }
        }
    }
}

#[test]
fn a_friend_can_go_unheard_from_any_tick_and_keeps_only_a_result_that_stands() {
    let (mut kept, mut taken_away) = (0, 0);
    for tick in 60..160 {
        let mut game = first_to(1, &[12; 3], 3_600, tick);
        let mut had_a_result = false;
        for now in 0..600 {
            if now == tick {
                game.network.dead_links = [(2, 0), (2, 1)].into();
            }
            charge(&mut game, 3_600, |_, _| {});
            had_a_result |= game.clients[2].latest.outcome.is_some();
        }

        assert!(game.is_over());
        for client in &game.clients[..2] {
            assert_eq!(client.latest.outcome, Some(ONE_NIL));
            assert!(client.tentative.is_empty() && client.disagrees_with.is_empty());
        }
        let stands = game.clients[2].drop_frame(2).unwrap() > 94;
        assert_eq!(game.clients[2].latest.outcome, stands.then_some(ONE_NIL));
        kept += usize::from(stands);
        taken_away += usize::from(had_a_result && !stands);
    }
    assert!(kept > 0 && taken_away > 0);
}

#[test]
fn friends_whose_games_end_in_different_frames_all_finish_and_are_told() {
    let lineups: [&[usize]; 4] = [&[0; 2], &[12; 2], &[12; 3], &[0, 1, 100]];
    for limits in lineups {
        // Player 1 takes player 0 to have started this many frames late, or never.
        for (seed, delay) in (0..).zip([1, 3, 20, 3_600]) {
            let mut game = first_to(1, limits, 3_600, seed);
            let damage = |to, packet: &mut Packet| {
                for input in &mut packet.inputs {
                    if to == 1 && input.player == 0 && input.frame < delay {
                        input.buttons = 0;
                    }
                }
            };
            finish(&mut game, |game| charge(game, 3_600, damage));

            for (seat, client) in game.clients.iter().enumerate() {
                let others = (0..limits.len()).filter(|&friend| (friend == 1) != (seat == 1));
                assert_eq!(client.disagrees_with, others.collect());
                assert_eq!(client.latest.outcome == Some(ONE_NIL), seat != 1);
            }
        }
    }
}

#[test]
fn a_friend_who_was_given_a_higher_winning_score_finishes_and_is_told() {
    for limit in [0, 12] {
        let mut game = first_to(1, &[limit; 2], 3_600, 1);
        game.clients[1] = Client::with_winning_score(1, 2, limit, 2).unwrap();
        finish(&mut game, |game| charge(game, 3_600, |_, _| {}));
        assert_eq!(game.clients[1].latest.outcome, None);
        assert_eq!(game.clients[1].disagrees_with, [0].into());
        assert_eq!(game.clients[0].disagrees_with, [1].into());
    }
}

#[test]
fn damage_cannot_end_a_match_early() {
    let mut game = first_to(1, &[12; 2], 3_600, 1);
    for _ in 0..60 {
        charge(&mut game, 3_600, |_, packet| {
            packet.news.last_frame = Some(0)
        });
        assert!(!game.clients[0].has_finished(3_600));
    }
    finish(&mut game, |game| charge(game, 3_600, |_, _| {}));
    for client in &game.clients {
        assert!(client.latest.outcome == Some(ONE_NIL) && client.disagrees_with.is_empty());
    }
}
