//! Packets that are lost or late, and friends who stop, with nothing damaged.

use kickabout::Rng;
use stet_rollback::{Effect, Notice, Status};

use crate::harness::{clear, unreliable, Game};

// Outages that drop nobody.

#[test]
fn everyone_waits_through_an_outage_and_then_plays_on() {
    let mut game = Game::of_bots(&[12; 4], None, 3_600, 7);
    game.play_for(300);
    game.play_without(300, |_, _| true);
    for client in &game.clients {
        assert_eq!(
            client.latest.frames_played,
            client.latest.frames_confirmed + 12
        );
        assert!(!client.latest.waiting_for.is_empty());
    }

    game.finish(clear);
    game.assert_agreed(&[0, 1, 2, 3]);
    game.assert_goals_were_kept();
}

#[test]
fn a_short_outage_and_a_dead_link_drop_nobody() {
    for seed in 0..4 {
        let mut game = Game::of_bots(&[12; 4], None, 3_600, seed);
        game.play_for(600);
        game.play_without(120, |from, to| from == 3 || to == 3);
        game.play_for(1_080);
        game.play_without(600, |from, to| matches!((from, to), (0, 3) | (3, 0)));
        game.finish(clear);
        game.assert_agreed(&[0, 1, 2, 3]);
    }
}

#[test]
fn an_outage_one_tick_too_short_drops_nobody() {
    for seed in 0..40 {
        let players = 3 + seed as usize % 2;
        let mut game = Game::of_bots(&[12; 4][..players], None, 100, seed);
        game.play_for(50);
        game.play_without(179, |from, _| from == 2);
        game.finish(clear);
        game.assert_agreed(&[0, 1, 2, 3][..players]);
    }
}

#[test]
fn an_outage_that_cuts_everyone_off_drops_nobody() {
    for seed in 0..100 {
        let players = 2 + seed as usize % 3;
        let mut game = Game::of_bots(&[12; 4][..players], None, 100, seed);
        game.play_for(50);
        game.play_without(160 + seed as usize, |_, _| true);
        game.finish(clear);
        game.assert_agreed(&[0, 1, 2, 3][..players]);
    }
}

#[test]
fn a_short_deafness_a_dead_link_and_an_outage_for_everyone_drop_nobody() {
    let check = |delay: usize, last: usize, is_dead: fn(usize, usize) -> bool| {
        let mut game = Game::new(&[(12, None); 4]);
        game.delays = Box::new(move |_, _| vec![delay]);
        game.round_limit = 20_000;
        game.finish(|round, to, packet| {
            !((600..=last).contains(&round) && is_dead(packet.from, to))
        });
        assert_eq!(game.assert_agreed(&[0, 1, 2, 3]), 15108789477147105734);
    };
    check(1, 769, |_, to| to == 3);
    check(1, 1_199, |from, to| matches!((from, to), (0, 3) | (3, 0)));
    check(1, 1_199, |_, _| true);
    check(40, 1_199, |_, _| true);
}

#[test]
fn two_outages_for_everyone_in_a_row_do_not_drop_a_friend_on_a_slow_link() {
    let mut game = Game::new(&[(100, None); 4]);
    game.length = 700;
    game.delays = Box::new(|from, _| vec![if from == 3 { 60 } else { 1 }]);
    game.finish(|round, _, _| !matches!(round, 600..900 | 910..1_200));
    game.assert_agreed(&[0, 1, 2, 3]);
}

#[test]
fn news_that_was_long_overtaken_does_not_turn_a_dead_link_into_a_drop() {
    let mut game = Game::of_bots(&[12; 3], None, 100, 1);
    game.play_without(250, |from, to| (from, to) == (2, 1));
    let stale = game.clients[1].packet_for(0).unwrap();
    assert!(stale.news.silent[2]);

    game.play_without(250, |from, to| (from, to) == (2, 0));
    game.clients[0].receive(&stale).unwrap();
    game.tick_and_send();
    game.finish(clear);
    game.assert_agreed(&[0, 1, 2]);
}

// Outages that drop a friend.

fn notices_of(game: &Game, seat: usize) -> Vec<Notice> {
    let friend = (seat + 1) % game.clients.len();
    game.clients[seat].packet_for(friend).unwrap().news.notices
}

#[test]
fn two_play_on_after_two_friends_stop_in_turn() {
    for seed in 0..4 {
        let mut game = Game::of_bots(&[12; 4], None, 3_600, seed);
        game.play_for(600);
        for leaver in [3, 2] {
            game.stopped.insert(leaver);
            game.play_for(180);
            let frozen_at = [0, 1].map(|seat| game.clients[seat].latest.frames_played);
            let notices = notices_of(&game, 0);
            assert!(notices.iter().all(|notice| notice.leaver != leaver as i64));

            game.play_for(120);
            for seat in [0, 1] {
                assert!(game.clients[seat].latest.frames_played > frozen_at[seat] + 24);
            }
            game.play_for(900);
        }
        game.finish(clear);
        game.assert_agreed(&[0, 1]);

        let client = &game.clients[0];
        for leaver in [3, 2] {
            let departure = (
                client.drop_frame(leaver).unwrap(),
                Effect::Departure(leaver as i64),
            );
            assert!(client.confirmed.contains(&departure));
        }
    }
}

#[test]
fn a_friend_can_stop_at_any_tick_from_the_first_to_the_last() {
    let lineups: [&[usize]; 3] = [&[12; 4], &[0, 1, 100], &[0; 4]];
    for limits in lineups {
        for tick in 0..60 {
            let mut game = Game::of_bots(limits, None, 20, tick as u64);
            game.play_for(tick);
            let leaver = tick % limits.len();
            game.stopped.insert(leaver);
            // Long enough for a drop, even if the others could have finished without one.
            game.play_for(300);
            let stayers: Vec<_> = (0..limits.len()).filter(|&seat| seat != leaver).collect();
            game.finish(clear);
            game.assert_agreed(&stayers);
        }
    }
}

#[test]
fn a_friend_who_starts_more_than_180_ticks_late_is_dropped_at_frame_0() {
    let starting_in = |round| {
        let mut game = Game::new(&[(12, None); 3]);
        game.stopped.insert(2);
        game.play_until(round, clear);
        game.stopped.clear();
        game.finish(clear);
        game
    };
    assert_eq!(
        starting_in(180).assert_agreed(&[0, 1, 2]),
        1996570056116229014
    );

    let game = starting_in(181);
    assert_eq!(game.assert_agreed(&[0, 1]), 12550955831374865667);
    for client in &game.clients {
        assert_eq!(client.drop_frame(2), Some(0));
    }
}

#[test]
fn inputs_that_only_one_friend_heard_are_passed_on() {
    let mut game = Game::of_bots(&[100; 4], None, 300, 1);
    game.play_without(80, |from, to| from == 3 && to != 1);
    game.stopped.insert(3);
    game.finish(clear);
    game.assert_agreed(&[0, 1, 2]);
    assert!(game.clients[0].drop_frame(3).unwrap() > 70);
}

#[test]
fn the_world_waits_while_two_friends_are_silent_at_once() {
    let mut game = Game::of_bots(&[12; 4], None, 300, 1);
    game.play_for(50);
    game.stopped = [2, 3].into();
    game.play_for(600);
    assert!(!game.clients[0].latest.waiting_for.is_empty());

    game.stopped = [3].into();
    game.finish(clear);
    game.assert_agreed(&[0, 1, 2]);
}

#[test]
fn a_friend_who_hears_but_is_not_heard_is_dropped_and_says_so() {
    for seed in 0..4 {
        let mut game = Game::of_bots(&[12; 4], None, 3_600, seed);
        game.play_for(600);
        game.play_without(600, |from, _| from == 3);
        assert!(game.clients[3].is_dropped());
        let stopped_at = game.clients[3].latest.frames_played;
        game.finish(clear);
        game.assert_agreed(&[0, 1, 2]);

        let leaver = &game.clients[3];
        assert_eq!(leaver.drop_frame(3), game.clients[0].drop_frame(3));
        assert!(leaver.drop_frame(3).unwrap() < leaver.latest.frames_confirmed);
        assert_eq!(leaver.latest.frames_played, stopped_at);
        assert!(leaver.tentative.is_empty() && leaver.disagrees_with.is_empty());
    }
}

#[test]
fn a_friend_who_is_heard_but_hears_nobody_is_dropped() {
    let mut game = Game::new(&[(12, None); 4]);
    game.play_until(1_000, |round, to, _| round < 600 || to != 3);
    for client in &game.clients[..3] {
        assert_eq!(client.drop_frame(3), Some(612));
        assert!(client.latest.frames_played > 624);
    }
    game.finish_for(&[0, 1, 2], |_, to, _| to != 3);
    assert_eq!(game.assert_agreed(&[0, 1, 2]), 1886399362749224995);

    // They learn of it as soon as they hear anyone.
    game.play_round(clear);
    assert_eq!(game.clients[3].drop_frame(3), Some(612));
    assert!(game.has_finished(3));
}

#[test]
fn a_friend_who_never_hears_again_goes_on_waiting_after_their_drop() {
    let mut game = Game::new(&[(12, None); 3]);
    game.finish_for(&[0, 1], |round, to, _| round < 600 || to != 2);
    assert_eq!(game.assert_agreed(&[0, 1]), 6491199439038132741);
    assert_eq!(game.clients[0].drop_frame(2), Some(612));

    game.play_until(20_000, |_, to, _| to != 2);
    assert_eq!(game.clients[2].latest.frames_confirmed, 599);
    assert_eq!(game.clients[2].latest.waiting_for, [0, 1]);
    assert!(!game.has_finished(2));
}

#[test]
fn a_friend_who_was_cut_off_hears_of_their_drop_from_anyone_and_cancels_their_effects() {
    let mut game = Game::of_bots(&[300; 4], None, 600, 1);
    game.play_without(400, |from, to| from == 3 || to == 3);
    let running = game.clients[3].tentative.len();
    assert!(running > 0 && !game.clients[3].is_dropped());

    let packet = game.clients[1].packet_for(3).unwrap();
    let leaver = &mut game.clients[3];
    leaver.receive(&packet).unwrap();
    assert_eq!(leaver.drop_frame(3), Some(0));
    for expected in [running, 0] {
        leaver.tick(0).unwrap();
        let statuses: Vec<_> = leaver
            .latest
            .events
            .iter()
            .map(|event| event.status)
            .collect();
        assert_eq!(statuses, vec![Status::Canceled; expected]);
    }
    game.finish(clear);
    game.assert_agreed(&[0, 1, 2]);
}

#[test]
fn a_second_leaver_who_missed_the_first_drop_learns_of_their_own() {
    let mut game = Game::of_bots(&[12; 4], None, 600, 1);
    game.play_for(50);
    game.stopped.insert(3);
    game.play_for(150);
    // Player 2 gives notice, and hears nothing more until both drops have been made.
    while notices_of(&game, 2).is_empty() {
        game.play_round(clear);
    }
    game.play_without(30, |_, to| to == 2);
    game.play_without(300, |from, to| from == 2 || to == 2);
    game.finish(clear);
    game.assert_agreed(&[0, 1]);
    assert_eq!(game.clients[2].drop_frame(2), game.clients[0].drop_frame(2));
}

#[test]
fn a_packet_from_a_friend_who_has_just_been_dropped_gives_no_error() {
    let mut game = Game::new(&[(12, None); 4]);
    game.finish_for(&[0, 1, 2], |round, to, packet| {
        !matches!(
            (packet.from, to, round),
            (3, 0, 605..=785) | (3, 1 | 2, 600..=785) | (0 | 2, 1, 786..=787)
        )
    });
    assert_eq!(game.clients[1].drop_frame(3), Some(604));
    assert_eq!(game.assert_agreed(&[0, 1, 2]), 6455341038360895930);
}

// Drawn outages.

/// Returns a short match with drawn histories, in which each link has a delay of its own.
fn short_match(players: usize, longest_delay: usize, rng: &mut Rng) -> Game {
    let lineup = [(); 4].map(|_| ([0, 12, 100][rng.below(3)], None));
    let delays = [[(); 4]; 4].map(|links| links.map(|_| 1 + rng.below(longest_delay)));
    let mut game = Game::new(&lineup[..players]);
    game.length = 500;
    game.round_limit = 20_000;
    game.delays = Box::new(move |from, to| vec![delays[from][to]]);
    game
}

#[test]
fn no_lesser_or_shared_outage_drops_anybody_however_uneven_the_delays() {
    for seed in 0..400 {
        println!("seed {seed}");
        let mut rng = Rng(seed);
        let players = 3 + rng.below(2);
        let mut game = short_match(players, [1, 10, 170][rng.below(3)], &mut rng);
        game.length = 20;
        let one = rng.below(players);
        let other = (one + 1 + rng.below(players - 1)) % players;
        if rng.below(2) == 0 {
            // After an outage, this player's old news goes on arriving when the others' is fresh.
            let slow = 1 + rng.below(175);
            game.delays = Box::new(move |from, _| vec![if from == one { slow } else { 1 }]);
        }

        let (kind, start) = (seed % 4, 200 + rng.below(50));
        let outage = start..start + if kind == 0 { 179 } else { 150 + rng.below(600) };
        // It may let up for a moment, too briefly for news of that to get around.
        let lull_at = start + rng.below(outage.len());
        let lull = lull_at..lull_at + rng.below(2) * rng.below(40);
        game.play_until(outage.end + 600, |round, to, packet| {
            let is_dead = match kind {
                0 => to == one,
                1 => [(one, other), (other, one)].contains(&(packet.from, to)),
                2 => to == one || to == other,
                _ => true,
            };
            !(is_dead && outage.contains(&round)) || lull.contains(&round)
        });
        game.finish(clear);
        game.assert_agreed(&[0, 1, 2, 3][..players]);
    }
}

#[test]
fn the_others_soon_play_on_however_a_friend_is_cut_off_until_two_are_left() {
    for seed in 0..200 {
        println!("seed {seed}");
        let mut rng = Rng(seed);
        let mut game = short_match(2 + rng.below(3), 5, &mut rng);
        let mut stayers = game.stayers(0);
        let mut is_dead = [[false; 4]; 4];
        while stayers.len() > 2 {
            game.play_until(game.round + rng.below(30), |_, to, p| !is_dead[p.from][to]);
            // Sometimes everyone is cut off, and all but the leaver come back.
            game.play_until(game.round + rng.below(2) * rng.below(400), |_, _, _| false);

            // All of the leaver's links fail in one direction, and any of them in the other.
            let leaver = stayers.remove(rng.below(stayers.len()));
            let is_deaf = rng.below(3) > 0;
            for friend in 0..game.clients.len() {
                is_dead[friend][leaver] |= is_deaf || rng.below(3) == 0;
                is_dead[leaver][friend] |= !is_deaf || rng.below(3) == 0;
            }

            let deadline = game.round + 400;
            let mut waiting = stayers.clone();
            while !waiting.is_empty() {
                assert!(game.round < deadline, "the others are still waiting");
                let before: Vec<_> = game.clients.iter().map(|c| c.latest.checksum).collect();
                game.play_round(|_, to, p| !is_dead[p.from][to]);
                waiting.retain(|&seat| {
                    let client = &game.clients[seat];
                    client.drop_frame(leaver).is_none() || client.latest.checksum == before[seat]
                });
            }
        }

        game.play_until(game.round + 600, |_, to, p| {
            to != stayers[0] && !is_dead[p.from][to]
        });
        game.finish_for(&stayers, clear);
        game.assert_agreed(&stayers);
    }
}

#[test]
fn sound_packets_give_no_error_or_alarm_however_they_are_lost_delayed_or_repeated() {
    let drops_known = |game: &Game| -> usize {
        let players = game.clients.len();
        (0..players)
            .map(|seat| players - game.stayers(seat).len())
            .sum()
    };
    let mut drops = 0;
    for seed in 0..200 {
        println!("seed {seed}");
        let mut rng = Rng(seed);
        let players = 3 + rng.below(2);
        let goals = [None, None, Some(1)][rng.below(3)];
        let lineup = [(); 4].map(|_| ([0, 12, 100][rng.below(3)], goals));
        let mut game = Game::new(&lineup[..players]);
        let jitter = [[(); 4]; 4].map(|links| links.map(|_| [1, 3, 20, 250][rng.below(4)]));
        game.delays = unreliable(jitter, Rng(!seed));

        while game.round < 900 {
            // One player goes unheard, deaf, both or neither, and a few other links fail too.
            let (one, is_unheard, is_deaf) =
                (rng.below(players), rng.below(2) == 0, rng.below(3) == 0);
            let fails_at = [[(); 4]; 4].map(|links| links.map(|_| game.round + rng.below(20)));
            let is_dead = [[(); 4]; 4].map(|links| links.map(|_| rng.below(20) == 0));
            let (end, before) = (game.round + rng.below(600), drops_known(&game));
            while game.round < end && drops_known(&game) == before {
                game.play_round(|round, to, packet| {
                    let from = packet.from;
                    let is_cut = is_unheard && from == one || is_deaf && to == one;
                    !(is_cut || is_dead[from][to]) || round < fails_at[from][to]
                });
            }

            // Then, while only some may know of a drop, any link may be up or down.
            let is_up = [[(); 4]; 4].map(|links| links.map(|_| rng.below(2) == 0));
            game.play_until(game.round + rng.below(40), |_, to, p| is_up[p.from][to]);
        }

        assert!(game.clients.iter().all(|c| c.disagrees_with.is_empty()));
        drops += players - game.stayers(0).len();
    }
    assert!(drops > 50, "too few players were dropped to test anything");
}
