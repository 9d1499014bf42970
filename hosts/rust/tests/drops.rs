//! Matches in which a friend drops out, or only seems to.

use kickabout::{network::Conditions, Match};
use stet_rollback::{Effect, Status};

const SLOW: Conditions = Conditions {
    delay: 5,
    jitter: 6,
    loss_percent: 20,
};

fn run(game: &mut Match, ticks: usize) {
    for _ in 0..ticks {
        game.tick().unwrap();
    }
}

/// Runs for a while with every packet lost for which `is_dead(from, to)`.
fn run_without(game: &mut Match, ticks: usize, is_dead: impl Fn(usize, usize) -> bool) {
    let links = (0..4).flat_map(|from| (0..4).map(move |to| (from, to)));
    game.network.dead_links = links.filter(|&(from, to)| is_dead(from, to)).collect();
    run(game, ticks);
    game.network.dead_links.clear();
}

/// Plays to the end, and checks that these players agree on everything and dropped just the others.
fn finish_with(game: &mut Match, stayers: &[usize]) {
    for _ in 0..10_000 {
        if !game.is_over() {
            game.tick().unwrap();
        }
    }
    assert!(game.is_over(), "the match is stuck");

    let first = &game.clients[stayers[0]];
    for client in stayers.iter().map(|&seat| &game.clients[seat]) {
        assert_eq!(client.latest.checksum, first.latest.checksum);
        assert_eq!(client.confirmed, first.confirmed);
        assert!(client.tentative.is_empty() && client.disagrees_with.is_empty());
        for seat in 0..game.clients.len() {
            assert_eq!(client.drop_frame(seat), first.drop_frame(seat));
            assert_eq!(client.drop_frame(seat).is_none(), stayers.contains(&seat));
        }
    }
}

#[test]
fn two_play_on_after_two_friends_stop_in_turn() {
    for seed in 0..4 {
        let mut game = Match::new(&[12; 4], 3_600, SLOW, seed).unwrap();
        run(&mut game, 600);
        for leaver in [3, 2] {
            game.stopped.insert(leaver);
            run(&mut game, 180);
            let frozen_at = [0, 1].map(|seat| game.clients[seat].latest.frames_played);
            assert_eq!(
                game.clients[0]
                    .packet_for(1)
                    .unwrap()
                    .news
                    .notices
                    .iter()
                    .find(|notice| notice.leaver == leaver as i64),
                None
            );

            run(&mut game, 120);
            for seat in [0, 1] {
                assert!(game.clients[seat].latest.frames_played > frozen_at[seat] + 24);
            }
            run(&mut game, 900);
        }
        finish_with(&mut game, &[0, 1]);

        let client = &game.clients[0];
        for leaver in [3, 2] {
            let departure = (
                client.drop_frame(leaver).unwrap(),
                Effect::Departure(leaver as i64),
            );
            assert!(client.confirmed.contains(&departure));
        }
    }
}

#[test]
fn a_short_outage_and_a_dead_link_drop_nobody() {
    for seed in 0..4 {
        let mut game = Match::new(&[12; 4], 3_600, SLOW, seed).unwrap();
        run(&mut game, 600);
        run_without(&mut game, 120, |from, to| from == 3 || to == 3);
        run(&mut game, 1_080);
        run_without(&mut game, 600, |from, to| {
            matches!((from, to), (0, 3) | (3, 0))
        });
        finish_with(&mut game, &[0, 1, 2, 3]);
    }
}

#[test]
fn an_outage_one_tick_too_short_drops_nobody() {
    for seed in 0..40 {
        let players = 3 + seed as usize % 2;
        let mut game = Match::new(&[12; 4][..players], 100, SLOW, seed).unwrap();
        run(&mut game, 50);
        run_without(&mut game, 179, |from, _| from == 2);
        finish_with(&mut game, &[0, 1, 2, 3][..players]);
    }
}

#[test]
fn an_outage_that_cuts_everyone_off_drops_nobody() {
    for seed in 0..100 {
        let players = 2 + seed as usize % 3;
        let mut game = Match::new(&[12; 4][..players], 100, SLOW, seed).unwrap();
        run(&mut game, 50);
        run_without(&mut game, 160 + seed as usize, |_, _| true);
        finish_with(&mut game, &[0, 1, 2, 3][..players]);
    }
}

#[test]
fn news_that_was_long_overtaken_does_not_turn_a_dead_link_into_a_drop() {
    let mut game = Match::new(&[12; 3], 100, SLOW, 1).unwrap();
    run_without(&mut game, 250, |from, to| (from, to) == (2, 1));
    let stale = game.clients[1].packet_for(0).unwrap();
    assert!(stale.news.silent[2]);

    run_without(&mut game, 250, |from, to| (from, to) == (2, 0));
    game.clients[0].receive(&stale).unwrap();
    game.play().unwrap();
    finish_with(&mut game, &[0, 1, 2]);
}

#[test]
fn inputs_that_only_one_friend_heard_are_passed_on() {
    let mut game = Match::new(&[100; 4], 300, SLOW, 1).unwrap();
    run_without(&mut game, 80, |from, to| from == 3 && to != 1);
    game.stopped.insert(3);
    finish_with(&mut game, &[0, 1, 2]);
    assert!(game.clients[0].drop_frame(3).unwrap() > 70);
}

#[test]
fn a_friend_can_stop_at_any_tick_from_the_first_to_the_last() {
    let lineups: [&[usize]; 3] = [&[12; 4], &[0, 1, 100], &[0; 4]];
    for limits in lineups {
        for tick in 0..60 {
            let mut game = Match::new(limits, 20, SLOW, tick as u64).unwrap();
            run(&mut game, tick);
            let leaver = tick % limits.len();
            game.stopped.insert(leaver);
            // Long enough for a drop, even if the others could have finished without one.
            run(&mut game, 300);
            let stayers: Vec<_> = (0..limits.len()).filter(|&seat| seat != leaver).collect();
            finish_with(&mut game, &stayers);
        }
    }
}

#[test]
fn the_world_waits_while_two_friends_are_silent_at_once() {
    let mut game = Match::new(&[12; 4], 300, SLOW, 1).unwrap();
    run(&mut game, 50);
    game.stopped = [2, 3].into();
    run(&mut game, 600);
    assert!(!game.clients[0].latest.waiting_for.is_empty());

    game.stopped = [3].into();
    finish_with(&mut game, &[0, 1, 2]);
}

#[test]
fn a_friend_who_hears_but_is_not_heard_is_dropped_and_says_so() {
    for seed in 0..4 {
        let mut game = Match::new(&[12; 4], 3_600, SLOW, seed).unwrap();
        run(&mut game, 600);
        run_without(&mut game, 600, |from, _| from == 3);
        assert!(game.clients[3].is_dropped());
        let stopped_at = game.clients[3].latest.frames_played;
        finish_with(&mut game, &[0, 1, 2]);

        let leaver = &game.clients[3];
        assert_eq!(leaver.drop_frame(3), game.clients[0].drop_frame(3));
        assert!(leaver.drop_frame(3).unwrap() < leaver.latest.frames_confirmed);
        assert_eq!(leaver.latest.frames_played, stopped_at);
        assert!(leaver.tentative.is_empty() && leaver.disagrees_with.is_empty());
    }
}

#[test]
fn a_friend_who_was_cut_off_hears_of_their_drop_from_anyone_and_cancels_their_effects() {
    let mut game = Match::new(&[300; 4], 600, SLOW, 1).unwrap();
    run_without(&mut game, 400, |from, to| from == 3 || to == 3);
    let running = game.clients[3].tentative.len();
    assert!(running > 0 && !game.clients[3].is_dropped());

    let packet = game.clients[1].packet_for(3).unwrap();
    let leaver = &mut game.clients[3];
    leaver.receive(&packet).unwrap();
    assert_eq!(leaver.drop_frame(3), Some(0));
    for expected in [running, 0] {
        leaver.tick(0).unwrap();
        let statuses: Vec<_> = leaver
            .latest
            .events
            .iter()
            .map(|event| event.status)
            .collect();
        assert_eq!(statuses, vec![Status::Canceled; expected]);
    }
    finish_with(&mut game, &[0, 1, 2]);
}

#[test]
fn a_second_leaver_who_missed_the_first_drop_learns_of_their_own() {
    let mut game = Match::new(&[12; 4], 600, SLOW, 1).unwrap();
    run(&mut game, 50);
    game.stopped.insert(3);
    run(&mut game, 150);
    // Player 2 gives notice, and hears nothing more until both drops have been made.
    while game.clients[2]
        .packet_for(0)
        .unwrap()
        .news
        .notices
        .is_empty()
    {
        run(&mut game, 1);
    }
    run_without(&mut game, 30, |_, to| to == 2);
    run_without(&mut game, 300, |from, to| from == 2 || to == 2);
    finish_with(&mut game, &[0, 1]);
    assert_eq!(game.clients[2].drop_frame(2), game.clients[0].drop_frame(2));
}
