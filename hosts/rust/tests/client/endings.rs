//! Where matches end and when clients finish, at a win, at the length or cut short by a friend.

use kickabout::client::{Client, Packet};
use stet_rollback::*;

use crate::harness::{clear, Game, Line};

const ONE_NIL: Outcome = Outcome {
    winner: Team::Left,
    score: Score { left: 1, right: 0 },
    last_frame: 94,
};

#[test]
fn clients_finish_at_the_winning_goal() {
    for limits in [[0, 0], [12, 12], [0, 100]] {
        for (seed, length) in (0..).zip([3_600, 100, 95].repeat(4)) {
            let mut game = Game::slow(&limits, Some(1), length, seed);
            game.finish(clear);
            assert_eq!(game.assert_agreed(&[0, 1]), 14975544139407024971);
            assert_eq!(game.clients[0].latest.outcome, Some(ONE_NIL));
        }
    }
}

#[test]
fn there_is_no_result_if_the_length_runs_out_first() {
    for limits in [[0, 0], [12, 12]] {
        let mut game = Game::slow(&limits, Some(1), 94, 1);
        game.finish(clear);
        game.assert_agreed(&[0, 1]);
        let latest = &game.clients[0].latest;
        assert_eq!(latest.outcome, None);
        assert_eq!(latest.world.score, Score { left: 0, right: 0 });
    }
}

#[test]
fn a_winner_has_not_finished_until_the_last_checksum_is_compared() {
    let mut game = Game::slow(&[12; 2], Some(1), 3_600, 1).allowing_errors();
    game.play_until(1_000, |_, _, packet| {
        packet.checksum.take_if(|checksum| checksum.frame == 94);
        true
    });
    for (seat, client) in game.clients.iter().enumerate() {
        assert!(client.latest.outcome.is_some() && !game.has_finished(seat));
    }
    game.finish(clear);
}

#[test]
fn bots_on_a_slow_connection_get_the_same_result() {
    let lineups: [&[usize]; 3] = [&[12; 4], &[1, 8, 100], &[30; 2]];
    for limits in lineups {
        for seed in 0..3 {
            let mut game = Game::of_bots(limits, Some(2), 1_000_000, seed);
            game.round_limit = 20_000;
            game.finish(clear);
            game.assert_agreed(&[0, 1, 2, 3][..limits.len()]);

            let client = &game.clients[0];
            let outcome = client.latest.outcome.unwrap();
            assert_eq!(outcome.score.left.max(outcome.score.right), 2);
            let winning_goal = (outcome.last_frame, Effect::Goal(outcome.winner));
            assert_eq!(client.confirmed.last(), Some(&winning_goal));
        }
    }
}

#[test]
fn a_friend_can_go_unheard_from_any_tick_and_keeps_only_a_result_that_stands() {
    let (mut kept, mut taken_away) = (0, 0);
    for tick in 60..160 {
        let mut game = Game::slow(&[12; 3], Some(1), 3_600, tick as u64);
        let mut had_a_result = false;
        for round in 0..600 {
            game.play_without(1, |from, _| from == 2 && round >= tick);
            had_a_result |= game.clients[2].latest.outcome.is_some();
        }

        game.assert_agreed(&[0, 1]);
        assert_eq!(game.clients[0].latest.outcome, Some(ONE_NIL));
        assert!(game.has_finished(2));
        let stands = game.clients[2].drop_frame(2).unwrap() > 94;
        assert_eq!(game.clients[2].latest.outcome, stands.then_some(ONE_NIL));
        kept += usize::from(stands);
        taken_away += usize::from(had_a_result && !stands);
    }
    assert!(kept > 0 && taken_away > 0);
}

#[test]
fn damage_cannot_end_a_match_early() {
    let mut game = Game::slow(&[12; 2], Some(1), 3_600, 1).allowing_errors();
    for _ in 0..60 {
        game.play_round(|_, _, packet| {
            packet.news.last_frame = Some(0);
            true
        });
        assert!(!game.has_finished(0));
    }
    game.finish(clear);
    game.assert_agreed(&[0, 1]);
    assert_eq!(game.clients[0].latest.outcome, Some(ONE_NIL));
}

// In the rest, friends' games differ.

#[test]
fn friends_whose_games_end_in_different_frames_all_finish_and_are_told() {
    let lineups: [&[usize]; 4] = [&[0; 2], &[12; 2], &[12; 3], &[0, 1, 100]];
    for limits in lineups {
        // Player 1 takes player 0 to have started this many frames late, or never.
        for (seed, delay) in (0..).zip([1, 3, 20, 3_600]) {
            let mut game = Game::slow(limits, Some(1), 3_600, seed).allowing_errors();
            game.finish(|_, to, packet| {
                for input in &mut packet.inputs {
                    if to == 1 && input.player == 0 && input.frame < delay {
                        input.buttons = 0;
                    }
                }
                true
            });

            for (seat, client) in game.clients.iter().enumerate() {
                let others = (0..limits.len()).filter(|&friend| (friend == 1) != (seat == 1));
                assert_eq!(client.disagrees_with, others.collect());
                assert_eq!(client.latest.outcome == Some(ONE_NIL), seat != 1);
            }
        }
    }
}

#[test]
fn a_friend_who_was_given_a_higher_winning_score_finishes_and_is_told() {
    for limit in [0, 12] {
        let mut game = Game::slow(&[limit; 2], Some(1), 3_600, 1);
        game.clients[1] = Client::with_winning_score(1, 2, limit, 2).unwrap();
        game.finish(clear);
        assert_eq!(game.clients[1].latest.outcome, None);
        assert_eq!(game.clients[1].disagrees_with, [0].into());
        assert_eq!(game.clients[0].disagrees_with, [1].into());
    }
}

#[test]
fn a_friend_with_a_higher_winning_score_confirms_the_frames_that_both_gave_inputs_for() {
    let mut game = Game::new(&[(100, Some(1)), (100, Some(2))]);
    game.finish(clear);
    assert_eq!(last_frames(&game), [Some(94), None]);
    let latest = &game.clients[1].latest;
    assert_eq!(latest.frames_confirmed, 96);
    assert_eq!(latest.checksum.unwrap().value, 12834344246813175378);
    assert_eq!(game.clients[0].disagrees_with, [1].into());
    assert_eq!(game.clients[1].disagrees_with, [0].into());
}

/// Damages the first packet on this link that has the part that `damage` looks for.
fn once(link: (usize, usize), damage: impl Fn(&mut Packet) -> Option<()>) -> impl Line {
    let mut is_done = false;
    move |_, to, packet: &mut Packet| {
        is_done = is_done || (packet.from, to) == link && damage(packet).is_some();
        true
    }
}

fn both(mut first: impl Line, mut second: impl Line) -> impl Line {
    move |round, to, packet: &mut Packet| first(round, to, packet) && second(round, to, packet)
}

fn input_for(frame: usize, packet: &mut Packet) -> Option<&mut Input> {
    packet.inputs.iter_mut().find(|input| input.frame == frame)
}

fn checksum_for(frame: usize, packet: &mut Packet) -> Option<&mut Checksum> {
    packet.checksum.as_mut().filter(|sum| sum.frame == frame)
}

/// Has player 1 see player 0 start a frame late, and so score in frame 95 and not in 94.
fn late_start() -> impl Line {
    once((0, 1), |packet| {
        input_for(0, packet).map(|input| input.buttons ^= BUTTON_RIGHT)
    })
}

/// Gives player 1 an input of player 0's for frame 95, which comes after player 0's winning goal.
fn input_never_given() -> impl Line {
    once((0, 1), |packet| {
        input_for(31, packet).map(|input| input.frame = 95)
    })
}

fn last_frames(game: &Game) -> Vec<Option<usize>> {
    let outcomes = game.clients.iter().map(|client| client.latest.outcome);
    outcomes.map(|outcome| Some(outcome?.last_frame)).collect()
}

#[test]
fn a_checksum_that_was_moved_past_a_friends_ending_strands_nobody() {
    let mut game = Game::new(&[(0, Some(1)), (12, Some(1))]).allowing_errors();
    let moved = once((0, 1), |packet| {
        checksum_for(94, packet).map(|checksum| checksum.frame = 95)
    });
    game.finish(both(late_start(), moved));
    assert_eq!(last_frames(&game), [Some(94), None]);
    assert_eq!(game.clients[0].disagrees_with, [1].into());
    assert_eq!(game.clients[1].disagrees_with, [0].into());
}

#[test]
fn an_input_that_was_moved_past_a_friends_ending_strands_nobody() {
    let mut game = Game::new(&[(0, Some(1)), (12, Some(1))]).allowing_errors();
    game.finish(both(late_start(), input_never_given()));
    assert_eq!(last_frames(&game), [Some(94), Some(95)]);
    assert_eq!(game.clients[0].disagrees_with, [1].into());
    assert_eq!(game.clients[1].disagrees_with, [0].into());
}

#[test]
fn a_sound_checksum_from_beyond_a_third_friends_ending_strands_nobody() {
    // Only player 1 can confirm frame 95, and player 2 hears no checksum of theirs for 94.
    let mut game = Game::new(&[(0, Some(1)), (12, None), (12, None)]).allowing_errors();
    let line = both(input_never_given(), |_, to, packet| {
        (packet.from, to) != (1, 2) || checksum_for(94, packet).is_none()
    });
    game.finish(line);
    assert_eq!(game.clients[1].latest.frames_confirmed, 96);
    assert_eq!(game.clients[2].latest.frames_confirmed, 95);
    assert_eq!(game.clients[2].disagrees_with, [0, 1].into());
}

fn statuses(events: &[Event], frame: usize, effect: Effect) -> Vec<Status> {
    events
        .iter()
        .filter(|event| event.frame == frame && event.effect == effect)
        .map(|event| event.status)
        .collect()
}

const STARTED_AND_STOPPED: [Status; 2] = [Status::Tentative, Status::Canceled];

#[test]
fn a_goal_after_a_friends_ending_is_canceled() {
    let mut game = Game::new(&[(0, Some(1)), (12, Some(1))]).allowing_errors();
    game.play_until(2_000, late_start());
    assert!(game.has_finished(1));
    let client = &game.clients[1];
    assert_eq!(client.latest.frames_confirmed, 95);
    assert_eq!(client.latest.outcome, None);
    assert_eq!(client.disagrees_with, [0].into());
    assert_eq!(
        statuses(&game.events[1], 95, Effect::Goal(Team::Left)),
        STARTED_AND_STOPPED
    );
    assert!(game
        .clients
        .iter()
        .all(|client| client.tentative.is_empty()));
}

#[test]
fn effects_after_a_friends_lower_winning_score_are_canceled() {
    let mut game = Game::new(&[(100, Some(1)), (100, Some(2))]);
    game.play_until(2_000, clear);
    for (seat, client) in game.clients.iter().enumerate() {
        assert!(game.has_finished(seat));
        assert_eq!(client.tentative, [].into());
    }
}

/// Player 1's last frame differs, and `spoil` gets their first three packets that would show that
/// to player 2. Meanwhile player 0's last checksum reaches player 2 in player 1's name.
fn check_a_misnamed_checksum(spoil: fn(&mut Checksum) -> bool) {
    let mut game = Game::new(&[(0, Some(1)); 3]).allowing_errors();
    let pressed = once((0, 1), |packet| {
        input_for(94, packet).map(|input| input.buttons |= BUTTON_UP)
    });
    let mut spoiled = 0;
    let mut line = both(pressed, move |_, to, packet| {
        match (packet.from, to, checksum_for(94, packet)) {
            (1, 2, Some(checksum)) if spoiled < 3 => {
                spoiled += 1;
                spoil(checksum)
            }
            _ => true,
        }
    });
    while game.clients[2].latest.outcome.is_none() {
        game.play_round(&mut line);
    }

    let misnamed = once((0, 2), |packet| {
        checksum_for(94, packet)?;
        packet.inputs.is_empty().then(|| packet.from = 1)
    });
    game.finish_for(&[2], both(line, misnamed));
    assert_eq!(game.clients[2].disagrees_with, [1].into());
}

#[test]
fn one_friends_last_checksum_does_not_stand_in_for_anothers_that_was_lost() {
    check_a_misnamed_checksum(|_| false);
}

#[test]
fn one_friends_last_checksum_does_not_stand_in_for_anothers_that_was_damaged() {
    check_a_misnamed_checksum(|checksum| {
        checksum.frame ^= 1;
        true
    });
}

#[test]
fn a_client_has_not_finished_between_hearing_of_an_ending_and_comparing_it() {
    // Player 0 is the last to confirm its goal, so player 1 compares player 2's last checksum
    // without knowing that it's the last.
    let mut game = Game::new(&[(0, Some(1)), (12, None), (12, None)]).allowing_errors();
    let line = both(input_never_given(), |round, to, packet| {
        match (packet.from, to) {
            (1, 0) => round > 150 || input_for(94, packet).is_none(),
            (2, 1) => packet.news.frame_limit.is_none(),
            _ => true,
        }
    });
    game.play_until(200, line);
    game.deliver(clear);
    assert!(!game.has_finished(1));
    game.tick_and_send();
    assert!(game.has_finished(1));
    assert_eq!(game.clients[1].disagrees_with, [0, 2].into());
}
