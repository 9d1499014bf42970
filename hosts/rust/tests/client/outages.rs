//! Matches in which packets are lost or late, but never damaged.

use kickabout::Rng;

use crate::game::{clear, unreliable, Game};

#[test]
fn a_friend_who_is_heard_but_hears_nobody_is_dropped() {
    let mut game = Game::new(&[(12, None); 4]);
    game.play_until(1_000, |round, to, _| round < 600 || to != 3);
    for client in &game.clients[..3] {
        assert_eq!(client.drop_frame(3), Some(612));
        assert!(client.latest.frames_played > 624);
    }
    game.finish_for(&[0, 1, 2], |_, to, _| to != 3);
    assert_eq!(game.assert_agreed(&[0, 1, 2]), 1886399362749224995);

    // They learn of it as soon as they hear anyone.
    game.play_round(clear);
    assert_eq!(game.clients[3].drop_frame(3), Some(612));
    assert!(game.has_finished(3));
}

#[test]
fn a_short_deafness_a_dead_link_and_an_outage_for_everyone_drop_nobody() {
    let check = |delay: usize, last: usize, is_dead: fn(usize, usize) -> bool| {
        let mut game = Game::new(&[(12, None); 4]);
        game.delays = Box::new(move |_, _| vec![delay]);
        game.round_limit = 20_000;
        game.finish(|round, to, packet| {
            !((600..=last).contains(&round) && is_dead(packet.from, to))
        });
        assert_eq!(game.assert_agreed(&[0, 1, 2, 3]), 15108789477147105734);
    };
    check(1, 769, |_, to| to == 3);
    check(1, 1_199, |from, to| matches!((from, to), (0, 3) | (3, 0)));
    check(1, 1_199, |_, _| true);
    check(40, 1_199, |_, _| true);
}

/// Returns a short match with drawn histories, in which each link has a delay of its own.
fn short_match(players: usize, longest_delay: usize, rng: &mut Rng) -> Game {
    let lineup = [(); 4].map(|_| ([0, 12, 100][rng.below(3)], None));
    let delays = [[(); 4]; 4].map(|links| links.map(|_| 1 + rng.below(longest_delay)));
    let mut game = Game::new(&lineup[..players]);
    game.length = 500;
    game.round_limit = 20_000;
    game.delays = Box::new(move |from, to| vec![delays[from][to]]);
    game
}

#[test]
fn the_others_soon_play_on_however_a_friend_is_cut_off_until_two_are_left() {
    for seed in 0..200 {
        println!("seed {seed}");
        let mut rng = Rng(seed);
        let mut game = short_match(2 + rng.below(3), 5, &mut rng);
        let mut stayers = game.stayers(0);
        let mut is_dead = [[false; 4]; 4];
        while stayers.len() > 2 {
            game.play_until(game.round + rng.below(30), |_, to, p| !is_dead[p.from][to]);
            // Sometimes everyone is cut off, and all but the leaver come back.
            game.play_until(game.round + rng.below(2) * rng.below(400), |_, _, _| false);

            // All of the leaver's links fail in one direction, and any of them in the other.
            let leaver = stayers.remove(rng.below(stayers.len()));
            let is_deaf = rng.below(3) > 0;
            for friend in 0..game.clients.len() {
                is_dead[friend][leaver] |= is_deaf || rng.below(3) == 0;
                is_dead[leaver][friend] |= !is_deaf || rng.below(3) == 0;
            }

            let deadline = game.round + 400;
            let mut waiting = stayers.clone();
            while !waiting.is_empty() {
                assert!(game.round < deadline, "the others are still waiting");
                let before: Vec<_> = game.clients.iter().map(|c| c.latest.checksum).collect();
                game.play_round(|_, to, p| !is_dead[p.from][to]);
                waiting.retain(|&seat| {
                    let client = &game.clients[seat];
                    client.drop_frame(leaver).is_none() || client.latest.checksum == before[seat]
                });
            }
        }

        game.play_until(game.round + 600, |_, to, p| {
            to != stayers[0] && !is_dead[p.from][to]
        });
        game.finish_for(&stayers, clear);
        game.assert_agreed(&stayers);
    }
}

#[test]
fn no_lesser_or_shared_outage_drops_anybody_however_uneven_the_delays() {
    for seed in 0..400 {
        println!("seed {seed}");
        let mut rng = Rng(seed);
        let players = 3 + rng.below(2);
        let mut game = short_match(players, [1, 10, 170][rng.below(3)], &mut rng);
        game.length = 20;
        let one = rng.below(players);
        let other = (one + 1 + rng.below(players - 1)) % players;
        if rng.below(2) == 0 {
            // After an outage, this player's old news goes on arriving when the others' is fresh.
            let slow = 1 + rng.below(175);
            game.delays = Box::new(move |from, _| vec![if from == one { slow } else { 1 }]);
        }

        let (kind, start) = (seed % 4, 200 + rng.below(50));
        let outage = start..start + if kind == 0 { 179 } else { 150 + rng.below(600) };
        // It may let up for a moment, too briefly for news of that to get around.
        let lull_at = start + rng.below(outage.len());
        let lull = lull_at..lull_at + rng.below(2) * rng.below(40);
        game.play_until(outage.end + 600, |round, to, packet| {
            let is_dead = match kind {
                0 => to == one,
                1 => [(one, other), (other, one)].contains(&(packet.from, to)),
                2 => to == one || to == other,
                _ => true,
            };
            !(is_dead && outage.contains(&round)) || lull.contains(&round)
        });
        game.finish(clear);
        game.assert_agreed(&[0, 1, 2, 3][..players]);
    }
}

#[test]
fn a_packet_from_a_friend_who_has_just_been_dropped_gives_no_error() {
    let mut game = Game::new(&[(12, None); 4]);
    game.finish_for(&[0, 1, 2], |round, to, packet| {
        !matches!(
            (packet.from, to, round),
            (3, 0, 605..=785) | (3, 1 | 2, 600..=785) | (0 | 2, 1, 786..=787)
        )
    });
    assert_eq!(game.clients[1].drop_frame(3), Some(604));
    assert_eq!(game.assert_agreed(&[0, 1, 2]), 6455341038360895930);
}

#[test]
fn sound_packets_give_no_error_or_alarm_however_they_are_lost_delayed_or_repeated() {
    let drops_known = |game: &Game| -> usize {
        let players = game.clients.len();
        (0..players)
            .map(|seat| players - game.stayers(seat).len())
            .sum()
    };
    let mut drops = 0;
    for seed in 0..200 {
        println!("seed {seed}");
        let mut rng = Rng(seed);
        let players = 3 + rng.below(2);
        let goals = [None, None, Some(1)][rng.below(3)];
        let lineup = [(); 4].map(|_| ([0, 12, 100][rng.below(3)], goals));
        let mut game = Game::new(&lineup[..players]);
        let jitter = [[(); 4]; 4].map(|links| links.map(|_| [1, 3, 20, 250][rng.below(4)]));
        game.delays = unreliable(jitter, Rng(!seed));

        while game.round < 900 {
            // One player goes unheard, deaf, both or neither, and a few other links fail too.
            let (one, is_unheard, is_deaf) =
                (rng.below(players), rng.below(2) == 0, rng.below(3) == 0);
            let fails_at = [[(); 4]; 4].map(|links| links.map(|_| game.round + rng.below(20)));
            let is_dead = [[(); 4]; 4].map(|links| links.map(|_| rng.below(20) == 0));
            let (end, before) = (game.round + rng.below(600), drops_known(&game));
            while game.round < end && drops_known(&game) == before {
                game.play_round(|round, to, packet| {
                    let from = packet.from;
                    let is_cut = is_unheard && from == one || is_deaf && to == one;
                    !(is_cut || is_dead[from][to]) || round < fails_at[from][to]
                });
            }

            // Then, while only some may know of a drop, any link may be up or down.
            let is_up = [[(); 4]; 4].map(|links| links.map(|_| rng.below(2) == 0));
            game.play_until(game.round + rng.below(40), |_, to, p| is_up[p.from][to]);
        }

        assert!(game.clients.iter().all(|c| c.disagrees_with.is_empty()));
        drops += players - game.stayers(0).len();
    }
    assert!(drops > 50, "too few players were dropped to test anything");
}

#[test]
fn two_outages_for_everyone_in_a_row_do_not_drop_a_friend_on_a_slow_link() {
    let mut game = Game::new(&[(100, None); 4]);
    game.length = 700;
    game.delays = Box::new(|from, _| vec![if from == 3 { 60 } else { 1 }]);
    game.finish(|round, _, _| !matches!(round, 600..900 | 910..1_200));
    game.assert_agreed(&[0, 1, 2, 3]);
}

#[test]
fn a_friend_who_starts_more_than_180_ticks_late_is_dropped_at_frame_0() {
    let starting_in = |round| {
        let mut game = Game::new(&[(12, None); 3]);
        game.stopped.insert(2);
        game.play_until(round, clear);
        game.stopped.clear();
        game.finish(clear);
        game
    };
    assert_eq!(
        starting_in(180).assert_agreed(&[0, 1, 2]),
        1996570056116229014
    );

    let game = starting_in(181);
    assert_eq!(game.assert_agreed(&[0, 1]), 12550955831374865667);
    for client in &game.clients {
        assert_eq!(client.drop_frame(2), Some(0));
    }
}

#[test]
fn a_friend_who_never_hears_again_goes_on_waiting_after_their_drop() {
    let mut game = Game::new(&[(12, None); 3]);
    game.finish_for(&[0, 1], |round, to, _| round < 600 || to != 2);
    assert_eq!(game.assert_agreed(&[0, 1]), 6491199439038132741);
    assert_eq!(game.clients[0].drop_frame(2), Some(612));

    game.play_until(20_000, |_, to, _| to != 2);
    assert_eq!(game.clients[2].latest.frames_confirmed, 599);
    assert_eq!(game.clients[2].latest.waiting_for, [0, 1]);
    assert!(!game.has_finished(2));
}
