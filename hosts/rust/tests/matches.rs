//! Whole matches between clients.

use kickabout::client::{Client, Packet};
use kickabout::{network::Conditions, Match};
use stet_rollback::{Effect, Input, Team};

const SLOW: Conditions = Conditions {
    delay: 5,
    jitter: 6,
    loss_percent: 20,
};

fn finish(game: &mut Match) {
    for _ in 0..100_000 {
        game.tick().unwrap();
        if game.is_over() {
            return;
        }
    }
    panic!("the match is stuck");
}

fn assert_all_agree(game: &Match) {
    let first = &game.clients[0];
    for client in &game.clients {
        assert_eq!(client.latest.world, first.latest.world);
        assert_eq!(client.latest.checksum, first.latest.checksum);
        assert_eq!(client.confirmed, first.confirmed);
        assert!(client.tentative.is_empty() && client.disagrees_with.is_empty());
    }

    let goals = |team| {
        first
            .confirmed
            .iter()
            .filter(|(_, effect)| *effect == Effect::Goal(team))
            .count()
    };
    let score = first.latest.world.score;
    assert_eq!(
        (goals(Team::Left), goals(Team::Right)),
        (score.left, score.right)
    );
    assert!(
        score.left + score.right > 0,
        "the match was too dull to test anything"
    );
}

#[test]
fn friends_on_a_slow_connection_agree() {
    let lineups: [&[usize]; 4] = [&[12; 4], &[0, 1, 8, 100], &[30; 3], &[4; 2]];
    for limits in lineups {
        for seed in 0..3 {
            let mut game = Match::new(limits, 3_600, SLOW, seed).unwrap();
            finish(&mut game);
            assert_all_agree(&game);
        }
    }
}

#[test]
fn everyone_waits_through_an_outage_and_then_plays_on() {
    let mut game = Match::new(&[12; 4], 3_600, SLOW, 7).unwrap();
    for loss_percent in [20, 100] {
        game.network.conditions.loss_percent = loss_percent;
        for _ in 0..300 {
            game.tick().unwrap();
        }
    }
    for client in &game.clients {
        assert_eq!(
            client.latest.frames_played,
            client.latest.frames_confirmed + 12
        );
        assert!(!client.latest.waiting_for.is_empty());
    }

    game.network.conditions = SLOW;
    finish(&mut game);
    assert_all_agree(&game);
}

#[test]
fn checksums_expose_an_input_that_was_damaged_on_its_way() {
    let mut game = Match::new(&[12; 4], 300, SLOW, 1).unwrap();

    // Player 0 gets the wrong buttons for player 1's first frame, and acknowledges them.
    game.network.conditions.loss_percent = 100;
    game.tick().unwrap();
    let sent = game.clients[1].packet_for(0).unwrap();
    let inputs = vec![Input {
        buttons: sent.inputs[0].buttons ^ 1,
        ..sent.inputs[0]
    }];
    game.clients[0].receive(&Packet { inputs, ..sent }).unwrap();
    let reply = game.clients[0].packet_for(1).unwrap();
    game.clients[1].receive(&reply).unwrap();

    game.network.conditions = SLOW;
    finish(&mut game);
    assert_eq!(game.clients[0].disagrees_with, [1, 2, 3].into());
    for client in &game.clients[1..] {
        assert_eq!(client.disagrees_with, [0].into());
    }
}

#[test]
#[should_panic(expected = "index out of bounds")]
fn a_client_whose_seat_is_not_in_the_match_panics_on_its_first_tick() {
    _ = Client::new(2, 2, 12).unwrap().tick(0);
}

#[test]
fn a_packet_for_our_own_seat_can_be_made_but_is_refused() {
    let mut client = Client::new(0, 2, 12).unwrap();
    client.tick(0).unwrap();
    let packet = client.packet_for(0).unwrap();
    assert_eq!((packet.inputs.len(), packet.acknowledged), (1, 1));
    let error = client.receive(&packet).unwrap_err();
    assert_eq!(error.to_string(), "a packet came from a stranger");
}
