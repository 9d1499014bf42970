//! Ordinary play: whole matches, seats, and the buttons that are pressed while the world waits.

use kickabout::client::{Client, Packet};
use kickabout::Rng;
use stet_rollback::*;

use crate::harness::{clear, Game};

#[test]
fn friends_on_a_slow_connection_agree() {
    let lineups: [&[usize]; 4] = [&[12; 4], &[0, 1, 8, 100], &[30; 3], &[4; 2]];
    for limits in lineups {
        for seed in 0..3 {
            let mut game = Game::of_bots(limits, None, 3_600, seed);
            game.round_limit = 100_000;
            game.finish(clear);
            game.assert_agreed(&[0, 1, 2, 3][..limits.len()]);
            game.assert_goals_were_kept();
        }
    }
}

#[test]
#[should_panic(expected = "index out of bounds")]
fn a_client_whose_seat_is_not_in_the_match_panics_on_its_first_tick() {
    _ = Client::new(2, 2, 12).unwrap().tick(0);
}

#[test]
fn a_packet_for_our_own_seat_can_be_made_but_is_refused() {
    let mut client = Client::new(0, 2, 12).unwrap();
    client.tick(0).unwrap();
    let packet = client.packet_for(0).unwrap();
    assert_eq!((packet.inputs.len(), packet.acknowledged), (1, 1));
    let error = client.receive(&packet).unwrap_err();
    assert_eq!(error.to_string(), "a packet came from a stranger");
}

/// Gives client 0 its friend's inputs for every frame before this one, and acknowledges nothing.
fn hear_until(client: &mut Client, end: usize) {
    let idle = |frame| Input {
        frame,
        player: 1,
        buttons: 0,
    };
    let packet = Packet {
        inputs: (0..end).map(idle).collect(),
        ..Client::new(1, 2, 0).unwrap().packet_for(0).unwrap()
    };
    client.receive(&packet).unwrap();
}

/// Returns the buttons that client 0 has given for each frame.
fn given(client: &Client) -> Vec<u8> {
    let inputs = client.packet_for(1).unwrap().inputs;
    inputs.iter().map(|input| input.buttons).collect()
}

#[test]
fn a_kick_that_is_tapped_during_a_wait_is_made_after_it() {
    let mut client = Client::new(0, 2, 2).unwrap();
    for _ in 0..3 {
        client.tick(0).unwrap();
    }
    for buttons in [BUTTON_KICK | BUTTON_UP, 0, BUTTON_KICK, 0] {
        client.tick(buttons).unwrap();
        assert_eq!(client.latest.waiting_for, [1]);
    }

    hear_until(&mut client, 5);
    for _ in 0..3 {
        client.tick(0).unwrap();
    }
    assert_eq!(given(&client), [0, 0, 0, BUTTON_KICK, 0]);
}

#[test]
fn each_frame_has_the_buttons_of_its_tick_and_any_kick_since_the_frame_before() {
    let mut carried = 0;
    for seed in 0..200 {
        let mut rng = Rng(seed);
        let mut client = Client::new(0, 2, seed as usize % 4).unwrap();
        let (mut heard, mut pressed) = (0, Vec::new());
        // The frames' buttons so far, and the tick on which each was given.
        let (mut before, mut given_at) = (Vec::new(), Vec::new());
        for tick in 0..100 {
            if rng.below(5) == 0 {
                heard += rng.below(6);
                hear_until(&mut client, heard);
            }
            let kick = [BUTTON_KICK, 0, 0, 0][rng.below(4)];
            pressed.push(rng.below(16) as u8 | kick);
            client.tick(pressed[tick]).unwrap();

            let after = given(&client);
            assert!(after.starts_with(&before), "seed {seed}");
            given_at.resize(after.len(), tick);
            before = after;
        }

        let mut since = 0;
        for (buttons, tick) in before.into_iter().zip(given_at) {
            let kick = pressed[since..tick].iter().fold(0, |all, b| all | b) & BUTTON_KICK;
            assert_eq!(buttons, pressed[tick] | kick, "seed {seed}, tick {tick}");
            carried += usize::from(buttons != pressed[tick]);
            since = tick + 1;
        }
    }
    assert!(carried > 100, "too few waits had a tap to test anything");
}
