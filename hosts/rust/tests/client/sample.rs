//! The demo, and the sample `Match` that it plays.

use std::process::Command;

use kickabout::Match;

use crate::harness::{Game, SLOW};

#[test]
fn the_demo_ends_with_everyone_agreeing() {
    let run = Command::new(env!("CARGO_BIN_EXE_kickabout"))
        .output()
        .unwrap();
    assert!(run.status.success());

    let mut expected = String::new();
    for frame in [854, 1234, 1936, 3390] {
        for status in ["Tentative", "Confirmed"] {
            expected += &format!("frame {frame}: goal for Left is {status}\n");
        }
    }
    expected += "player 0 replayed 4921 frames, canceled 20 effects and waited 96 ticks\n";
    for seat in 0..4 {
        expected += &format!("player {seat} has 4-0, with checksum 73d2d5282c5ac29b\n");
    }
    assert_eq!(String::from_utf8(run.stdout).unwrap(), expected);
}

/// So what the other tests show of a `Game` of bots goes for a `Match` too.
#[test]
fn the_sample_match_plays_just_as_the_harness_does() {
    for seed in 0..4 {
        let mut sample = Match::new(&[12, 4, 100, 12], 300, SLOW, seed).unwrap();
        let mut game = Game::of_bots(&[12, 4, 100, 12], None, 300, seed);
        sample.network.dead_links = [(3, 0)].into();
        for round in 0..2_000 {
            if round == 100 {
                sample.stopped.insert(3);
                game.stopped.insert(3);
            }
            sample.tick().unwrap();
            game.play_without(1, |from, to| (from, to) == (3, 0));
            for (ours, theirs) in sample.clients.iter().zip(&game.clients) {
                assert_eq!(ours.latest, theirs.latest);
                assert_eq!(ours.drop_frame(3), theirs.drop_frame(3));
            }
            assert_eq!(sample.is_over(), (0..3).all(|seat| game.has_finished(seat)));
        }
        game.assert_agreed(&[0, 1, 2]);
    }
}
