//! Matches in which packets are damaged on their way.

use kickabout::{client::Packet, network::Conditions, Match};

const SLOW: Conditions = Conditions {
    delay: 5,
    jitter: 6,
    loss_percent: 20,
};

/// Plays to the end, showing `damage` each packet and its receiver. A refused packet is dropped.
fn finish(game: &mut Match, mut damage: impl FnMut(usize, &mut Packet)) {
    for _ in 0..5_000 {
        for (to, mut packet) in game.network.tick() {
            damage(to, &mut packet);
            _ = game.clients[to].receive(&packet);
        }
        game.play().unwrap();
        if game.is_over() {
            return;
        }
    }
    panic!("the match is stuck");
}

/// Changes the buttons for one frame, if the packet has it.
fn change_buttons(packet: &mut Packet, frame: usize) {
    for input in &mut packet.inputs {
        if input.frame == frame {
            input.buttons ^= 1;
        }
    }
}

#[test]
fn a_disagreement_in_the_last_frame_is_spotted() {
    let mut game = Match::new(&[12; 2], 300, SLOW, 1).unwrap();
    finish(&mut game, |to, packet| {
        if to == 0 {
            change_buttons(packet, 299);
        }
    });

    let (ours, theirs) = (&game.clients[0], &game.clients[1]);
    assert_ne!(ours.latest.world, theirs.latest.world);
    assert_eq!(ours.disagrees_with, [1].into());
    assert_eq!(theirs.disagrees_with, [0].into());
}
