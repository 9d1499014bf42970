//! What becomes of the buttons that are pressed while the world waits.

use kickabout::client::{Client, Packet};
use stet_rollback::*;

/// Gives client 0 its friend's inputs for every frame before this one, and acknowledges nothing.
fn hear_until(client: &mut Client, end: usize) {
    let idle = |frame| Input {
        frame,
        player: 1,
        buttons: 0,
    };
    let packet = Packet {
        from: 1,
        inputs: (0..end).map(idle).collect(),
        acknowledged: 0,
        checksum: None,
    };
    client.receive(&packet).unwrap();
}

/// Returns the buttons that client 0 has given for each frame.
fn given(client: &Client) -> Vec<u8> {
    let inputs = client.packet_for(1).unwrap().inputs;
    inputs.iter().map(|input| input.buttons).collect()
}

#[test]
fn a_kick_that_is_tapped_during_a_wait_is_made_after_it() {
    let mut client = Client::new(0, 2, 2).unwrap();
    for _ in 0..3 {
        client.tick(0).unwrap();
    }
    for buttons in [BUTTON_KICK | BUTTON_UP, 0, BUTTON_KICK, 0] {
        client.tick(buttons).unwrap();
        assert_eq!(client.latest.waiting_for, [1]);
    }

    hear_until(&mut client, 5);
    for _ in 0..3 {
        client.tick(0).unwrap();
    }
    assert_eq!(given(&client), [0, 0, 0, BUTTON_KICK, 0]);
}
