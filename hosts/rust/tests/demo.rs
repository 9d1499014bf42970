use std::process::Command;

#[test]
fn the_demo_ends_with_everyone_agreeing() {
    let run = Command::new(env!("CARGO_BIN_EXE_kickabout"))
        .output()
        .unwrap();
    assert!(run.status.success());

    let mut expected = String::new();
    for frame in [854, 1234, 1936, 3390] {
        for status in ["Tentative", "Confirmed"] {
            expected += &format!("frame {frame}: goal for Left is {status}\n");
        }
    }
    expected += "player 0 replayed 4921 frames, canceled 20 effects and waited 96 ticks\n";
    for seat in 0..4 {
        expected += &format!("player {seat} has 4-0, with checksum 73d2d5282c5ac29b\n");
    }
    assert_eq!(String::from_utf8(run.stdout).unwrap(), expected);
}
