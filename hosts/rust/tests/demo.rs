use std::process::Command;

#[test]
fn the_demo_ends_with_everyone_agreeing() {
    let run = Command::new(env!("CARGO_BIN_EXE_kickabout"))
        .output()
        .unwrap();
    assert!(run.status.success());

    let printed = String::from_utf8(run.stdout).unwrap();
    let results: Vec<_> = printed
        .lines()
        .filter_map(|line| Some(line.split_once(" has ")?.1))
        .collect();
    assert_eq!(results, [results[0]; 4]);
}
