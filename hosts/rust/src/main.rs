//! Four bots play for a minute over a slow connection, as player 0 sees it.

use std::{thread::sleep, time::Duration};

use kickabout::{network::Conditions, Match, Result};
use stet_rollback::*;

const COLUMNS: i64 = 65;
const ROWS: i64 = 19;

fn main() -> Result<()> {
    let is_watching = match std::env::args().skip(1).collect::<Vec<_>>().as_slice() {
        [] => false,
        [flag] if flag == "--watch" => true,
        _ => return Err("usage: kickabout [--watch]".into()),
    };

    let conditions = Conditions {
        delay: 5,
        jitter: 6,
        loss_percent: 20,
    };
    let mut game = Match::new(&[12; 4], 3_600, conditions, 2)?;
    let (mut replayed, mut canceled, mut waits) = (0, 0, 0);
    while !game.is_over() {
        game.tick()?;
        let update = &game.clients[0].latest;
        replayed += update.frames_replayed;
        canceled += update
            .events
            .iter()
            .filter(|event| event.status == Status::Canceled)
            .count();
        waits += usize::from(!update.waiting_for.is_empty());

        if is_watching {
            print!("\x1b[H\x1b[J{}", picture(update));
            sleep(Duration::from_secs(1) / 60);
        } else {
            print_goals(update);
        }
    }

    println!(
        "player 0 replayed {replayed} frames, canceled {canceled} effects and waited {waits} ticks"
    );
    for (seat, client) in game.clients.iter().enumerate() {
        let Score { left, right } = client.latest.world.score;
        let checksum = client
            .latest
            .checksum
            .ok_or("no frame was confirmed")?
            .value;
        println!("player {seat} has {left}-{right}, with checksum {checksum:016x}");
    }
    Ok(())
}

fn print_goals(update: &Update) {
    for Event {
        frame,
        effect,
        status,
    } in &update.events
    {
        if let Effect::Goal(team) = effect {
            println!("frame {frame}: goal for {team:?} is {status:?}");
        }
    }
}

fn picture(update: &Update) -> String {
    let world = &update.world;
    let mut cells = [[' '; COLUMNS as usize]; ROWS as usize];
    let mut put = |body: Body, mark| {
        cells[cell(body.y, HALF_WIDTH, ROWS)][cell(body.x, HALF_LENGTH, COLUMNS)] = mark
    };
    for (seat, mark) in (0..world.player_count as usize).zip('0'..) {
        if !world.gone[seat] {
            put(world.players[seat].body, mark);
        }
    }
    put(world.ball, 'o');

    let mouth = cell(-GOAL_HALF_WIDTH, HALF_WIDTH, ROWS)..=cell(GOAL_HALF_WIDTH, HALF_WIDTH, ROWS);
    let side = format!("+{}+\n", "-".repeat(COLUMNS as usize));
    let mut pitch = String::new();
    for (row, line) in cells.iter().enumerate() {
        let end = if mouth.contains(&row) { ':' } else { '|' };
        pitch += &format!("{end}{}{end}\n", String::from_iter(line));
    }

    let Score { left, right } = world.score;
    let guessed = update.frames_played - update.frames_confirmed;
    let cheer = if world.kickoff_in > 0 { "  GOAL!" } else { "" };
    format!("{side}{pitch}{side}{left}-{right}, with {guessed} frames guessed{cheer}\n")
}

/// Returns the nearest of `count` cells that are spread from `-reach` to `reach`.
fn cell(position: i64, reach: i64, count: i64) -> usize {
    (((position + reach) * (count - 1) + reach) / (2 * reach)) as usize
}
