//! Stands in for a person holding a controller.

use stet_rollback::*;

use crate::Rng;

pub struct Bot {
    seat: usize,
    rng: Rng,
    held: u8,
}

impl Bot {
    pub fn new(seat: usize, seed: u64) -> Bot {
        Bot {
            seat,
            rng: Rng(seed.wrapping_add(seat as u64 + 1)),
            held: 0,
        }
    }

    /// Gets behind the ball and kicks it at the goal. Like a person, it reacts late and aims roughly.
    pub fn buttons(&mut self, world: &World) -> u8 {
        if self.rng.below(5) != 0 {
            return self.held;
        }

        let (me, ball) = (world.players[self.seat].body, world.ball);
        let forward = [1, -1][self.seat % 2];
        let is_behind = (ball.x - me.x) * forward > 0;
        let to_goal = (forward * HALF_LENGTH - ball.x, -ball.y);
        let length = to_goal.0.abs() + to_goal.1.abs() + 1;
        let x = ball.x - to_goal.0 * 800 / length;
        let misjudged = self.rng.below(801) as i64 - 400;
        let y = ball.y - to_goal.1 * 800 / length + misjudged;

        self.held =
            steer(x - me.x, BUTTON_LEFT, BUTTON_RIGHT) | steer(y - me.y, BUTTON_UP, BUTTON_DOWN);
        if is_behind || self.rng.below(8) == 0 {
            self.held |= BUTTON_KICK;
        }
        self.held
    }
}

fn steer(distance: i64, backward: u8, forward: u8) -> u8 {
    match distance {
        ..=-200 => backward,
        200.. => forward,
        _ => 0,
    }
}
