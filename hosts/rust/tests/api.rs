//! Calls the library directly, as a client would.

use stet_rollback::*;

fn input(frame: usize, player: i64, buttons: u8) -> Input {
    Input {
        frame,
        player,
        buttons,
    }
}

#[test]
fn a_match_has_two_to_four_players() {
    for count in -1..=5 {
        assert_eq!(Session::new(count, 8).is_ok(), (2..=4).contains(&count));
    }
}

#[test]
fn a_winning_score_is_from_1_to_99() {
    for goals in [i64::MIN, -1, 0, 1, 5, 99, 100, 257, i64::MAX] {
        let session = Session::with_winning_score(2, 8, goals);
        assert_eq!(session.is_ok(), (1..=99).contains(&goals));
    }
}

#[test]
fn a_bad_input_is_refused_and_the_match_goes_on() {
    let mut session = Session::new(2, 8).unwrap();
    session.add_input(&input(0, 0, BUTTON_RIGHT)).unwrap();

    for out_of_range in [
        input(0, -1, 0),
        input(0, 4, 0),
        input(0, 1, 32),
        input(usize::MAX, 1, 0),
    ] {
        assert!(matches!(
            session.add_input(&out_of_range),
            Err(stet::Error::Call(_))
        ));
    }
    assert!(matches!(
        session.add_input(&input(0, 2, 0)),
        Err(stet::Error::Failed(BadInput::NoSuchPlayer))
    ));
    assert!(matches!(
        session.add_input(&input(0, 0, BUTTON_LEFT)),
        Err(stet::Error::Failed(BadInput::Conflict))
    ));

    let update = session.advance().unwrap();
    assert_eq!(update.world.players[0].body.dx, 30);
    assert_eq!(update.frames_confirmed, 0);
}

#[test]
fn a_goal_is_tentative_until_its_inputs_are_known() {
    let mut session = Session::new(2, 100).unwrap();
    session.add_input(&input(0, 1, BUTTON_UP)).unwrap();
    let mut events = Vec::new();
    for frame in 0..100 {
        session
            .add_input(&input(frame, 0, BUTTON_RIGHT | BUTTON_KICK))
            .unwrap();
        events.extend(session.advance().unwrap().events);
    }

    let kick_and_goal = |status| {
        [(27, Effect::Kick(0)), (94, Effect::Goal(Team::Left))].map(|(frame, effect)| Event {
            frame,
            effect,
            status,
        })
    };
    assert_eq!(events, kick_and_goal(Status::Tentative));

    for frame in (1..100).rev() {
        assert_eq!(session.settle().unwrap().events, []);
        session.add_input(&input(frame, 1, BUTTON_UP)).unwrap();
    }
    let update = session.settle().unwrap();
    assert_eq!(update.events, kick_and_goal(Status::Confirmed));

    // This was recorded from a run. If it changes, new builds can't play against old ones.
    assert_eq!(
        update.checksum,
        Some(Checksum {
            frame: 99,
            value: 11515129994991820739
        })
    );
}

#[test]
fn an_hour_can_arrive_backward_after_a_minute_of_guesses() {
    const MINUTE: usize = 60 * 60;
    const HOUR: usize = 60 * MINUTE;
    let scripted = |frame: usize, player: i64| {
        input(
            frame,
            player,
            ((frame / 37 + 1) * (2 * player as usize + 5) % 32) as u8,
        )
    };

    let mut prompt = Session::new(4, 0).unwrap();
    let mut late = Session::new(4, MINUTE).unwrap();
    for frame in 0..HOUR {
        for player in 0..4 {
            prompt.add_input(&scripted(frame, player)).unwrap();
        }
        prompt.advance().unwrap();
        late.advance().unwrap();
    }
    assert_eq!(late.advance().unwrap().waiting_for, [0, 1, 2, 3]);

    for frame in (0..HOUR).rev() {
        for player in 0..4 {
            late.add_input(&scripted(frame, player)).unwrap();
        }
    }
    assert_eq!(late.settle().unwrap().frames_replayed, MINUTE);

    for _ in MINUTE..HOUR {
        late.advance().unwrap();
    }
    let (update, expected) = (late.settle().unwrap(), prompt.settle().unwrap());
    assert_eq!(update.frames_confirmed, HOUR);
    assert_eq!(update.world, expected.world);
    assert_eq!(update.checksum, expected.checksum);

    // This was recorded along with those in tests/compatibility.tests.
    assert_eq!(update.checksum.unwrap().value, 9304952641989619829);
}

#[test]
fn a_notice_that_is_out_of_range_is_refused() {
    let mut session = Session::new(3, 8).unwrap();
    for (giver, leaver, frame) in [(-1, 2, 0), (0, 4, 0), (0, 2, usize::MAX)] {
        let notice = Notice {
            giver,
            leaver,
            frame,
        };
        assert!(matches!(
            session.add_notice(&notice),
            Err(stet::Error::Call(_))
        ));
    }
    assert!(matches!(
        session.give_notice(0, 3),
        Err(stet::Error::Failed(BadNotice::NoSuchPlayer))
    ));
    assert_eq!(session.give_notice(0, 2).unwrap().frame, 0);
}

#[test]
fn a_refused_notice_says_why() {
    let mut session = Session::new(3, 12).unwrap();
    for frame in 0..20 {
        for player in 0..3 {
            session.add_input(&input(frame, player, 0)).unwrap();
        }
        session.advance().unwrap();
    }

    let mut check = |giver, leaver, frame, expected: &str| {
        let notice = Notice {
            giver,
            leaver,
            frame,
        };
        match session.add_notice(&notice) {
            Ok(()) => assert_eq!("accepted", expected),
            Err(error) => assert_eq!(error.to_string(), expected),
        }
    };
    check(3, 3, 0, "that player isn't in this match");
    check(1, 1, 0, "a player can't give notice about themselves");
    check(0, 2, 10, "accepted");
    let conflict = "that notice was already given with a different frame";
    check(0, 2, 11, conflict);
    let too_late = "player 2 would go out in frame 14, which is confirmed";
    check(1, 2, 14, too_late);
    check(1, 2, 20, "accepted");
    assert_eq!(session.drop_frame(2).unwrap(), Some(20));
}

#[test]
fn an_hour_of_a_leavers_inputs_is_kept_and_has_no_effect() {
    const MINUTE: usize = 60 * 60;
    const HOUR: usize = 60 * MINUTE;
    let notice = Notice {
        giver: 1,
        leaver: 2,
        frame: 0,
    };

    // One drops the leaver at once. The other first guesses a minute, and hears all that they press.
    let mut prompt = Session::new(3, 0).unwrap();
    let mut late = Session::new(3, MINUTE).unwrap();
    for session in [&mut prompt, &mut late] {
        session.give_notice(0, 2).unwrap();
    }
    prompt.add_notice(&notice).unwrap();
    for frame in 0..HOUR {
        if frame == MINUTE {
            assert_eq!(late.advance().unwrap().waiting_for, [2]);
            late.add_notice(&notice).unwrap();
            assert_eq!(late.settle().unwrap().frames_replayed, MINUTE);
        }
        late.add_input(&input(frame, 2, BUTTON_RIGHT | BUTTON_KICK))
            .unwrap();
        for session in [&mut prompt, &mut late] {
            for player in 0..2 {
                session
                    .add_input(&input(frame, player, (frame / 37 % 32) as u8))
                    .unwrap();
            }
            session.advance().unwrap();
        }
    }

    let update = late.settle().unwrap();
    assert_eq!(update, prompt.settle().unwrap());
    assert_eq!(update.frames_confirmed, HOUR);
    assert_eq!(late.first_missing(2).unwrap(), HOUR);

    // This was recorded from a run. If it changes, new builds can't drop a player with old ones.
    assert_eq!(update.checksum.unwrap().value, 13852174473328179914);
}

#[test]
fn a_first_to_99_ends_at_the_99th_goal_after_a_minute_of_guesses() {
    const MINUTE: usize = 60 * 60;
    // The first goal is in frame 94, and there's another every 155 frames.
    const LAST_FRAME: usize = 94 + 98 * 155;
    let held = |frame, player| {
        input(
            frame,
            player,
            [BUTTON_RIGHT | BUTTON_KICK, BUTTON_UP][player as usize],
        )
    };

    let mut session = Session::with_winning_score(2, MINUTE, 99).unwrap();
    let mut endless = Session::new(2, 0).unwrap();
    for frame in 0..LAST_FRAME + MINUTE {
        session.add_input(&held(frame, 0)).unwrap();
        if frame < LAST_FRAME {
            session.add_input(&held(frame, 1)).unwrap();
        }
        let update = session.advance().unwrap();
        assert!(update.outcome.is_none() && update.world.score.left <= 99);

        for player in 0..2 {
            endless.add_input(&held(frame, player)).unwrap();
        }
        endless.advance().unwrap();
    }
    assert_eq!(session.advance().unwrap().waiting_for, [1]);

    session.add_input(&held(LAST_FRAME, 1)).unwrap();
    let update = session.advance().unwrap();
    let expected = Outcome {
        winner: Team::Left,
        score: Score { left: 99, right: 0 },
        last_frame: LAST_FRAME,
    };
    assert_eq!(update.outcome, Some(expected));
    assert_eq!(update.checksum, endless.checksum(LAST_FRAME).unwrap());
}
