import ./nights { night_of }

type Move = study | examine | refold | lower_line | launch | park(Side) | drop_anchor(Side) | finish

fn Voyage.make(edit self, move: Move, luck: u8) {
  match move {
    :study => @pass_seconds(luck % 8)
    :examine => @examine(@round.marks()[luck % @round.marks().size])
    :refold => @refold(fold.narrowest + 77 * Int(luck))
    :lower_line => @lower_line()
    :launch => @launch()
    :park(side) => @park(side, @round.reef.next_rising() - luck % 4)
    :drop_anchor(side) => @drop_anchor(side)
    :finish => if @round.stage == :landed {
      @sail_on()
    } else {
      play_round(edit self, -Int(luck % 4))
    }
  }
}

test "after any moves, a voyage resumes just as it was" (
  number: Int,
  rival: Rival,
  sea: Sea,
  moves: List<(Move, u8)>,
) {
  var voyage = Voyage(number, rival, sea: sea)
  for (move, luck) in moves {
    voyage.make(move, luck)
    expect Voyage.resume(voyage.progress()) == voyage
  }
}

test "a sweep that's resumed starts again from New Year, and ends in the same catch" {
  var voyage = Voyage(7, :neighbor)
  voyage.launch()
  voyage.park(:mango, night_of("21 October"))
  voyage.pass_seconds(20)
  for _ in 0..200 { voyage.pass_night() }
  var resumed = Voyage.resume(voyage.progress()) else panic("it was played by the rules")
  expect resumed.round.stage == :sweeping and resumed.round.today == night_of("31 December, year 4")
  for _ in 0..365 {
    voyage.pass_night()
    resumed.pass_night()
  }

  expect resumed == voyage and resumed.total(:mango) == 5
}

test "progress that breaks a rule is refused" {
  var voyage = Voyage(7, :neighbor, sea: :open)
  voyage.launch()
  voyage.park(:mango, night_of("10 February"))
  voyage.pass_seconds(4)
  fair = voyage.progress()
  expect Voyage.resume(fair) == voyage
  for broken in [
    Progress { ..fair, left_behind: List.filled(4, Canoes()) },
    Progress { ..fair, line_lowered_at: :second },
    Progress { ..fair, line_lowered_at: :home, sea: :calm },
    Progress { ..fair, refolded_to: fold.widest - 1 },
    Progress { ..fair, seconds_studied: -1 },
    Progress { ..fair, seconds_studied: Int.max_value() },
    Progress { ..fair, play: Play { ..fair.play, stage: :racing(0) } },
    Progress { ..fair, play: Play { ..fair.play, stage: :racing(17) } },
    Progress { ..fair, play: Play { ..fair.play, canoes: Canoes() } },
    Progress { ..fair, rival: :friend, play: Play { ..fair.play, stage: :racing(21) } },
    Progress { ..fair, rival: :friend, play: Play { ..fair.play, stage: :studying } },
    Progress { ..fair, rival: :friend, play: Play { ..fair.play, anchored: [:taro, :mango] } },
    Progress {
      ..fair,
      rival: :friend,
      play: Play { ..fair.play, canoes: Canoes(), anchored: [:taro] },
    },
  ] {
    expect Voyage.resume(broken) is none
  }
}
