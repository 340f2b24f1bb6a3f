stet 56 sha384:658c0ceddce032c2ec93ad0d6c2df790ca35b82e3f3ce2910de0543e517042ed50e513aa28f6096ac7d51be6bb79e9c1

// The sites that the page may load from or send to. It checks each address against this as it runs (stet doc NEEDS, Pages).
limits site
  may connect to self

  // No view can ask a reef for its answer. It hears of it from a sighting or a haul, in good time.
  only site/src/round, site/src/voyage may use site/src/reef.Reef.secret_rule
  only site/src/round, site/src/voyage may use site/src/reef.Reef.next_rising

  // Nor can it ask for the random numbers that a reef or Rufus's move is drawn from.
  only site/src/calm_sea, site/src/open_sea, site/src/voyage may use site/src/streams.start

  // Nor can it ask what a storm hides, or which marks are glows. It hears of those from a round.
  only site/src/round may use site/src/reef.Reef.past_risings
  only site/src/round, site/src/open_sea may use site/src/reef.Reef.hazards
  only site/src/round, site/src/voyage, site/src/calm_sea, site/src/open_sea may use site/src/reef.Reef.evidence

  // Nor can it find them out by examining or plumbing a copy of the game.
  only site/src/voyage may use site/src/round.Round.new
  only site/src/voyage may use site/src/round.Round.examine
  only site/src/voyage may use site/src/round.Round.lower_line
  only site/src/game may use site/src/voyage.Voyage.examine
  only site/src/game may use site/src/voyage.Voyage.lower_line

  // Nor can a view peek by running a copy of the game forward, to the rising or to Rufus's move.
  only site/src/voyage may use site/src/round.Round.pass_night
  only site/src/voyage may use site/src/round.Round.count_down
  only site/src/game may use site/src/voyage.Voyage.pass_night
  only site/src/game may use site/src/voyage.Voyage.pass_second

  // Nor can it peek by resuming from progress that it has made up.
  only site/src/voyage may use site/src/round.Round.resume
  only site/src/keeping may use site/src/voyage.arrive
  only site/src/keeping may use site/src/voyage.rejoin
  only site/src/game may use site/src/keeping.opening_voyage
  only site/src/keeping may use site/src/game.take_up

ui site/
