// The random streams of a voyage's number. Every old link depends on which job has which stream, so
// never move one. The next that's free is 13.
import random { Rng }
import ./atlas { Leg }

pub type Job = calm_moons | calm_reef(Leg) | calm_rufus(Leg) | open_reef(Leg) | open_moons

pub fn start(voyage: Int, job: Job) -> Rng {
  index = match job {
    // Home Lagoon has this stream too, but takes no moon from the shuffle.
    :calm_moons => 0
    :calm_reef(leg) => Int(leg)
    :calm_rufus(leg) => 4 + Int(leg)
    :open_reef(leg) => 8 + Int(leg)
    :open_moons => 12
  }

  random.stream(voyage, index)
}
