// The voyage that's being played.
import router
import ./voyage { Voyage }

pub var current = Voyage(linked_number() else random_number(), :neighbor)

pub live round = @current.round
pub live reef = @round.reef
pub live leg = @current.leg

fn linked_number() -> Int? { (try router.query("voyage")).to_int() }

fn random_number() -> Int { Random.below(1_000_000) }
