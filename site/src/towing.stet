// Which canoe a pointer gets when it's pressed on the wall.
import ./scoring { Side }
import ./voyage { Rival }

// `held` has the canoes that other pointers are towing.
pub fn canoe_for(wanted: Side, held: [Side], rival: Rival) -> Side? {
  // A friend's canoe can't be taken from under their finger.
  claim if rival == :friend and result is some(side) { not held.has(side) }

  // A pointer goes without only if there's no canoe left.
  claim if result is none {
    every side: Side { held.has(side) }
  }

  // Against Rufus, all the fingers are one player's, so they can share.
  claim if rival == :neighbor or not held.has(wanted) { result == some(wanted) }

  if rival == :neighbor { return wanted }
  [wanted, wanted.other()].first_where(side => not held.has(side))
}
