// Which canoe a pointer gets when it's pressed on the wall.
import ./scoring { Side }
import ./voyage { Rival }

// How a press lies to one canoe. The boat is its hull and sail, and `distance` is to the middle of
// its tile.
pub data Contact { is_on_tile: Bool, is_on_boat: Bool, distance: F64 }

// The canoe that a press is on.
pub fn pressed_canoe(mango: Contact, taro: Contact) -> Side? {
  claim match result {
    some(:mango) => is_meant(mango, taro)
    some(:taro) => is_meant(taro, mango)
    none => not (mango.is_on_tile or mango.is_on_boat or taro.is_on_tile or taro.is_on_boat)
  }

  if mango.is_on_tile { return :mango }
  if taro.is_on_tile { return :taro }
  match (mango.is_on_boat, taro.is_on_boat) {
    (true, true) => if mango.distance < taro.distance { :mango } else { :taro }
    (true, false) => :mango
    (false, true) => :taro
    (false, false) => none
  }
}

spec fn is_meant(own: Contact, other: Contact) -> Bool {
  is_the_others = other.is_on_tile or (other.is_on_boat and other.distance < own.distance)
  own.is_on_tile or (own.is_on_boat and not is_the_others)
}

// `pressed` is the canoe that the pointer is on, `turn` is the one that the sign names, and `held`
// has those that other pointers are towing, or that are anchored.
pub fn canoe_for(pressed: Side?, turn: Side, held: [Side], rival: Rival) -> Side? {
  // A press on one canoe never gets the other.
  claim if pressed is some(side) { result != some(side.other()) }

  // A friend's canoe can't be taken from under their finger, or off its anchor.
  claim if rival == :friend and result is some(side) { not held.has(side) }

  // A press on neither goes without only if there's no canoe left.
  claim if pressed is none and result is none {
    every side: Side { held.has(side) }
  }

  // Against Rufus, all the fingers are one player's, so they can share.
  claim if rival == :neighbor or not held.has(pressed else turn) {
    result == some(pressed else turn)
  }

  wanted = pressed else turn
  if rival == :neighbor or not held.has(wanted) { return wanted }
  if pressed is none and not held.has(wanted.other()) { wanted.other() } else { none }
}
