// How the page puts a round's result into words.
import ./calendar { day_name }
import ./rule { Rule }
import ./scoring { Side }
import ./voyage { Haul, Sea, Voyage }

pub fn verdict(voyage: Voyage, haul: Haul) -> Text {
  match Side.all.filter(side => haul.buckets(side) > 0) {
    [] => "Nobody left the beach"
    [side] => "{does(voyage, side, "fill")} {buckets(haul.buckets(side))}!"
    else => "A dead heat: {buckets(haul.buckets(:mango))} each"
  }
}

pub fn final_verdict(voyage: Voyage) -> Text {
  [winner] = voyage.leaders() else return "All square, at {buckets(voyage.total(:mango))} each"
  "{does(voyage, winner, "win")}, {buckets(voyage.total(winner))} to {voyage.total(winner.other())}!"
}

// Such as "You fill" or "Rufus fills".
fn does(voyage: Voyage, side: Side, verb: Str) -> Text {
  is_you = voyage.rival == :neighbor and side == :mango
  if is_you { "You {verb}" } else { "{voyage.name(side)} {verb}s" }
}

pub fn buckets(count: Int) -> Text { count.with_noun("bucket", "buckets") }

pub fn miss(haul: Haul, side: Side) -> Text {
  night = haul.canoes.at(side) else return "on the beach"
  nights = (night - haul.rising).abs().with_noun("night", "nights")
  if night < haul.rising {
    "{nights} early"
  } else if night > haul.rising {
    "{nights} late"
  } else {
    "spot on"
  }
}

pub fn secret(rule: Rule) -> Text {
  "Here they rise on the first night from {day_name(rule.opening)} onward when the moon is {rule.age} nights old."
}

// The label of a button that changes to this sea.
pub fn sail(sea: Sea) -> Text { "Sail the {sea.name} sea" }
