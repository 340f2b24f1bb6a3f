// What Rufus has to say for himself.
import ./neighbor { Hunch }
import ./voyage { Haul, Voyage }

// Each list has a line for every reef, so he doesn't repeat himself within a voyage.
const bluffs = [
  "Tiles? I make the sun come up. I think I can manage worms.",
  "Take your time. I'll be polishing my buckets.",
  "I can feel the date in my wattles.",
  "Lovely grouting. Shame about your chances.",
]

const parked = [
  "Parked. You may applaud.",
  "Don't follow me. It's embarrassing for us both.",
  "I'd have been quicker, but I stopped to preen.",
  "This tile and I have an understanding.",
]

const victories = [
  "The early bird gets the worm. It's practically the law.",
  "Cock-a-doodle-TOLD-you!",
  "May I borrow your buckets? You don't seem to need them.",
  "Some study the moon. Some are simply gifted.",
]

const excuses = [
  "The moon was in my eyes.",
  "I had the right night. The worms got it wrong.",
  "I'm cutting down on worms anyway.",
  "I let you have that one. It's called being a neighbor.",
]

table while_studying(hunch: Hunch) -> Str? {
  :lost    => none
  :curious => "I'm not looking at your wall. I'm looking near it."
  :warm    => "Ooh, stripes. Do go on dawdling."
  :sure    => "Oh, I see it now. You'd better paddle fast."
}

pub fn remark(voyage: Voyage, is_lined_up: Bool) -> Text {
  match voyage.round.stage {
    :studying => {
      if while_studying(voyage.hunch()) is some(line) { return line }
      if is_lined_up { "A column. Pure coincidence. Ignore it." } else { one_of(bluffs, voyage) }
    }
    :racing(_) if voyage.round.canoes.at(:taro) is none => "Make way! Genius paddling through."
    :racing(_) => one_of(parked, voyage)
    :sweeping | :landed => if voyage.haul() is some(haul) {
      on_landing(voyage, haul)
    } else {
      "Any night now. Any night…"
    }
  }
}

fn on_landing(voyage: Voyage, haul: Haul) -> Text {
  if haul.buckets(:taro) == 0 { return one_of(excuses, voyage) }
  if haul.buckets(:mango) > 0 { return "A tie, though my worms are clearly longer." }
  if haul.canoes.at(:mango) is none { return "The canoe goes in the water, neighbor." }
  one_of(victories, voyage)
}

pub fn farewell(voyage: Voyage) -> Text {
  match voyage.leaders() {
    [:mango] => "Best of nine? I was molting."
    [:taro] => "I shall be announcing this every morning, at dawn."
    else => "Let's call it a draw that I won."
  }
}

fn one_of(lines: [Str], voyage: Voyage) -> Text {
  lines[(voyage.number.floor_mod(lines.size) + Int(voyage.leg)) % lines.size]
}
