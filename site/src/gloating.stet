// What Rufus has to say for himself.
import ./calm_rufus { Hunch }
import ./open_rufus { Way }
import ./voyage { Haul, Voyage }

// Each list has a line for every reef, so he doesn't repeat himself within a voyage.
const bluffs = [
  "Tiles? I make the sun come up. I think I can manage worms.",
  "Take your time. I'll be polishing my buckets.",
  "I can feel the date in my wattles.",
  "Lovely grouting. Shame about your chances.",
]

const parked = [
  "Parked. You may applaud.",
  "Don't follow me. It's embarrassing for us both.",
  "I'd have been quicker, but I stopped to preen.",
  "This tile and I have an understanding.",
]

const victories = [
  "The early bird gets the worm. It's practically the law.",
  "Cock-a-doodle-TOLD-you!",
  "May I borrow your buckets? You don't seem to need them.",
  "Some study the moon. Some are simply gifted.",
]

const excuses = [
  "The moon was in my eyes.",
  "I had the right night. The worms got it wrong.",
  "I'm cutting down on worms anyway.",
  "I let you have that one. It's called being a neighbor.",
]

table while_studying(hunch: Hunch) -> Str? {
  :lost    => none
  :curious => "I'm not looking at your wall. I'm looking near it."
  :warm    => "Ooh, stripes. Do go on dawdling."
  :sure    => "Oh, I see it now. You'd better paddle fast."
}

type Boast = plan | arrival | victory | excuse

// On the open sea he boasts of his way of reading the wall. He names no date or year, which would
// tell a rising from a glow.
table boast(way: Way, occasion: Boast) -> Str {
  :copying  | :plan    => "Same date as last time. Worms have no imagination."
  :copying  | :arrival => "Last time's date, beautifully copied."
  :copying  | :victory => "Why think, when you can copy?"
  :copying  | :excuse  => "I copied it perfectly. The worms didn't."
  :halving  | :plan    => "Halfway between the earliest and the latest. It's called mathematics."
  :halving  | :arrival => "Exactly halfway. I measured it in wingspans."
  :halving  | :victory => "I met the worms halfway. They appreciated it."
  :halving  | :excuse  => "I went halfway. The worms might have done the same."
  :plumbing | :plan    => "I can see just where the line points. You'd better paddle fast."
  :plumbing | :arrival => "I followed the line. Do try to keep up."
  :plumbing | :victory => "Straight down the line, and straight into my buckets."
  :plumbing | :excuse  => "The line was mine. You merely got there first."
}

fn boast_or(voyage: Voyage, occasion: Boast, calm_lines: [Str]) -> Text {
  if voyage.sea == :open { boast(voyage.way(), occasion) } else { one_of(calm_lines, voyage) }
}

pub fn remark(voyage: Voyage, is_lined_up: Bool) -> Text {
  match voyage.round.stage {
    :studying if voyage.sea == :open => boast(voyage.way(), :plan)
    :studying => {
      if while_studying(voyage.hunch()) is some(line) { return line }
      if is_lined_up { "A column. Pure coincidence. Ignore it." } else { one_of(bluffs, voyage) }
    }
    :racing(_) if voyage.round.canoes.at(:taro) is none => "Make way! Genius paddling through."
    :racing(_) => boast_or(voyage, :arrival, parked)
    :sweeping | :landed => if voyage.haul() is some(haul) {
      on_landing(voyage, haul)
    } else {
      "Any night now. Any night…"
    }
  }
}

fn on_landing(voyage: Voyage, haul: Haul) -> Text {
  if haul.buckets(:taro) == 0 { return boast_or(voyage, :excuse, excuses) }
  if haul.buckets(:mango) > 0 { return "A tie, though my worms are clearly longer." }
  if haul.canoes.at(:mango) is none { return "The canoe goes in the water, neighbor." }
  boast_or(voyage, :victory, victories)
}

pub fn farewell(voyage: Voyage) -> Text {
  match voyage.leaders() {
    [:mango] => "Best of nine? I was molting."
    [:taro] => "I shall be announcing this every morning, at dawn."
    else => "Let's call it a draw that I won."
  }
}

fn one_of(lines: [Str], voyage: Voyage) -> Text {
  lines[(voyage.number.floor_mod(lines.size) + Int(voyage.leg)) % lines.size]
}
