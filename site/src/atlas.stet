// What the two seas share. Their reefs are invented in calm_sea.stet and open_sea.stet.
import random { Rng }
import ./calendar { slivers }
import ./fold { Fold, offset_of }
import ./moon { LunarMonth, Moon }
import ./reef { Reef }
import ./rule { Rule }

// A leg is one of a voyage's four reefs, and has a name on each sea. `hue` is that of its glaze,
// and `seconds` is the time allowed for parking a canoe.
pub table Leg | calm_title: Str | open_title: Str   | hue: Int | seconds: Int {
  home        | "Home Lagoon"   | "Bare Passage"    | 218      | 20
  second      | "Plum Shoals"   | "Squall Reach"    | 268      | 15
  third       | "Kettle Bank"   | "Jellyfish Sound" | 196      | 12
  last        | "Far Indigo"    | "Grey Atoll"      | 242      | 10
}

pub fn strange_rule(month: LunarMonth, edit rng: Rng) -> Rule {
  claim result.moon.month == month

  Rule {
    moon: random_moon(month, edit rng),
    age: rng.between(2, 25),
    opening: rng.between(60, 320),
  }
}

pub fn random_moon(month: LunarMonth, edit rng: Rng) -> Moon {
  Moon { month, head_start: rng.below(month) }
}

// The wall starts at a width where no two marks stand near each other. It goes by the marks alone,
// so it says nothing of a hidden rising, or of which are glows.
pub fn opening_fold(reef: Reef) -> Fold {
  // No reef starts out solved.
  claim fold.settle(result, reef.month()) == result and result >= reef.month() + 2 * slivers

  folds = [38, 39, 40, 41].map(nights => nights * slivers)
  folds.max_by(width => closest_pair(reef, width)) else panic("there are four folds")
}

fn closest_pair(reef: Reef, width: Fold) -> Int {
  offsets = reef.marks().map(night => offset_of(night, width)).sorted()
  gaps = List.filled_by(offsets.size - 1, i => offsets[i + 1] - offsets[i])
  gaps.min() else panic("there are at least three marks")
}
