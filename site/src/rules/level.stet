// The four levels of a town, from the largest down.

pub table Level | label: Str     | noun: Str {
  town          | "Town"         | "town"
  sector        | "Sector"       | "sector"
  neighborhood  | "Neighborhood" | "neighborhood"
  block         | "Block"        | "block"
}

pub fn Level.is_above(self, other: Level) -> Bool { Int(self) < Int(other) }

pub fn Level.holds(self, other: Level) -> Bool { Int(self) + 1 == Int(other) }

// The claims about areas all rest on these two, so here they're spelled out.
pub proof fn levels_are_in_order(upper: Level, lower: Level) {
  claim upper.holds(lower)
    == ((upper, lower) is (:town, :sector) | (:sector, :neighborhood) | (:neighborhood, :block))
  claim upper.is_above(lower)
    == (upper.holds(lower) or (upper, lower) is (:town, :neighborhood | :block) | (:sector, :block))
}

// Nothing is above the town, which stands for itself here.
pub fn Level.above(self) -> Level { Level.all[max(Int(self) - 1, 0)] }

// Likewise, nothing is below a block.
pub fn Level.below(self) -> Level { Level.all[min(Int(self) + 1, Level.all.size - 1)] }
