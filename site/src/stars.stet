// The most stars that each pattern has earned.
import storage

import ./patterns { Pattern }

live best = storage.slot("stars", Map<Pattern, Int>())

pub fn best_for(pattern: Pattern) -> Int { @best.value.get(pattern) else 0 }

pub fn award(pattern: Pattern, stars: Int) {
  @best.change(it => it[pattern] = max(it.get(pattern) else 0, stars))
}
