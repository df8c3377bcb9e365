// Which permitted number, or position among a choice's options, stands in for the one that's
// wanted.

pub type Policy =
  | nearest  // The closest permitted value, and the lower one if two are equally close.
  | down     // The closest one below, or if there's none, the lowest.
  | up       // The closest one above, or if there's none, the highest.
  | reset    // The setting's default, or the permitted value that's nearest to the default.

// Whether the policy, aiming at the target, likes `chosen` at least as well as `other`.
pub spec fn Policy.prefers(self, target: Int, chosen: Int, other: Int) -> Bool {
  match self {
    :down => if other <= target { other <= chosen <= target } else { chosen <= other }
    :up => if other >= target { target <= chosen <= other } else { chosen >= other }
    :nearest | :reset => {
      distance = (chosen - target).abs()
      other_distance = (other - target).abs()
      distance < other_distance or (distance == other_distance and chosen <= other)
    }
  }
}

internal fn Policy.best(self, target: Int, candidates: [Int]) -> Int {
  require not candidates.is_empty()
  claim candidates.has(result)
  claim every other in candidates { @prefers(target, result, other) }

  candidates.min_by(n => (@is_wrong_way(target, n), (i128(n) - target).abs(), n)) else never
}

fn Policy.is_wrong_way(self, target: Int, n: Int) -> Bool {
  match self {
    :down => n > target
    :up => n < target
    :nearest | :reset => false
  }
}
