// A law that's about more than one call. This file is only here for its proof.

import ./limits { Change, Hierarchy, Restriction, Value }

// A preference that was in effect is back in effect once a restriction has come and gone.
pub fn lifting_brings_back(
  edit org: Hierarchy,
  person: Text,
  level: Text,
  setting: Text,
  restriction: Restriction,
) -> Value? {
  claim if succeeds
      and (old org).knows(person, setting)
      and (old org).saved(person, setting) is some(saved)
      and (old org).is_legal(person, setting, saved) {
    result == saved
  }

  org.restrict(level, setting, restriction)
  org.lift(level, setting, restriction) catch _ { return none }
  resolution = org.resolve(person, setting) catch _ { return none }
  resolution.value
}
