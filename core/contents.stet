// The terms that claims use for one source's quotes. None of this is compiled.

import ./slots { Placement }

pub type Contents = SpecMap<u64, Placement>

// The id now has this placement, or none, and every other id has what it had.
pub spec fn is_updated(before: Contents, after: Contents, id: u64, placed: Placement?) -> Bool {
  every other: u64 {
    after.get(other) == if other == id { placed } else { before.get(other) }
  }
}

// A step of a walk gives one of the quotes that were left, or none if they have all been visited.
pub spec fn is_step(before: Contents, after: Contents, found: (u64, Placement)?) -> Bool {
  if found is some((id, placed)) {
    before.get(id) == placed and is_updated(before, after, id, none)
  } else {
    every id: u64 { before.get(id) is none and after.get(id) is none }
  }
}
