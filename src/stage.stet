// A leg as the claims see it, without the ids, cells and flags that make it quick.

import ./topology { Hop }

// The detour is empty if there is none.
pub spec data Stage { hop: Hop, detour: List<Hop> }

// The detour never uses the link that it protects, and takes no hop twice.
pub spec fn Stage.is_simple(self) -> Bool {
  every j, hop in @detour {
    hop.link() != @hop.link() and every i in 0..j { @detour[i] != hop }
  }
}
