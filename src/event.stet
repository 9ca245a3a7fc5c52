// What a backbone reports as its time passes.

import ./paths { PathId }
import ./topology { Link, Router }

pub data Event { at: Duration, path: PathId, kind: EventKind }

// An Int here is the packet's number, which `send` returned.
pub type EventKind =
  | delivered(Int, Router)
  | lost(Int, Link)       // It was on that link as it was cut, or came to it and had no detour.
  | moved                 // A replacement is fully installed, and new packets take it from now on.
  | move_abandoned        // A link of the replacement was cut before it was ready.
  | heard_of_cut(Link)    // The source has learned of a cut on the path's route or detours.
  | no_new_route          // The route is cut and no other has room, so the path stays for now.
  | left_unguarded(Link)  // The source looked for a detour around this link, and found none.
