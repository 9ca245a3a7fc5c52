# Notes

## Rules that must always hold
A failure is the cut of one link, or of one duct.

1. A path that is reported as protected keeps delivering after any one failure, and on each link that it then crosses, the paths' bandwidths add up to no more than was reserved there. Only a packet that is on a cable as it's cut is lost.
2. A detour never uses the link that it protects, or one that shares a duct with it.
3. Traffic moves only to a replacement that is fully installed, and moving loses no packet.
4. A packet leaves at its own path's destination, with no labels remaining.
5. No link is promised more than it can carry under any one failure. Detours that one failure would start together add up, even two of the same path, and the others share. A link's spare capacity is exactly the most that one more failure would add there.
6. A request that is refused changes nothing, and a released path gives back all its labels and all its bandwidth, however often that was changed.
7. Nothing that is booked for one path takes another's protection away, against a link's cut or a duct's. Only a cut can, and `status` relies on that.
8. A change of bandwidth never moves the path by itself, and never loses or delays a packet.
9. Once all is quiet, no path is broken if `reroute` would find it a route.

## Other rules
**The model**
- A link has its whole capacity in each direction, and a cut takes out both. Routers don't fail, and the topology, with its ducts, is fixed once a Backbone is made of it.
- Packets have no size and never queue, and a sender is trusted to keep to its bandwidth.
- Bandwidth is a whole number from 0 to 2^48, and a link's delay is from 0 to 1 hour. A value outside those, a negative `advance`, or an unknown link in Topology's `capacity` or `is_up` is the caller's bug, and panics. A cut also panics if it leaves more than an Int can count on one link, which takes over 24,000 links of the largest capacity down at once.
- The clock counts microseconds, and stops at a Duration's limit of about 36,000 years.
- Labels are 32-bit numbers that each router hands out from 1, and reuses. There's no wire format. A detour that is one parallel link pushes no second label, and on a longer one, the last router but one pops it.
- While links are down, "protected" allows for the traffic that is already on detours. Those were sized for one failure at a time, so `usage` can then show more than the capacity, and the paths that the excess would affect aren't protected.

**Choosing routes and detours**
- A route has the least delay among those with room, except that a slower one is taken to get a detour around every link, even for a best-effort path. Its detours are chosen in order from the source, each the quickest that has room beside those already chosen. No path is ever pushed aside for another.
- A moving path may keep a link of its own route that others' detours have overfilled, and isn't protected while that lasts. `reroute` does so only if `reserve` would find no protected route.
- While a path's route is cut and it isn't moving to a whole one, any route with room will do, even an unprotected one for a path that required protection. That goes for its source, `reroute` and `move_to` alike.
- A source whose detour is cut or missing first chooses all its route's detours afresh. If that leaves a link without the way around that it has, even one that others' detours are crowding, it keeps that one and chooses the rest again. If it gains nothing so, it keeps all that are up, and looks for just the others. Those that it keeps count as already chosen, wherever they are on the route. It moves only if more links then have a detour.

**Moving and releasing**
- A move takes one round trip of the new route. A later move replaces an unfinished one, and a cut on the new route abandons it, when the source hears or the reply reaches its next router, unless the link is back by then. A move goes ahead even if the new route has lost a detour meanwhile, or the old one has been repaired, and the path doesn't move back.
- An old route or a released path keeps its labels and bandwidth for the longest that a packet could take, detours included. No event says when they come free.

**Changing a bandwidth**
- A rise needs room wherever the path is booked: on its route, on its old and coming routes, and on all their detours, under each failure that would start them. That goes for a best-effort path too. A link that is down has the room that its bookings leave, since they're kept for its repair, so a path can grow while it's on a detour, broken, or without a whole detour.
- A refused rise names a link that lacks the room in either direction. That's the first such link from the source on the path's route, or else on its coming route and then its old ones, oldest first. If only detours lack room, it's the one with the lowest number.
- A fall frees the difference at once on all the path's routes, even while packets that were sent before are still on them.

**Recovering**
- All the links that one call takes down or brings back change at the same instant, and their routers notice at once. A source hears of each link that changed, after the delay from its nearer end over the links that are up after the whole change, and never if it's cut off from both. News that arrives together is heard in order of link number. But whenever a source acts, it knows the state of every link.
- A source looks for the route or the detours that it lacks each time that it hears of a cut that affects it, or of any link coming back. It also looks for missing detours when an old route is taken down. Room that comes free prompts only a broken path's source:
  - Its path waits from when it reports `:no_new_route` while broken, until it begins a move, is released, or stops being broken by a repair.
  - Room comes free when a released path or an old route is taken down, a move is abandoned or replaced, any path's bandwidth is lowered, or a link comes back and so takes a path off a detour.
  - All the waiting paths are tried 5 ms later, once all else at that instant is done. Room that comes free meanwhile doesn't put that off, and is covered by the same tries.
  - The path that has waited longest goes first, and one that doesn't fit holds up no other. A try starts an ordinary move, or gives no event if no route has room.
