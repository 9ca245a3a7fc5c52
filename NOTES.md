# Notes

## Open questions
There are none.

## Rules that must always hold
A failure is the cut of one link, or of one duct.

1. A path that is reported as protected keeps delivering after any one failure, and on each link that it then crosses, the paths' bandwidths add up to no more than was reserved there. Only a packet that is on a cable as it's cut is lost.
2. A detour never uses the link that it protects, or one that shares a duct with it.
3. Traffic moves only to a replacement that is fully installed, and moving loses no packet.
4. A packet leaves at its own path's destination, with no labels remaining.
5. No link is promised more than it can carry under any one failure. Detours that one failure would start together add up, even two of the same path, and the others share. A link's spare capacity is exactly the most that one more failure would add there.
6. A request that is refused changes nothing, and a released path gives back all its labels and all its bandwidth, however often that was changed.
7. Nothing that is booked for one path takes another's protection away, against a link's cut or a duct's. Only a cut can, and `status` relies on that.
8. A change of bandwidth never moves the path by itself, and never loses or delays a packet.
9. Once all is quiet, no path is broken if `reroute` would find it a route.

## Other rules
- The label tables alone decide where a packet goes, by one lookup at each router. Packets that enter by the same label share those lookups until a cut or a repair could affect them. A router that is sending packets into a detour also reads a second column of its table, at the same index.
- Reserved capacity is a promise about bookings. Packets have no size and never queue, and a sender is trusted to keep to its bandwidth.
- A source doesn't hold packets back when it moves to a quicker route, or leaves a detour. New packets then overtake the old ones, so a later link carries the path's traffic twice over for as long as the two delays differ, and nothing extra is booked.
- While links are down, "protected" means that the path would survive one more failure, given the traffic that is already on detours.
- A link has its whole capacity in each direction, and a cut takes out both. Routers don't fail, and the topology, with its ducts, is fixed once a Backbone is made of it.
- Bandwidth is a whole number from 0 to 2^48, and a link's delay is from 0 to 1 hour. A value outside those, a negative `advance`, or an unknown link in Topology's `capacity` or `is_up` is the caller's bug, and panics. A cut also panics if it leaves more than an Int can count on one link, which takes over 24,000 links of the largest capacity down at once.
- The clock counts microseconds, and stops at a Duration's limit of about 36,000 years.
- A route has the least delay among those with room, except that a slower one is taken to get a detour around every link, even for a best-effort path. Its detours are chosen in order from the source, each the quickest that has room beside those already chosen. That and the search for a fully protected route are greedy, so they can refuse a request that some other choice would meet. No path is ever pushed aside for another.
- A rise in a path's bandwidth needs room wherever the path is booked: on its route, on its old and coming routes, and on all their detours, under each failure that would start them. That goes for a best-effort path too, and no detour is dropped or replaced to make room. So a rise that only a new route has room for is refused until the old one is taken down.
- A link that is down has the room for a rise that its bookings leave, since they're kept for its repair. So a path can grow while it's on a detour, broken, or without a whole detour.
- A refused rise names a link that lacks the room in either direction. That's the first such link from the source on the path's route, or else on its coming route and then its old ones, oldest first. If only detours lack room, it's the one with the lowest number.
- Lowering a path's bandwidth frees the difference at once on all its routes, even while packets that were sent before are still on them.
- Labels are 32-bit numbers that each router hands out from 1, and reuses. There's no wire format.
- A detour that is one parallel link pushes no second label. On a longer one, the last router but one pops it.
- All the links that one call takes down or brings back change at the same instant, and their routers notice at once. A source hears of each link that changed, after the delay from its nearer end over the links that are up after the whole change, and never if it's cut off from both. News that arrives together is heard in order of link number. But whenever a source acts, it knows the state of every link.
- A source that hears of a cut on its route moves to any route with room, even an unprotected one for a path that required protection. If there's none, it reports `:no_new_route` and stays, on its detour if it has one.
- A source whose detour is cut or missing looks for another on the same route, and reports `:left_unguarded` if it finds none with room beside those that it has. It keeps a detour that other paths' detours are crowding, unless it finds one with room.
- When a source replaces some of its detours, those that it keeps count as already chosen, wherever they are on the route. It first chooses them all afresh, in order. If that leaves a link without the way around that it has, it keeps that one and chooses the rest again beside it. If it gains nothing so, it keeps all that are up, and looks for just the others.
- A source tries again for a route or a detour each time that it hears of a link coming back, or of another cut that affects it. Unless its path is broken, it doesn't when other paths free capacity or its own bandwidth is lowered, so call `reroute` then. While a path's route is cut and it isn't moving to a whole one, `reroute` and `move_to` accept an unprotected route too.
- A path waits for room from when its source reports `:no_new_route` while it's broken, until it begins a move, is released, or stops being broken by a repair.
- The sources of all the waiting paths try again 5 ms after room comes free anywhere, once all else at that instant is done. Room that comes free meanwhile doesn't put that off, and is covered by the same tries. The path that has waited longest goes first, and one that doesn't fit holds up no other. A try takes any route with room by an ordinary move, and gives no event if there's none.
- Room comes free when a released path or an old route is taken down, a move is abandoned or replaced, any path's bandwidth is lowered, or a link that has a detour comes back. A link's coming back is otherwise just news, which a source has to hear.
- A moving path may keep a link of its own route that others' detours have overfilled, and isn't protected while that lasts. `reroute` does so only if `reserve` would find no protected route.
- A path that has moved doesn't move back after a repair.
- A move takes one round trip of the new route. A later move replaces an unfinished one, and a cut on the new route abandons it, when the source hears or the reply reaches its next router, unless the link is back by then. A move goes ahead even if the new route has lost a detour meanwhile.
- An old route or a released path keeps its labels and bandwidth for the longest that a packet could take, detours included.
- A path counts as protected only if its old and coming routes are too, and no packet can still be on a detour around a repaired link.
- While a link is down, `usage` can show more than the capacity, since detours were sized for one failure at a time. Paths that the excess would affect aren't reported as protected.
