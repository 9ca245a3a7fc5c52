# Notes

## Open questions
- **Does "forwarding is one array lookup" ask the simulation to repeat that lookup for every packet?** We take it that it doesn't. The label tables alone decide where a packet goes, by one lookup at each router, but packets that enter by the same label share those lookups until a cut or a repair could affect them. A router that is sending packets into a detour also reads a second column of its table, at the same index.
- **Does "survives" cover a packet that is on the cable as it's cut?** We take it that it doesn't. That packet is reported as lost. Every other packet of a protected path arrives.
- **Does "within the reserved capacity" ask for queues or policing?** We take it as a promise about bookings: after one cut, the bandwidth of all the paths that cross a link fits in what was reserved there. Packets have no size and never queue, and a sender is trusted to keep to its bandwidth.
- **Does it cover the moment when a path moves to a quicker route?** We take it that it doesn't. New packets then overtake the old ones, so a later link carries the path's traffic twice over for as long as the two routes' delays differ, and nothing extra is booked. That also happens when a path leaves a detour, even after just one cut. To prevent it, the source would have to hold its packets back for that long.
- **What does "protected" mean while a link is already down?** We take it to mean that the path would survive one more cut, given the traffic that is already on detours.

## Rules that must always hold
1. A path that is reported as protected keeps delivering when any one link is cut, and on each link that it then crosses, the paths' bandwidths add up to no more than was reserved there.
2. A detour never uses the link that it protects.
3. Traffic moves only to a replacement that is fully installed, and moving loses no packet.
4. A packet leaves at its own path's destination, with no labels remaining.
5. No link is promised more than it can carry under any one cut. Detours share spare capacity only if they guard different links.
6. A request that is refused changes nothing, and a released path gives back all its bandwidth and labels.
7. Nothing that is booked for one path takes another's protection away. Only a cut can, and `status` relies on that.

## Other rules
- A link has its whole capacity in each direction, and a cut takes out both. Routers don't fail, and the topology is fixed once a Backbone is made of it.
- Bandwidth is a whole number from 0 to 2^48, and a link's delay is from 0 to 1 hour. A value outside those, a negative `advance`, or an unknown link in Topology's `capacity` or `is_up` is the caller's bug, and panics. A cut also panics if it leaves more than an Int can count on one link, which takes over 24,000 links of the largest capacity down at once.
- The clock counts microseconds, and stops at a Duration's limit of about 36,000 years.
- Routes and detours have the least delay among those with room. The search for a fully protected route is greedy, so it can refuse a request that some other route would meet. No path is ever pushed aside for another.
- Labels are 32-bit numbers that each router hands out from 1, and reuses. There's no wire format.
- A detour that is one parallel link pushes no second label. On a longer one, the last router but one pops it.
- The routers at a cut notice it at once. A source hears after the delay from the link's nearer end, and never if it's cut off from both. But whenever a source acts, it knows the state of every link.
- A source that hears of a cut on its route moves to any route with room, even an unprotected one for a path that required protection. If there's none, it reports `:no_new_route` and stays, on its detour if it has one.
- A source whose detour is cut or missing looks for another on the same route, and reports `:left_unguarded` if it finds none. It keeps a detour that other paths' detours are crowding, unless it finds one with room.
- A source tries either again when it hears of a repair, or of another cut that affects it. It doesn't when other paths free capacity, so call `reroute` then. While a path's route is cut and it isn't moving to a whole one, `reroute` and `move_to` accept an unprotected route too.
- A moving path may keep a link of its own route that others' detours have overfilled, and isn't protected while that lasts. `reroute` does so only if `reserve` would find no protected route.
- A path that has moved doesn't move back after a repair.
- A move takes one round trip of the new route. A later move replaces an unfinished one, and a cut on the new route abandons it, when the source hears or the reply reaches its next router, unless the link is back by then. A move goes ahead even if the new route has lost a detour meanwhile.
- An old route or a released path keeps its labels and bandwidth for the longest that a packet could take, detours included.
- A path counts as protected only if its old and coming routes are too, and no packet can still be on a detour around a repaired link.
- While a link is down, `usage` can show more than the capacity, since detours were sized for one cut at a time. Paths that the excess would affect aren't reported as protected.
