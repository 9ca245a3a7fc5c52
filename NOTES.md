# Notes

## Open questions
- **Does "survives" cover a packet that is on the cable as it's cut?** We take it that it doesn't. That packet is reported as lost. Every other packet of a protected path arrives.
- **Does "within the reserved capacity" ask for queues or policing?** We take it as a promise about bookings: after one cut, the bandwidth of all the paths that cross a link fits in what was reserved there. Packets have no size and never queue, and a sender is trusted to keep to its bandwidth.
- **What does "protected" mean while a link is already down?** We take it to mean that the path would survive one more cut, given the traffic that is already on detours.

## Rules that must always hold
1. A path that is reported as protected keeps delivering when any one link is cut, and no link that it then crosses carries more than was reserved there.
2. A detour never uses the link that it protects.
3. Traffic moves only to a replacement that is fully installed, and moving loses no packet.
4. A packet leaves at its own path's destination, with no labels remaining.
5. No link is promised more than it can carry under any one cut. Detours share spare capacity only if they guard different links.
6. A request that is refused changes nothing, and a released path gives back all its bandwidth and labels.
