# Reviews

## 2027-01-08, at commit 40e7161
One bug, which is about time. I found no wrong answer, lost packet or panic.

I read the code and its claims, ran the tests on new inputs for three more minutes, and ran the demo and the README's first example, the latter from a new project. I then reserved, cut, repaired, resized, rerouted and released up to 50,000 paths on grids, full meshes, hubs, chains, rings and bundles of parallel links. Those had equal, zero, tiny and hour-long delays, were roomy or full, and had from no ducts to 5,000. I also tried forged ids, an empty route, a backbone with no links, and the gaps below.

### Bug: one duct's cut takes minutes on a small ring of many-fibre cables
**Input.** Make a ring of 20 routers. Join each to the next by F parallel links, each of capacity 1,000,000 and 1 ms, and put each such bundle in a duct of its own. Going through every ordered pair of routers, reserve a path of bandwidth 1, and do that R times over. Then call `cut_duct(Duct(0))` and `settle()`.

**Right answer.** It should take seconds at most. No link is near full, and the same number of paths move and of events come whatever F is: for R = 50, that's 5,100 moves and 43,100 events. Cables of 48 or 96 fibres are ordinary, and are what ducts are for. The README's slow loads don't cover this, since its huge ring has 1,000 routers, and its huge duct is slow after a repair, with 60 million events.

**What it did,** in a program made by `stet build`:

| F | R | Paths | `settle` took |
|-|-|-|-|
| 1 | 50 | 19,000 | 0.06 s |
| 24 | 50 | 19,000 | 0.9 s |
| 48 | 50 | 19,000 | 80 s |
| 96 | 1 | 380 | 19 s |
| 96 | 10 | 3,800 | 272 s |
| 96 | 50 | 19,000 | stopped after 500 s |

Two other calls are slow on that ring with F = 96:
- With R = 1 and the duct still cut, 100 calls of `reserve(Router(0), Router(1), 1)` took 83 s. With F = 24 they took 0.02 s.
- With capacity 1,000 and 50,000 random paths of bandwidth 1 to 10, `repair_duct` and `settle` took 109 s, for 764,000 events.

### For the owner to decide
These follow NOTES.md or the code's own comments, so I don't count them as bugs, but each could hurt a user. Links are given as (capacity, delay), and join A and B unless it says otherwise.
1. **A broken path stays broken though a route is free.** On (10, 1 ms), (10, 2 ms) and (10, 3 ms), reserve 10 twice, cut links 0 and 1, settle, and release the second path. The first stays `:broken` beside an empty link 2, with no further event, until the caller calls `reroute`.
2. **A small detour caps a path's growth.** On (100, 1 ms), (10, 2 ms) and (100, 3 ms), a path of 10 can't be set to 11, and fails with `:link_full(1)`. `reroute` picks the same detour again, so it doesn't help. Yet a second, protected path of 90 is accepted on the same route.
3. **A protected path can send twice its bandwidth over a full link.** With (10, 50 ms) and (10, 1 ms) from A to B, and two of (10, 1 ms) from B to C, move a path of 10 from the slow link to the quick one while sending a packet each millisecond. B to C carries two a millisecond for 49 ms, and the status is `:protected` throughout.
4. **`:best_effort` can take a far slower route to get detours.** Given a 2 ms route with room but no detours, and a 200 ms one with them, it took the second. The comment on `reserve` allows that, but NOTES.md says "A route has the least delay among those with room".
5. **A rise is refused for a route that the path has left.** On (10, 5 ms) and two of (100, 1 ms), move a path of 10 from link 0 to link 1. After `:moved`, setting it to 50 fails with `:link_full(0)`. It succeeds 5 ms later, and no event marks that. This is the first open question in NOTES.md.
6. **A broken path can grow.** On one link that is cut, a best-effort path was raised from 1 to 10 with no sign that nothing gets through. This is the second open question.
7. **A route is refused though detours for it would fit.** Take A–B and B–C (1 ms, in one duct), A–X, X–B and X–C (5 ms, with X–B and B–C in another duct) and a second A–B (20 ms), all of capacity 10. `move_to` of a path of 10 onto links 0 and 1 fails with `:no_detour(1)`, though both detours would fit if they went over the second A–B. The README warns of this.

## 2027-01-08, a second look, at commit 72a1f4f
Two more bugs, both about time, and neither needs a duct or a parallel link. I found no wrong answer, lost packet or panic. The code hasn't changed, so the bug above is still open.

I read the code, and timed shapes that the first review doesn't list: two-tier (leaf and spine) networks, links laid over a grid of up to 13,000 shared conduits, ladders, access rings on a core, near-trees of 10,000 routers and dense meshes. On each I ran single cuts, 30 cuts at once, repairs, reroutes, resizes and releases. The package agreed with tests/plain on 800 histories of 400 steps, on dense shapes with large, overlapping ducts and many links down, and with 4.3 million packets in flight. In 18,000 single failures of small, full backbones, with random requests during the recovery, no link's `working` passed its capacity. Rerouting 33,850 protected paths left every one protected.

Times below are from programs made by `stet build`, on a machine that was running other timings too. Each draws from `random.new(1)`: a source, then a different destination, and then a bandwidth from 1 to 10.

### Bug: cuts and repairs take minutes after a two-tier network has been busy, even once it's empty
**Input.** Join each of 256 leaf routers to each of 64 spine routers, by a link of capacity 100 and 1 ms. Reserve 100,000 random paths between leaves, which are all accepted and take about a third of the leaves' capacity. Take the first spine out, by calling `cut` on each of its 256 links, and `settle`. Then `repair` each, and `settle`. Release every path, `settle`, and do the cuts and repairs again.

**Right answer.** The repairs should take seconds, since they give two events. With no path left, both the cuts and the repairs should take next to no time. This is none of the README's three slow loads.

**What it did:**

| Step | Events | The package | tests/plain |
|-|-|-|-|
| Reserving | | 147 s | 239 s |
| The 256 cuts | 122,379 | 98 s | 58 s |
| The 256 repairs | 2 | **99 s** | 4 s |
| The cuts, with no paths | 0 | **105 s** | not timed |
| The repairs, with no paths | 0 | **132 s** | not timed |

With capacity 1,000,000, each of the last three steps took under 0.7 s. For a quicker trial, use 128 leaves, 32 spines and 40,000 requests, where they took 6 to 10 s each.

### Bug: after ten brief cuts, rerouting is over 200 times slower
**Input.** Join each of 128 leaves to each of 32 spines, by a link of capacity 20 and 1 ms. Ask for 20,000 random paths among all 160 routers, of which 14,833 are accepted. Ten times over, cut a random link, `settle`, repair it and `settle`. Then `reroute` every path, and `settle`.

**Right answer.** It should take seconds at most. All the links are up again, and the same reroutes take 0.35 s if the ten cuts are left out. tests/plain, which has none of the shortcuts, takes 7 s after the cuts.

**What it did.** It took 87 s. A second round of reroutes straight afterward took 1.8 s.

### More for the owner to decide
These follow NOTES.md or the README, but could hurt a user. Links are written as in the list above.

8. **A brief cut can leave a path that required protection without it for good.** Take A–B (10, 1 ms), and A–C and C–B (10, 5 ms) in one duct. Reserve 1 from A to B, cut A–B, and repair it 1 ms later. The path still moves to A–C–B, at 20 ms, where neither link can have a detour. It reports `:left_unguarded`, and stays `:unprotected` beside its empty old route until the caller calls `reroute`.
9. **A path can lose its protection with no event, and its source doesn't try to get it back.** On (10, 1 ms), (5, 2 ms), (10, 3 ms) and (5, 4 ms), reserve 10 and then 5, so that both detours are on link 2. Cut link 0, and settle. The second path is `:unprotected`, and no event names it. Link 3 is empty, and `reroute` protects the path again.
10. **A released path holds its bandwidth long after its last packet has arrived.** On (10, 1 ms) and (10, 200 ms), reserve 10, send a packet, settle, and release the path. The packet arrived at 1 ms, yet reserving 10 at 199 ms fails with `:no_route`. No event says when the room comes back.
11. **`packets_carried` can take a thousand times the README's "tens of microseconds".** On a ladder of 2 × 300 routers with 1 ms links, 8,465 paths and ten packets just sent on each, 100 calls took 2.5 s.
