// Spreads out from a router over the hops that the caller allows, and finds the least delay to each
// router that it reaches.
//
// A heap would visit the routers one at a time, and most of its branches would be mispredicted. So
// this visits all those within a limit together, in loops with no branches, and visits a router
// again if its delay then improves. When none is left, it raises the limit.

import ./topology { Hop, Router, Topology }

// A hop, with what a search needs to know about it. Delays here are in microseconds.
pub data Arc { hop: Hop, source: u32, target: u32, delay: u32 }

pub const unreached = 1 << 62

type Cost = Int where 0 <= it <= unreached

// A router's arcs are queued this many at a time.
const batch = 8

type ArcNumber = u32 where it <= u32.max_value() - batch

pub type Wave {
  arcs: List<Arc>,  // Each router's are together.
  first_arc: List<ArcNumber>,  // By router, with one more for the end.
  first_rise: Int,  // How far the limit is raised at first. It affects only the speed.
  pub readonly costs: List<Cost>,  // By router.
  last_round: List<Int>,  // By router, so that no round visits one twice.
  round: Int = 0,

  // The loops write every item to these, and then count it or not, so they're longer than their
  // contents.
  queue: List<u32>,     // The arcs to try next.
  near: List<u32>,      // The routers to visit next.
  far: List<u32> = [],  // Those beyond the limit.
  improved: List<u32>,  // A log of the routers whose costs fell, until it's as long as `costs`.
  logged: Size = 0,
}

pub fn Wave.new(topology: Topology) -> Wave {
  size = topology.router_count()
  var arcs = List<Arc>(), first_arc: List<ArcNumber> = [0]
  for source in 0..size {
    for hop in topology.hops_from(Router(u32(source))) {
      (target, delay) = (u32(topology.target(hop)), u32(topology.delay(hop).micros()))
      arcs.push(Arc { hop, source: u32(source), target, delay })
    }

    first_arc.push(u32(arcs.size))
  }

  median_delay = arcs.map(arc => arc.delay).sorted().get(arcs.size / 2) else 0
  Wave {
    first_arc,
    first_rise: max(Int(median_delay) / 2, 8),
    costs: List<Cost>.filled(size, unreached),
    last_round: List.filled(size, 0),
    queue: List.filled(arcs.size + batch, u32(0)),
    near: List.filled(size + 1, u32(0)),
    improved: List.filled(size + arcs.size + 1, u32(0)),
    arcs,
  }
}

pub fn Wave.arcs_from(self, router: u32) -> [Arc] {
  @arcs[@first_arc[router]..@first_arc[Int(router) + 1]]
}

// `estimates` has each router's delay to the goal, or less, and no hop may lower it by more than
// its own delay. Afterward, the cost is exact wherever it and the estimate add up to no more than
// the goal's cost. Elsewhere it may be too high.
pub fn Wave.spread(
  edit self,
  starts: [Router],
  goal: Router?,
  estimates: [u32],
  is_usable: fn(Hop) -> Bool,
) {
  for at in 0..min(estimates.size, 512) by 16 { estimates.prefetch(at) }
  @start(starts)

  var rise = @first_rise, limit = rise + estimates[Int(starts[0])]
  var sorted = 0, far_count = 0
  loop {
    best = if goal is some(router) { @costs[Int(router)] } else { unreached }
    limit = min(limit, best)

    var near_count = 0
    (near_count, far_count) = @sort_out(sorted, far_count, estimates, limit)
    while near_count == 0 {
      if limit == best or far_count == 0 { return }

      raised = min(limit + rise, best)
      (near_count, far_count) = @draw_near(far_count, estimates, limit, raised)
      (limit, rise) = (raised, rise + rise / 8)
    }

    sorted = min(@logged, @costs.size)
    arc_count = queue_arcs(@near[..near_count], @first_arc, edit @queue)
    @logged =
      sorted + relax(@arcs, @queue[..arc_count], edit @costs, edit @improved[sorted..], is_usable)
  }
}

// Visits the routers that the last spread reached, some of them more than once.
pub fn Wave.each_reached(self, visit: fn(u32)) {
  if @logged < @costs.size {
    for router in @improved[..@logged] { visit(router) }
    return
  }

  for router, cost in @costs {
    if cost != unreached { visit(u32(router)) }
  }
}

pub fn Wave.went_far(self) -> Bool { @logged >= @costs.size / 8 }

fn Wave.start(edit self, starts: [Router]) {
  if not @went_far() {
    for router in @improved[..@logged] { @costs[router] = unreached }
  } else {
    @costs.fill(unreached)
  }

  for at, router in starts {
    @costs[Int(router)] = 0
    @improved[at] = u32(router)
  }

  @logged = starts.size
}

// Puts the routers that were logged since `from` in `near` or `far`, and returns how many each has.
inline fn Wave.sort_out(
  edit self,
  from: Int,
  already_far: Int,
  estimates: [u32],
  limit: Int,
) -> (Int, Int) {
  @round += 1
  @far.grow_to(already_far + @logged - from, 0)

  round = @round
  var near_count = 0, far_count = already_far
  for router in @improved[from..@logged] {
    is_new = replace(edit @last_round[router], round) != round
    is_near = @costs[router] + estimates[router] <= limit
    @near[near_count] = router
    @far[far_count] = router
    near_count += Int(is_new & is_near)
    far_count += Int(is_new & (not is_near))
  }

  (near_count, far_count)
}

// The same for the routers in `far`, as the limit is raised. It drops those that have come within
// the old limit, since they were visited then.
inline fn Wave.draw_near(
  edit self,
  count: Int,
  estimates: [u32],
  old_limit: Int,
  limit: Int,
) -> (Int, Int) {
  @round += 1

  round = @round
  var near_count = 0, far_count = 0
  for at in 0..count {
    router = @far[at]
    is_new = replace(edit @last_round[router], round) != round
    total = @costs[router] + estimates[router]
    @near[near_count] = router
    @far[far_count] = router
    near_count += Int(is_new & (total > old_limit) & (total <= limit))
    far_count += Int(is_new & (total > limit))
  }

  (near_count, far_count)
}

// Lists the arcs that leave these routers, and returns how many there are.
inline fn queue_arcs(routers: [u32], first_arc: [ArcNumber], edit queue: [u32]) -> Int {
  var count = 0
  for router in routers {
    (first, end) = (first_arc[router], first_arc[Int(router) + 1])
    queue_batch(first, edit queue[count..count + batch])
    for arc in Int(first) + batch..end by batch {
      at = count + (arc - first)
      queue_batch(u32(arc), edit queue[at..at + batch])
    }

    count += end - first
  }

  count
}

inline fn queue_batch(first: ArcNumber, edit slots: [u32]) {
  require slots.size == batch

  for k in 0..batch { slots[k] = first + u32(k) }
}

// Tries each arc in the queue. Lists the routers whose costs fell, and returns how many there are.
inline fn relax(
  arcs: [Arc],
  queue: [u32],
  edit costs: [Cost],
  edit improved: [u32],
  is_usable: fn(Hop) -> Bool,
) -> Int {
  var count = 0
  for at in queue {
    arc = arcs[at]
    through = costs[arc.source] + arc.delay
    cost = if is_usable(arc.hop) { through } else { unreached }
    known = costs[arc.target]
    costs[arc.target] = min(cost, known)
    improved[count] = arc.target
    count += Int(cost < known)
  }

  count
}
