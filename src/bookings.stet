// What a path asks of the ledger.
//
// A plan needs its bandwidth as working traffic on its route, and on the detours that are in use. A
// cut link keeps its own reservation, because the traffic comes back when it's repaired. Its other
// detours are on standby.
//
// A path may have several plans while it moves. Each packet takes only one, so on each hop and
// under each cut, the path needs the most that any of them does, and not their sum. That makes a
// detour free on a hop where another plan has more working traffic.

import ./label_path { LabelPath }
import ./ledger { Ledger, Step }
import ./legs { LegId, Legs }
import ./topology { Hop, Topology }

// This is only scratch space.
pub type Bookkeeper {
  // By hop, how often one plan's traffic crosses it, and the most that any plan's does. These are
  // all 0 between calls.
  crossings: List<u32>,
  most: List<u32>,

  // A cell is marked if it has the current stamp.
  marks: List<Int> = [],
  stamp: Int = 0,
  standby: List<Step> = [],
}

pub fn Bookkeeper.new(topology: Topology) -> Bookkeeper {
  zeros = List.filled(2 * topology.link_count(), u32(0))
  Bookkeeper { crossings: zeros, most: zeros }
}

// Books this much for a plan, or cancels it if the amount is negative.
pub fn change_plan(edit ledger: Ledger, legs: Legs, plan: [LegId], amount: Int) {
  for id in plan { legs.prefetch_detour(id) }
  each_working(legs, plan, hop => ledger.change_working(hop, amount))
  each_standby(legs, plan, step => ledger.change_standby(step, amount))
}

// The same for all of a path's plans.
pub fn Bookkeeper.change_path(
  edit self,
  edit ledger: Ledger,
  legs: Legs,
  path: LabelPath,
  amount: Int,
) {
  if not path.is_moving() {
    change_plan(edit ledger, legs, path.active.plan(), amount)
    return
  }

  @count_most(ledger, legs, path)
  @mark_standby(legs, path, step => ledger.change_standby(step, amount))
  path.each_tunnel(tunnel => each_working(legs, tunnel.plan(), hop => {
    ledger.change_working(hop, amount * replace(edit @most[Int(hop)], 0))
  }))
}

// The same for what one more plan needs, beyond those that the path has.
pub fn Bookkeeper.change_extra(
  edit self,
  edit ledger: Ledger,
  legs: Legs,
  path: LabelPath,
  extra: [LegId],
  amount: Int,
) {
  if not path.is_moving() and is_same_traffic(legs, path.active.plan(), extra) {
    @change_extra_detours(edit ledger, legs, path.active.plan(), extra, amount)
    return
  }

  @count_most(ledger, legs, path)
  var standby = @standby.take()
  standby.clear()
  @mark_standby(legs, path, step => standby.push(step))

  each_working(legs, extra, hop => {
    @crossings[Int(hop)] += 1
    if @crossings[Int(hop)] > @most[Int(hop)] { ledger.change_working(hop, amount) }
  })

  // The path's detours become free where the extra plan has more working traffic, unless that
  // needs the same cell.
  standby.retain(step => @crossings[Int(step.hop)] > @most[Int(step.hop)])
  each_standby(legs, extra, step => {
    was_marked = replace(edit @marks[step.cell], 0) == @stamp
    if not was_marked and @crossings[Int(step.hop)] >= @most[Int(step.hop)] {
      ledger.change_standby(step, amount)
    }
  })

  for step in standby {
    if @marks[step.cell] == @stamp { ledger.change_standby(step, -amount) }
  }

  @standby = standby
  clear(edit @crossings, legs, extra)
  path.each_tunnel(tunnel => clear(edit @most, legs, tunnel.plan()))
}

// Whether two plans differ only in detours that aren't in use.
fn is_same_traffic(legs: Legs, a: [LegId], b: [LegId]) -> Bool {
  if a.size != b.size { return false }

  for at, id in a {
    if id != b[at] and (legs.at(id).hop != legs.at(b[at]).hop or legs.at(id).is_cut) {
      return false
    }
  }

  true
}

fn Bookkeeper.change_extra_detours(
  edit self,
  edit ledger: Ledger,
  legs: Legs,
  booked: [LegId],
  extra: [LegId],
  amount: Int,
) {
  for at, id in extra {
    if id == booked[at] { continue }

    @clear_marks(ledger)
    for step in legs.detour(booked[at]) { @marks[step.cell] = @stamp }
    for step in legs.detour(id) {
      if @marks[step.cell] != @stamp { ledger.change_standby(step, amount) }
    }
  }
}

fn Bookkeeper.clear_marks(edit self, ledger: Ledger) {
  @marks.grow_to(ledger.cell_count(), 0)
  @stamp += 1
}

fn Bookkeeper.count_most(edit self, ledger: Ledger, legs: Legs, path: LabelPath) {
  @clear_marks(ledger)
  if not path.is_moving() {
    each_working(legs, path.active.plan(), hop => { @most[Int(hop)] += 1 })
    return
  }

  path.each_tunnel(tunnel => {
    each_working(legs, tunnel.plan(), hop => {
      @crossings[Int(hop)] += 1
      @most[Int(hop)] = max(@most[Int(hop)], @crossings[Int(hop)])
    })

    clear(edit @crossings, legs, tunnel.plan())
  })
}

// Marks and visits each step that the path needs on standby, once.
fn Bookkeeper.mark_standby(edit self, legs: Legs, path: LabelPath, visit: fn(Step)) {
  if not path.is_moving() {
    each_standby(legs, path.active.plan(), step => {
      @marks[step.cell] = @stamp
      visit(step)
    })

    return
  }

  path.each_tunnel(tunnel => {
    each_working(legs, tunnel.plan(), hop => { @crossings[Int(hop)] += 1 })
    each_standby(legs, tunnel.plan(), step => {
      if @crossings[Int(step.hop)] == @most[Int(step.hop)] and @marks[step.cell] != @stamp {
        @marks[step.cell] = @stamp
        visit(step)
      }
    })

    clear(edit @crossings, legs, tunnel.plan())
  })
}

fn clear(edit counts: [u32], legs: Legs, plan: [LegId]) {
  each_working(legs, plan, hop => { counts[Int(hop)] = 0 })
}

// A hop is visited twice if a detour in use takes traffic over it again.
inline fn each_working(legs: Legs, plan: [LegId], visit: fn(Hop)) {
  for id in plan {
    leg = legs.at(id)
    visit(leg.hop)
    if leg.is_cut {
      for step in legs.detour(id) { visit(step.hop) }
    }
  }
}

inline fn each_standby(legs: Legs, plan: [LegId], visit: fn(Step)) {
  for id in plan {
    leg = legs.at(id)
    if not leg.is_cut {
      for step in legs.detour(id) { visit(step) }
    }
  }
}
