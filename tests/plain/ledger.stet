// The bandwidth that is reserved across the whole backbone, and what each path asks of it.

import ./budget { Budget }
import ./plan { Plan }
import ./topology { Bandwidth, Hop, Link, Topology }

// Where one path needs its bandwidth. Each item stands for that bandwidth once.
pub type Demand {
  working: List<Hop> = [],  // A hop is here twice if a detour in use takes traffic over it again.
  standby: List<Standby> = [],
}

type Standby { hop: Hop, guarded: Link }

pub fn Demand.empty() -> Demand { Demand {} }

// What a plan needs, given the links that are down now. A cut link keeps its own reservation,
// because the traffic comes back when it's repaired.
pub fn Demand.of(plan: Plan, topology: Topology) -> Demand {
  var demand = Demand { working: plan.route() }
  for leg in plan.legs {
    if leg.is_cut(topology) {
      demand.working.extend(leg.detour)
    } else {
      for hop in leg.detour {
        demand.standby.push(Standby { hop, guarded: leg.hop.link() })
      }
    }
  }

  demand
}

// What a path needs while it has both an old route and a new one. Each packet takes one or the
// other, so on each hop and under each cut that is the larger of the two needs, and not their sum.
pub fn Demand.either(self, other: Demand) -> Demand {
  (mine, theirs) = (@crossings(), other.crossings())

  var working = copy @working
  for hop, count in theirs {
    for _ in times(mine, hop)..count { working.push(hop) }
  }

  // A detour needs nothing more on a hop where the other route has more working bandwidth.
  var standby = Set.of(@standby.filter(need => times(mine, need.hop) >= times(theirs, need.hop)))
  standby.extend(other.standby.filter(need => times(theirs, need.hop) >= times(mine, need.hop)))
  Demand { working, standby: standby.keys() }
}

fn Demand.crossings(self) -> Map<Hop, Int> {
  var counts = Map<Hop, Int>()
  for hop in @working { counts.increment(hop) }
  counts
}

fn times(crossings: Map<Hop, Int>, hop: Hop) -> Int { crossings.get(hop) else 0 }

pub type Ledger { budgets: List<Budget> }  // By hop.

pub fn Ledger.new(topology: Topology) -> Ledger {
  Ledger {
    budgets: List.filled_by(
      2 * topology.link_count(),
      hop => Budget.new(topology.capacity(Hop(u32(hop)).link())),
    ),
  }
}

pub fn Ledger.budget(self, hop: Hop) -> read Budget { @budgets[Int(hop)] }

pub fn Ledger.book(edit self, demand: Demand, bandwidth: Bandwidth) { @change(demand, bandwidth) }

pub fn Ledger.cancel(edit self, demand: Demand, bandwidth: Bandwidth) {
  @change(demand, -bandwidth)
}

fn Ledger.change(edit self, demand: Demand, amount: Int) {
  for hop in demand.working { @budgets[Int(hop)].change_working(amount) }
  for need in demand.standby { @budgets[Int(need.hop)].change_standby(need.guarded, amount) }
}

// Whether a plan that is already booked would have its full bandwidth after any one more cut. That
// can stop being so while a link is down, since its detours are then using spare capacity.
pub fn Ledger.covers(self, plan: Plan) -> Bool {
  plan.legs.all(leg => {
    @budget(leg.hop).has_room(0)
      and leg.detour.all(hop => @budget(hop).has_room_if_cut(leg.hop.link(), 0))
  })
}
