// The bandwidth that is reserved across the whole backbone, and what each path asks of it.

import ./budget { Budget }
import ./plan { Plan }
import ./topology { Bandwidth, Failure, Hop, Link, Topology }

// Where one path needs its bandwidth. Each item stands for that bandwidth once.
pub type Demand {
  working: List<Hop> = [],  // A hop is here twice if a detour in use takes traffic over it again.
  standby: List<Standby> = [],  // One is here twice if its failure starts two detours over the hop.
}

type Standby { hop: Hop, guarded: Failure }

pub fn Demand.empty() -> Demand { Demand {} }

// What a plan needs, given the links that are down now. A cut link keeps its own reservation,
// because the traffic comes back when it's repaired.
pub fn Demand.of(plan: Plan, topology: Topology) -> Demand {
  var demand = Demand { working: plan.route() }
  for leg in plan.legs {
    if leg.is_cut(topology) {
      demand.working.extend(leg.detour)
    } else {
      for guarded in topology.failures_of(leg.hop.link()) {
        for hop in leg.detour { demand.standby.push(Standby { hop, guarded }) }
      }
    }
  }

  demand
}

// What a path needs while it has both an old route and a new one. Each packet takes one or the
// other, so on each hop and under each cut that is the larger of the two needs, and not their sum.
pub fn Demand.either(self, other: Demand) -> Demand {
  (mine, theirs) = (counts(@working), counts(other.working))

  var working = copy @working
  for hop, count in theirs {
    for _ in times(mine, hop)..count { working.push(hop) }
  }

  // What stands by is the rest of the larger total.
  (my_standby, their_standby) = (counts(@standby), counts(other.standby))
  var standby = List<Standby>()
  for need in Set.of(@standby + other.standby) {
    (a, b) = (times(mine, need.hop), times(theirs, need.hop))
    total = max(a + times(my_standby, need), b + times(their_standby, need))
    for _ in max(a, b)..total { standby.push(need) }
  }

  Demand { working, standby }
}

fn counts<T: Key + Plain>(items: [T]) -> Map<T, Int> {
  var totals = Map<T, Int>()
  for item in items { totals.increment(item) }
  totals
}

fn times<T: Key + Plain>(totals: Map<T, Int>, item: T) -> Int { totals.get(item) else 0 }

pub type Ledger { budgets: List<Budget> }  // By hop.

pub fn Ledger.new(topology: Topology) -> Ledger {
  Ledger {
    budgets: List.filled_by(
      2 * topology.link_count(),
      hop => Budget.new(topology.capacity(Hop(u32(hop)).link())),
    ),
  }
}

pub fn Ledger.budget(self, hop: Hop) -> read Budget { @budgets[Int(hop)] }

pub fn Ledger.book(edit self, demand: Demand, bandwidth: Bandwidth) { @change(demand, bandwidth) }

pub fn Ledger.cancel(edit self, demand: Demand, bandwidth: Bandwidth) {
  @change(demand, -bandwidth)
}

fn Ledger.change(edit self, demand: Demand, amount: Int) {
  for hop in demand.working { @budgets[Int(hop)].change_working(amount) }
  for need in demand.standby { @budgets[Int(need.hop)].change_standby(need.guarded, amount) }
}

// The links where a demand that is booked is among more than would fit, after some failure.
pub fn Ledger.overfilled_by(self, demand: Demand) -> List<Link> {
  working = demand.working.filter(hop => not @budget(hop).has_room(0))
  standby = demand.standby.filter(need => not @budget(need.hop).has_room_if_cut(need.guarded, 0))
  (working + standby.map(need => need.hop)).map(hop => hop.link())
}

// Whether a plan that is already booked would have its full bandwidth after any one more cut. That
// can stop being so while a link is down, since its detours are then using spare capacity.
pub fn Ledger.covers(self, plan: Plan, topology: Topology) -> Bool {
  plan.legs.all(leg => {
    @budget(leg.hop).has_room(0) and topology.failures_of(leg.hop.link())
      .all(cut => { leg.detour.all(hop => @budget(hop).has_room_if_cut(cut, 0)) })
  })
}
