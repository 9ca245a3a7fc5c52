// The bandwidth that is reserved across the whole backbone, and what each path asks of it.

import ./budget { Budget }
import ./plan { Plan }
import ./topology { Bandwidth, Hop, Link, Topology }

// Where one path needs its bandwidth. Each item stands for that bandwidth once.
pub type Demand {
  working: List<Hop> = [],  // A hop is here twice if a detour in use takes traffic over it again.
  standby: List<Standby> = [],
}

type Standby { hop: Hop, guarded: Link }

pub fn Demand.empty() -> Demand { Demand {} }

// What a plan needs, given the links that are down now. A cut link keeps its own reservation,
// because the traffic comes back when it's repaired.
pub fn Demand.of(plan: Plan, topology: Topology) -> Demand {
  var demand = Demand { working: plan.route() }
  for leg in plan.legs {
    if leg.is_cut(topology) {
      demand.working.extend(leg.detour)
    } else {
      for hop in leg.detour {
        demand.standby.push(Standby { hop, guarded: leg.hop.link() })
      }
    }
  }

  demand
}

pub type Ledger { budgets: List<Budget> }  // By hop.

pub fn Ledger.new(topology: Topology) -> Ledger {
  Ledger {
    budgets: List.filled_by(
      2 * topology.link_count(),
      hop => Budget.new(topology.capacity(Hop(u32(hop)).link())),
    ),
  }
}

pub fn Ledger.budget(self, hop: Hop) -> read Budget { @budgets[Int(hop)] }

pub fn Ledger.book(edit self, demand: Demand, bandwidth: Bandwidth) { @change(demand, bandwidth) }

pub fn Ledger.cancel(edit self, demand: Demand, bandwidth: Bandwidth) {
  @change(demand, -bandwidth)
}

fn Ledger.change(edit self, demand: Demand, amount: Int) {
  for hop in demand.working { @budgets[Int(hop)].change_working(amount) }
  for need in demand.standby { @budgets[Int(need.hop)].change_standby(need.guarded, amount) }
}

// Whether a plan that is already booked would have its full bandwidth after any one more cut. That
// can stop being so while a link is down, since its detours are then using spare capacity.
pub fn Ledger.covers(self, plan: Plan) -> Bool {
  plan.legs.all(leg => {
    @budget(leg.hop).has_room(0)
      and leg.detour.all(hop => @budget(hop).has_room_if_cut(leg.hop.link(), 0))
  })
}
