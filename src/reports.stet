// What a Backbone can say about its paths, links and routers.

part of backbone

import ./forwarding { LabelStack }

// One link of a path's route. `detour` is empty if it has none.
pub data Leg { from: Router, to: Router, link: Link, detour: List<Link> }

// A router that a packet passes through, and the labels that it leaves with, from the top down.
// `link` is what it leaves by, or none if it's delivered there.
pub data Visit { router: Router, labels: List<u32>, link: Link? }

// The reservations on one direction of a link. `working` includes the detours that are in use, and
// `spare` is the most that one more failure would add.
pub data Usage { capacity: Bandwidth, working: Int, spare: Int }

pub fn Backbone.status(self, id: PathId) -> Status fails Refusal {
  claim fails == not @has(id)

  // A path is reported as protected exactly if it would survive any one failure, and none of its
  // packets can still be on a detour around a repaired link.
  claim if succeeds and @paths.in_slot(id.slot()) is some(path) {
    (result is :protected)
      == (path.emptying_detours == 0 and every cut: Failure { @would_survive(path, cut) })
  } by {
    if @paths.in_slot(id.slot()) is some(path) { safe_means_surviving(self, path) }
  }

  claim if succeeds {
    @paths.in_slot(id.slot()) is some(path) and result == path.true_status(@topology, @ledger)
  }

  @check_path(id)
  proof sure_path_is_protected(self, id)

  if @paths.is_sure_of(id) { :protected } else { @paths.at(id).status(@legs, @ledger) }
}

// The amount that a path was reserved with, or was last set to.
pub fn Backbone.bandwidth(self, id: PathId) -> Bandwidth fails Refusal {
  claim fails == not @has(id)
  claim if succeeds {
    @paths.in_slot(id.slot()) is some(path) and result == path.request.bandwidth
  }

  @path(id).request.bandwidth
}

// The route that new packets are sent on, with its detours.
pub fn Backbone.route(self, id: PathId) -> List<Leg> fails Refusal {
  claim fails == not @has(id)

  // These are the links that the other claims are about.
  claim if succeeds and @paths.in_slot(id.slot()) is some(path) {
    result.size == path.active.route.size and every at, stage in path.active.route {
      result[at].link == stage.hop.link()
        and result[at].from == @topology.source_of(stage.hop)
        and result[at].detour == stage.detour.map(hop => hop.link())
    }
  }

  claim if succeeds {
    result.size > 0 and every leg in result { not leg.detour.has(leg.link) }
  }

  // No failure takes out both a link and a link of its detour.
  claim if succeeds {
    every leg in result {
      every link in leg.detour {
        every cut: Failure {
          not (@topology.ducts.covers(cut, leg.link) and @topology.ducts.covers(cut, link))
        }
      }
    }
  }

  proof path_is_sound(self, id)
  @path(id).active.plan().map(leg_id => {
    leg = @legs.at(leg_id)
    Leg {
      from: leg.source,
      to: @topology.target(leg.hop),
      link: leg.hop.link(),
      detour: @legs.detour_hops(leg_id).map(hop => hop.link()),
    }
  })
}

// Follows the label tables as they are now, to the destination or to a link that is down.
pub fn Backbone.traceroute(self, id: PathId) -> List<Visit> fails Refusal {
  claim fails == not @has(id)

  // Unless the path is broken, the tables take a packet to its destination, and it leaves there
  // with no labels.
  claim if succeeds
      and @paths.in_slot(id.slot()) is some(path)
      and not is_broken(path.active.route, @topology) {
    result.last() is some(last)
      and last.router == path.request.destination
      and last.link is none
      and last.labels.size == 0
  }

  path = @path(id)
  var router = path.request.source
  var stack = LabelStack.of(path.active.entrance())
  var visits = List<Visit>()
  spec route = path.active.route
  spec var progress = Progress { legs: 0, steps: 0 }
  proof path_is_sound(self, id)

  loop {
    invariant @fabric.is_at(path.active, progress, router, stack.labels())
    invariant progress.steps == 0 or route[progress.legs].is_cut(@topology)

    spec labels = stack.labels()
    next = @fabric.next_hop(router, edit stack)
    proof packet_moves_on(
      @fabric,
      @legs,
      path.active,
      path.request.destination,
      progress,
      router,
      labels,
      if next is some(hop) { :send(hop) } else { :deliver },
      stack.labels(),
    )
    spec progress = progress.next(route, @topology)
    visits.push(Visit { router, labels: stack.list(), link: next.map(hop => hop.link()) })
    hop = next else return visits
    if not @topology.is_up(hop.link()) { return visits }
    router = @topology.target(hop)
  }
}

// What is reserved on a link, in the direction that leaves this router.
pub fn Backbone.usage(self, from: Router, link: Link) -> Usage fails Refusal | TopologyError {
  // What is reserved is enough for all the paths after any one failure, and no more than the worst
  // needs.
  claim if succeeds and @hop_from(from, link) returns hop {
    reserved = result.working + result.spare
    (every cut: Failure { @paths.demand(@topology, hop, cut) <= reserved })
      and any cut: Failure { @paths.demand(@topology, hop, cut) == reserved }
  }

  hop = @hop_from(from, link)
  Usage {
    capacity: @topology.capacity(link),
    working: @ledger.working(@topology, hop),
    spare: @ledger.spare(hop),
  }
}

pub fn Backbone.labels_in_use(self, router: Router) -> Int fails TopologyError {
  @topology.check_router(router)
  @fabric.labels_in_use(router)
}

fn Backbone.hop_from(self, router: Router, link: Link) -> Hop {
  claim if succeeds {
    result.link() == link and @topology.source_of(result) == router
  }

  @topology.check_link(link)
  @topology.hop_from(router, link) else fail Refusal.link_not_at(link, router)
}
