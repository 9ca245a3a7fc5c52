// Sending packets, and counting them.
//
// Packets that enter by the same label go the same way, for as long as no table on it changes. So
// one is forwarded through the tables as a probe, and the rest go by express: they just wait for as
// long as it took. Before a cut or a repair, the packets that it could affect are put back on their
// links, and go on from there one lookup at a time.

part of backbone

import ./forwarding { Label }

const max_unsent = 1024

// Sends a packet on a path now, and returns its number. The backbone numbers packets from 0.
pub inline fn Backbone.send(edit self, id: PathId) -> ignorable Int fails Refusal {
  @check_path(id)
  if @unsent.size == max_unsent { @dispatch() }

  @unsent.push(id)
  @traffic.sent + @unsent.size - 1
}

// Packets are started in batches, so that their cache misses overlap. Call this before anything
// that depends on them, or that could change their way.
fn Backbone.dispatch(edit self) {
  var done = 0
  while done < @unsent.size {
    done += @traffic.send_express(edit @gates, @unsent[done..])
    id = @unsent.get(done) else break
    if @gates[id.slot()].is_full() {
      @count_packets(id)
    } else {
      path = @paths.at(id)
      @traffic.send(
        @topology,
        @fabric,
        id,
        path.request.source,
        path.active.entrance(),
        edit @events,
      )
      done += 1
    }
  }

  @unsent.clear()
}

// Finds where the tables take a path's new packets. Call this whenever that may have changed.
fn Backbone.probe(edit self, id: PathId) {
  path = @paths.at(id)
  @fabric.prefetch(@topology, @legs, path.active)

  var transit = 0s
  end = @fabric.follow(@topology, path.request.source, path.active.entrance(), (hop, _) => {
    transit += @topology.delay(hop)
  })

  if end is some(router) and router != path.request.destination {
    panic("a tunnel ends at its path's destination")
  }

  express = if end is none { none } else { @traffic.prepare_express(transit) }
  @gates[id.slot()].set_transit(express else 0)
}

// Counts a path's express packets on every hop of their way. Call this before that way changes.
fn Backbone.count_packets(edit self, id: PathId) {
  count = @gates[id.slot()].take_count()
  if count > 0 {
    @legs.each_hop_taken(@paths.at(id).active.plan(), hop => @traffic.count_express(hop, count))
  }
}

// Has the express packets of these paths go on hop by hop.
fn Backbone.recall_packets(edit self, ids: [PathId]) {
  for id in ids {
    @count_packets(id)
    @fabric.prefetch(@topology, @legs, @paths.at(id).active)
  }

  slots = slots_of(ids)
  @traffic.recall(
    @topology,
    id => slots.has(id.slot()),
    (id, number) => {
      path = @paths.at(id)
      @fabric.trail(@topology, path.request.source, path.tunnel_of(number).entrance())
    },
  )
}

// How many packets have crossed a link from this router. It looks once at each route over the link,
// and at each packet in flight.
pub fn Backbone.packets_carried(self, from: Router, link: Link) -> Int
    fails Refusal | TopologyError {
  hop = @hop_from(from, link)
  ids = @paths_loading([hop])

  // By path and entrance, how long a packet has left to go after each time that it crosses the hop.
  var times = Map<(PathId, Label), List<Duration>>(), count = @traffic.counted_on(hop)
  for id in ids.filter(each => @gates[each.slot()].uncounted() > 0) {
    tunnel = @paths.at(id).active
    crossings = @legs.times_after(@topology, tunnel.plan(), hop)
    count += crossings.size * @gates[id.slot()].uncounted()
    times[(id, tunnel.entrance())] = crossings
  }

  slots = slots_of(ids)
  for packet in @traffic.find_express(id => slots.has(id.slot())) {
    tunnel = @paths.at(packet.path).tunnel_of(packet.number)
    crossings = times.get_or_insert_by((packet.path, tunnel.entrance()), () => {
      @legs.times_after(@topology, tunnel.plan(), hop)
    })

    count -= crossings.count(left => not @traffic.has_passed(packet, left))
  }

  count
}

// The paths with a tunnel that has one of these hops on its route, or on a detour that is in use.
fn Backbone.paths_loading(self, hops: [Hop]) -> List<PathId> {
  loading = hops.flat_map(hop => @legs.near(@ledger, hop).filter(id => {
    @legs.at(id).hop == hop or (@legs.at(id).is_cut and @legs.detour_hops(id).has(hop))
  }))

  @paths.ranked(@legs.slots_on(loading))
}

fn slots_of(ids: [PathId]) -> BitSet {
  var slots = BitSet.new()
  for id in ids { slots.add(id.slot()) }
  slots
}
