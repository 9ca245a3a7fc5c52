// Whether a leg is protected. One that is known to be is sure, and only a cut puts that in doubt.

part of legs

// Whether a leg that is already booked would have its full bandwidth after one more failure. That
// can stop being so while a link is down, since its detours are then using spare capacity.
pub inline fn Legs.is_protected(self, ledger: Ledger, id: LegId) -> Bool {
  claim if @is_wired_to(ledger) and @are_rightly_sure(ledger) {
    result == is_safe(@stage(id), @topology, ledger)
  }

  proof if @is_wired_to(ledger) { standby_is_open(self, ledger, id) }
  leg = @items[id]
  leg.is_sure
    or (leg.has_whole_detour
      and ledger.has_room(leg.hop, 0)
      and @standby(id).all(step => ledger.has_room_at(step, 0)))
}

// Like `is_protected`, but remembers the answer. Every path has to be in the ledger.
pub fn Legs.review(edit self, ledger: Ledger, id: LegId) -> ignorable Bool {
  proved require @is_wired_to(ledger) and @are_rightly_sure(ledger)
  claim @has_only_grown_sure(old self) and @are_rightly_sure(ledger) and result == @is_sure_of(id)

  if not @items[id].is_sure { @items[id].is_sure = @is_protected(ledger, id) }
  @items[id].is_sure
}

// Call this once the bookings have followed a cut or a repair.
pub fn Legs.review_all(edit self, topology: Topology, ledger: Ledger) {
  proved require @matches(topology, ledger)
  claim @differs_only_in_flags(old self)
    and identical(@topology, old @topology)
    and @are_rightly_sure(ledger)

  links = topology.ducts.links_cut_by_any(ledger.strains(topology))
  for at, link in links {
    invariant every id: LegId {
      if @is_sure_of(id) { not links[..at].has(@stage(id).hop.link()) }
    }

    @doubt(link)
  }

  prove every id: LegId {
    if @is_sure_of(id) { is_within_capacity(@stage(id), @topology, ledger) }
  } by {
    standby_is_open(self, ledger, id)
  }

  for id in @in_doubt() { @review(ledger, id) }
}

fn Legs.doubt(edit self, link: Link) {
  claim @differs_only_in_flags(old self) and identical(@topology, old @topology)
  claim every id: LegId {
    if @is_sure_of(id) { (old self).is_sure_of(id) and @stage(id).hop.link() != link }
  }

  ids = @over_link(link)
  for at, id in ids {
    invariant every each, leg in @items {
      before = (old @items)[each]
      leg == StoredLeg {
        ..before,
        is_sure: before.is_sure and not any done in ids[..at] { done == each },
      }
    }

    @items[id].is_sure = false
  }
}

// The legs in use that aren't known to be protected.
pub fn Legs.in_doubt(self) -> List<LegId> {
  claim every id: LegId {
    every ticket: u32 {
      @holder(id, ticket) is none or @is_sure_of(id) or result.has(id)
    }
  }

  var ids = List<LegId>()
  for id, leg in @items {
    if not leg.is_sure and @is_used(u32(id)) { ids.push(u32(id)) }
  }

  ids
}
