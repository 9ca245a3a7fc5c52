// Which legs rely on a link, and keeping their flags true as links go down and come back.

part of legs

// Whether a leg's hop or its detour crosses this link.
pub fn Legs.relies_on(self, id: LegId, link: Link) -> Bool {
  @items[id].hop.link() == link or @detour(id).any(step => step.hop.link() == link)
}

// The legs whose hop or detour may be this hop's. No other leg's is.
pub fn Legs.near(self, ledger: Ledger, hop: Hop) -> List<LegId> {
  proved require @is_wired_to(ledger)
  claim every id: LegId {
    if @has(id) and (@stage(id).hop == hop or @stage(id).detour.has(hop)) { result.has(id) }
  }

  links = ledger.guarded_links(hop)
  prove every id: LegId {
    if @stage(id).detour.has(hop) { links.has(@stage(id).hop.link()) }
  } by {
    detour_is_open(self, ledger, id)
  }

  @over(hop) + @over_links(links)
}

// Call this after these links go down or come back.
pub fn Legs.follow_link_states(edit self, topology: Topology, ledger: Ledger, links: [Link]) {
  proved require @is_wired_to(ledger) and topology.differs_only_in(links, @topology)
  claim @matches(topology, ledger) and @differs_only_in_flags(old self)

  var ids = List<LegId>()
  for at, link in links {
    invariant every id: LegId {
      if @has(id) and any each in links[..at] { @stage(id).relies_on(each) } { ids.has(id) }
    }

    [there, back] = link.hops()
    ids.extend(@near(ledger, there) + @near(ledger, back))
  }

  // No other leg's detour has changed.
  prove every number, stage in @stages {
    (any id in ids { id == number })
      or stage.has_whole_detour(topology) == stage.has_whole_detour(@topology)
  }

  for at, id in ids {
    invariant every each, leg in @items {
      before = (old @items)[each]
      if any done in ids[..at] { done == each } {
        leg == StoredLeg {
          ..before,
          is_cut: @stages[each].is_cut(topology),
          has_whole_detour: @stages[each].has_whole_detour(topology),
          is_sure: before.is_sure and leg.has_whole_detour,
        }
      } else {
        leg == before
      }
    }

    prove id >= @items.size
      or @steps[@items[id].first_step..@items[id].first_step + @items[id].detour_size].map(
        step => step.hop
      ) == @stages[id].detour
    @items[id].note_link_states(topology, @steps)
  }

  @topology = proof_only(topology)
}

fn StoredLeg.note_link_states(edit self, topology: Topology, steps: [Step]) {
  spec stage = Stage {
    hop: old @hop,
    detour: steps[old @first_step..old @first_step + old @detour_size].map(step => step.hop),
  }

  claim old @first_step + old @detour_size <= steps.size
    and self == StoredLeg {
      ..old self,
      is_cut: stage.is_cut(topology),
      has_whole_detour: stage.has_whole_detour(topology),
      is_sure: old @is_sure and stage.has_whole_detour(topology),
    }

  is_detour_up = steps[@first_step..@end_of_detour()].all(step => topology.is_up(step.hop.link()))
  @is_cut = not topology.is_up(@hop.link())
  @has_whole_detour = @has_detour() and is_detour_up
  @is_sure = @is_sure and @has_whole_detour
}
