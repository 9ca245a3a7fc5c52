// Dropping the legs that no path takes any more, and closing the gaps that they leave.

part of legs

// Drops the legs that no tunnel uses, if steps have piled up. Any plan that isn't a tunnel's is
// then no longer valid.
pub fn Legs.tidy(edit self, edit ledger: Ledger) {
  proved require @is_wired_to(ledger)
  claim @is_wired_to(ledger) and identical(@topology, old @topology) and @keeps_used_of(old self)
  claim ledger.has_loads_of(old ledger)

  if @steps.size > @sweep_at { @sweep(edit ledger) }
}

fn Legs.sweep(edit self, edit ledger: Ledger) {
  proved require @is_wired_to(ledger)
  claim @is_wired_to(ledger) and identical(@topology, old @topology) and @keeps_used_of(old self)
  claim ledger.has_loads_of(old ledger)

  for number in 0..@first_over.size {
    invariant @keeps_used_of(old self) and ledger.has_loads_of(old ledger)

    for id in @over(Hop(u32(number))) {
      if not @is_used(id) { @drop(edit ledger, id) }
    }
  }

  @pack_steps(ledger)
  @sweep_at = 2 * @steps.size + steps_per_hop * @first_over.size
}

fn Legs.drop(edit self, edit ledger: Ledger, id: LegId) {
  proved require @is_wired_to(ledger) and id < @users.size and not @is_used(id)
  claim @is_wired_to(ledger) and identical(@topology, old @topology) and @keeps_used_of(old self)
  claim ledger.has_loads_of(old ledger)

  StoredLeg { hop, source, delay, lies_in_duct, .. } = @items[id]
  var ids = @over(hop)
  ids.remove(ids.find(id) else panic("a leg is dropped only once"))
  @close_steps(edit ledger, id)

  @items[id] = StoredLeg { hop, source, delay, lies_in_duct }
  @free.push(id)
  @first_over[Int(hop)] = link_up(edit @items, ids)
  @stages = proof_only(@stages.with_item_at(id, Stage { hop, detour: [] }))
  @opened = proof_only(@opened.with_item_at(id, []))
  @chains = proof_only(@chains.with_item_at(Int(hop), ids))
  prove every step: Step { ledger.openings(step) == openings(@opened, step) }
  prove has_cells(@stages, @opened, @topology.ducts, ledger.layout()) by {
    steps_are_counted(@opened)
  }
}

// Closes the gaps that dropped and rewritten legs have left in `steps`, and takes the blockers off
// any cells that were closed with them.
fn Legs.pack_steps(edit self, ledger: Ledger) {
  claim identical(self, Legs { ..old self, items: @items, steps: @steps })
  claim every id: LegId { @is_sure_of(id) == (old self).is_sure_of(id) }

  var kept = List<Step>()
  for id in 0..@items.size {
    invariant every each, leg in @items {
      leg == StoredLeg { ..(old @items)[each], first_step: leg.first_step }
        and leg.spells(@stages[each], @opened[each], if each < id { kept } else { @steps })
    }

    (leg, first_step) = (@items[id], u32(kept.size))
    kept.extend(@steps[leg.first_step..leg.first_blocker()])
    blockers = @steps[leg.first_blocker()..leg.end_of_steps()]
    kept.extend(blockers.map(step => ledger.open_or_idle(step)))
    @items[id].first_step = first_step
  }

  @steps = kept
}
