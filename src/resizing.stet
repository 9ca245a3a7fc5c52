// Changing a path's bandwidth where it stands. Only its bookings change, and not its tunnels.

part of backbone

// Gives a path a new bandwidth at once. Lowering it always succeeds. A rise needs room for the
// difference wherever the path is booked, which includes its detours and, while it moves, its old
// and coming routes. Otherwise it fails with `:link_full`, and no other route or detour is tried.
// After a fall, a broken path may find a route as the clock runs, even if it's this one.
pub fn Backbone.set_bandwidth(edit self, id: PathId, bandwidth: Bandwidth) fails Refusal {
  claim (fails :unknown_path) == not (old self).has(id)
  claim if fails { @is_unchanged_from(old self) } else { @has_resized(id, bandwidth, old self) }

  // Only a rise is refused, and just when some link lacks the room.
  claim if (old self).has(id) and (old @paths).in_slot(id.slot()) is some(was) {
    if bandwidth > was.request.bandwidth
        and any link: Link { (old self).lacks_room(link, was, bandwidth) } {
      fails :link_full(named) and (old self).is_first_to_lack_room(named, was, bandwidth)
    } else {
      succeeds and (bandwidth != was.request.bandwidth or identical(self, old self))
    }
  }

  // No link is promised more than it can carry, even one that is down and may be repaired.
  claim every hop: Hop {
    every cut: Failure {
      @paths.demand(@topology, hop, cut)
        <= max((old @paths).demand(@topology, hop, cut), @topology.capacity_of(hop))
    }
  }

  change = bandwidth - @bandwidth(id)
  if change == 0 { return }
  if change > 0 and @link_without_room(id, change) is some(link) { fail Refusal.link_full(link) }

  @note_resize(id, change)

  spec before = self
  proof path_is_sound(self, id)
  edit path = @paths.at(id)
  @bookkeeper.change_path(edit @ledger, @legs, path, change)
  proof change_overloads_nothing(before, path, change, @ledger)
  path.request.bandwidth = bandwidth
  proof {
    others_stay_booked(before.paths, before.ledger, @paths, @ledger, @topology, id.slot())
    rest_stays_sound(before, @paths, @legs, @fabric, id, [])
  }
}

fn Backbone.link_without_room(edit self, id: PathId, rise: Bandwidth) -> Link? {
  claim @is_unchanged_from(old self) and identical(@legs, old @legs)
  claim identical(@planner, old @planner)
  claim if @paths.in_slot(id.slot()) is some(was) {
    if result is some(link) {
      (old self).is_first_to_lack_room(link, was, was.request.bandwidth + rise)
    } else {
      every link: Link {
        not (old self).lacks_room(link, was, was.request.bandwidth + rise)
      }
    }
  }

  path = @paths.at(id)
  proof outgrowing_is_lacking_room(self, path, rise)
  full = @bookkeeper.links_without_room(edit @ledger, @topology, @legs, path, rise)
  proof planning_is_harmless(old self, @legs, @ledger)
  path.first_among(@legs, full)
}
