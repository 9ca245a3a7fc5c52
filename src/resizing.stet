// Changing a path's bandwidth where it stands. Only its bookings change, and not its tunnels.

part of backbone

// Gives a path a new bandwidth at once. Lowering it always succeeds. A rise needs room for the
// difference wherever the path is booked, which includes its detours and, while it moves, its old
// and coming routes. Otherwise it fails with `:link_full`, and no other route or detour is tried.
pub fn Backbone.set_bandwidth(edit self, id: PathId, bandwidth: Bandwidth) fails Refusal {
  change = bandwidth - @bandwidth(id)
  if change == 0 { return }
  if change > 0 and @link_without_room(id, change) is some(link) { fail Refusal.link_full(link) }

  edit path = @paths.at(id)
  @bookkeeper.change_path(edit @ledger, @legs, path, change)
  path.request.bandwidth = bandwidth
}

fn Backbone.link_without_room(edit self, id: PathId, rise: Bandwidth) -> Link? {
  path = @paths.at(id)
  full = @bookkeeper.links_without_room(edit @ledger, @topology, @legs, path, rise)
  path.first_among(@legs, full)
}
