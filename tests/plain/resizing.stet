// Changing a path's bandwidth where it stands.

part of backbone

// Books the new amount in a copy of the ledger, and keeps that unless a rise has overfilled it.
pub fn Backbone.set_bandwidth(edit self, id: PathId, bandwidth: Bandwidth) fails Refusal {
  path = @path(id)
  var ledger = copy @ledger
  ledger.cancel(path.booked, path.request.bandwidth)
  ledger.book(path.booked, bandwidth)

  if bandwidth > path.request.bandwidth {
    full = ledger.overfilled_by(path.booked)
    var links = List<Link>()
    path.each_tunnel(tunnel => links.extend(tunnel.plan.route().map(hop => hop.link())))
    links.extend(full.sorted())
    if links.first_where(link => full.has(link)) is some(link) { fail Refusal.link_full(link) }
  }

  if bandwidth < path.request.bandwidth { @room_came_free() }
  @ledger = ledger
  @path(id).request.bandwidth = bandwidth
}
