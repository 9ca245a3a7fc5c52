// Which paths take each leg.

part of legs

// Returns the path's ticket for the leg.
pub inline fn Legs.join(edit self, id: LegId, seat: Seat) -> u32 {
  proved require @has(id)
  claim @holder(id, result) == seat
    and @keeps_seats_of(old self)
    and @differs_only_in_users(old self)
  claim every other: LegId {
    other == id or @has_users(other) == (old self).has_users(other)
  }

  @users[id].join(seat)
}

pub inline fn Legs.leave(edit self, id: LegId, ticket: u32) {
  proved require @holder(id, ticket) is not none
  claim @differs_only_in_users(old self)
  claim every leg: LegId {
    every other: u32 {
      (leg, other) == (id, ticket) or @holder(leg, other) == (old self).holder(leg, other)
    }
  }

  claim every other: LegId {
    other == id or @has_users(other) == (old self).has_users(other)
  }

  @users[id].leave(ticket)
}

pub fn Legs.is_used(self, id: LegId) -> Bool { not @users[id].is_empty() }

// The paths that take any of these legs. Some may be listed more than once.
pub fn Legs.slots_on(self, ids: [LegId]) -> List<Slot> {
  claim every id in ids {
    every ticket: u32 {
      if @holder(id, ticket) is some(seat) { result.has(seat.slot) }
    }
  }

  var slots = List<Slot>()
  for id in ids { @users[id].add_to(edit slots) }
  slots
}
