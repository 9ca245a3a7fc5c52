// The paths that take one leg. Each is given a ticket, so that it can leave without a search.

import ./frugal
import ./paths { Slot }

const nobody = u32.max_value()

// A path, and where in its plan it takes the leg.
pub data Seat { slot: Slot, at: Int }

// A ticket is a position in `places`, which has a path's slot, or else the next free ticket.
pub type Users {
  places: List<u32> = [],
  last_freed: u32 = nobody,
  count: u32 = 0,
  seats: ProofOnly<List<Seat?>> = proof_only([]),  // By ticket.
  freed: ProofOnly<List<u32>> = proof_only([]),    // The chain of free tickets, from `last_freed`.
}
  claim @seats.size == @places.size and @places.size <= nobody
  claim @count == @seats.count(seat => seat is not none)
  claim every ticket, seat in @seats {
    if seat is some(taken) { @places[ticket] == taken.slot and taken.slot != nobody }
  }

  // The chain has only free tickets, and none twice.
  claim @last_freed == (@freed.first() else nobody)
  claim every ticket in @freed { ticket < @seats.size and @seats[ticket] is none }
  claim every j in 0..@freed.size {
    every i in 0..j { @freed[i] != @freed[j] }
  }
  claim every at, ticket in @freed { @places.get(ticket) == (@freed.get(at + 1) else nobody) }

pub spec fn Users.holder(self, ticket: u32) -> Seat? { try @seats.get(ticket) }

pub fn Users.new() -> Users {
  claim result.is_empty()

  Users {}
}

pub fn Users.is_empty(self) -> Bool {
  claim if result {
    every ticket: u32 { @holder(ticket) is none }
  }

  @count == 0
}

pub fn Users.join(edit self, seat: Seat) -> u32 {
  require seat.slot != nobody, @places.size < nobody
  claim (old self).holder(result) is none and @holder(result) == seat
  claim every other: u32 {
    other == result or @holder(other) == (old self).holder(other)
  }

  @count += 1
  if @last_freed == nobody {
    frugal.push(edit @places, seat.slot)
    @seats = proof_only(@seats + [some(seat)])
    return u32(@places.size - 1)
  }

  ticket = @last_freed
  @last_freed = replace(edit @places[ticket], seat.slot)
  @places.prefetch(@last_freed)
  @seats = proof_only(@seats.with_item_at(ticket, seat))
  @freed = proof_only(@freed[1..])
  ticket
}

pub fn Users.leave(edit self, ticket: u32) {
  proved require @holder(ticket) is not none
  claim every other: u32 {
    other == ticket or @holder(other) == (old self).holder(other)
  }

  @places[ticket] = replace(edit @last_freed, ticket)
  @count -= 1
  @seats = proof_only(@seats.with_item_at(ticket, none))
  @freed = proof_only([ticket] + @freed)
  if @count == 0 { self = Users.new() }
}

pub fn Users.add_to(self, edit slots: List<Slot>) {
  claim every slot in old slots { slots.has(slot) }
  claim every ticket: u32 {
    if @holder(ticket) is some(seat) { slots.has(seat.slot) }
  }

  var places = copy @places, free = @last_freed
  spec var done = 0
  while free != nobody {
    invariant 0 <= done <= @freed.size and free == (@freed.get(done) else nobody)
    invariant every ticket, place in places {
      place == @places[ticket] or any at in 0..done { @freed[at] == ticket }
    }

    free = replace(edit places[free], nobody)
    spec done += 1
  }

  places.retain(slot => slot != nobody)
  slots.extend(places)
}
