// The paths that take one leg. Each is given a ticket, so that it can leave without a search.

import ./frugal
import ./paths { Slot }

const nobody = u32.max_value()

// A ticket is a position in `places`, which has a path's slot, or else the next free ticket.
pub type Users { places: List<u32> = [], last_freed: u32 = nobody, count: u32 = 0 }

pub fn Users.new() -> Users { Users {} }

pub fn Users.is_empty(self) -> Bool { @count == 0 }

pub fn Users.join(edit self, slot: Slot) -> u32 {
  @count += 1
  if @last_freed == nobody {
    frugal.push(edit @places, slot)
    return u32(@places.size - 1)
  }

  ticket = @last_freed
  @last_freed = replace(edit @places[ticket], slot)
  @places.prefetch(@last_freed)
  ticket
}

pub fn Users.leave(edit self, ticket: u32) {
  @places[ticket] = replace(edit @last_freed, ticket)
  @count -= 1
  if @count == 0 { self = Users.new() }
}

pub fn Users.add_to(self, edit slots: List<Slot>) {
  var places = copy @places, free = @last_freed
  while free != nobody { free = replace(edit places[free], nobody) }
  places.retain(slot => slot != nobody)
  slots.extend(places)
}
