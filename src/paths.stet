// All of a backbone's paths, by id.

import ./label_path { LabelPath }
import ./topology { Router }

// Names a path in the Backbone that reserved it. A released path's id is never used again.
pub type PathId = distinct u64

// Where a path is kept. Its id has this in its low half, and the slot's generation above that.
pub type Slot = u32

internal fn PathId.slot(self) -> Slot { u32.wrap(u64(self)) }

fn PathId.generation(self) -> u32 { u32(u64(self) >> 32) }

type Tenancy =
  | reserved
  | released  // The path is kept only for the packets that are still in it.
  | vacant

// What's needed of a path to send on it. It's kept apart from the rest, to stay in the cache.
pub type Gate {
  generation: u32,
  tenancy: Tenancy,
  pub transit: u32 = 0,  // The microseconds that an express packet takes, or 0 if none can be sent.
  pub destination: Router = Router(0),
  pub last_sent: Duration = never_sent,
  pub uncounted: Int = 0,  // The express packets that the hops' counts don't have yet.
}

pub const never_sent = -1us

pub type Paths {
  // By slot.
  gates: List<Gate> = [],
  items: List<LabelPath?> = [],
  ranks: List<u32> = [],
  is_sure: List<Bool> = [],  // Whether the path is known to be protected.

  // Paths are ranked in the order that they were added, except that the last takes the place of one
  // that's removed. That decides which of two sources acts first, if they hear news together.
  by_rank: List<Slot> = [],
  vacant: List<Slot> = [],
}

pub fn Paths.new() -> Paths { Paths {} }

pub fn Paths.next_slot(self) -> Slot { @vacant.last() else u32(@items.size) }

pub fn Paths.add(edit self, take path: LabelPath) -> PathId {
  slot = @next_slot()
  if @vacant.pop() is none {
    @gates.push(Gate { generation: 0, tenancy: :vacant })
    @items.push(none)
    @ranks.push(0)
    @is_sure.push(false)
  }

  @gates[slot] = Gate { generation: @gates[slot].generation, tenancy: :reserved }
  @items[slot] = path
  @ranks[slot] = u32(@by_rank.size)
  @by_rank.push(slot)
  @id_in(slot)
}

pub fn Paths.release(edit self, id: PathId) { @gate(id).tenancy = :released }

pub fn Paths.remove(edit self, id: PathId) -> LabelPath {
  path = @items[id.slot()].take() else panic("a path is removed only once")
  rank = @ranks[id.slot()]
  @by_rank.swap_remove(rank)
  if @by_rank.get(rank) is some(moved) { @ranks[moved] = rank }

  // A slot that has run out of generations is left empty for good.
  @gate(id).tenancy = :vacant
  if id.generation().checked_add(1) is some(next) {
    @gate(id).generation = next
    @vacant.push(id.slot())
  }

  path
}

pub inline fn Paths.is_reserved(self, id: PathId) -> Bool {
  @gates.get(id.slot()) is some(gate)
    and gate.generation == id.generation()
    and gate.tenancy is :reserved
}

// Whether a path that was once added is still here, even if it has been released.
pub fn Paths.has(self, id: PathId) -> Bool {
  @gate(id).generation == id.generation() and @gate(id).tenancy is not :vacant
}

pub fn Paths.gate(self, id: PathId) -> edit Gate { @gates[id.slot()] }

pub fn Paths.at(self, id: PathId) -> edit LabelPath {
  @items[id.slot()] else panic("the caller knows that the path is here")
}

pub fn Paths.id_in(self, slot: Slot) -> PathId {
  PathId((u64(@gates[slot].generation) << 32) | slot)
}

// The paths in these slots, once each, in order of rank.
pub fn Paths.ranked(self, slots: [Slot]) -> List<PathId> {
  var ranks = slots.map(slot => @ranks[slot])
  ranks.sort_by_int(rank => rank)
  ranks.dedup()
  ranks.map(rank => @id_in(@by_rank[rank]))
}

pub fn Paths.is_sure_of(self, id: PathId) -> Bool { @is_sure[id.slot()] }

pub fn Paths.set_sure(edit self, slot: Slot, is_sure: Bool) { @is_sure[slot] = is_sure }

pub fn Paths.in_doubt(self) -> List<Slot> {
  var slots = List<Slot>()
  for slot, is_sure in @is_sure {
    if not is_sure and @gates[slot].tenancy is not :vacant { slots.push(u32(slot)) }
  }

  slots
}
