// All of a backbone's paths, by id.

part proofs/paths

import ./ducts { Failure }
import ./fabric { Fabric, Tunnel }
import ./label_path { LabelPath, largest_load, rest_stays_installed }
import ./ledger { Ledger, blockage_on }
import ./legs { LegId, Legs }
import ./topology { Hop, Link, Topology }

// Names a path in the Backbone that reserved it. A released path's id is never used again.
pub type PathId = distinct u64

// Where a path is kept. Its id has this in its low half, and the slot's generation above that.
pub type Slot = u32

internal fn PathId.slot(self) -> Slot { u32.wrap(u64(self)) }

fn PathId.generation(self) -> u32 { u32(u64(self) >> 32) }

type Tenancy =
  | reserved
  | released  // The path is kept only for the packets that are still in it.
  | vacant

type Lease { generation: u32, tenancy: Tenancy }

pub type Paths {
  // One more than the generation of a reserved path, if that fits, and otherwise 0. Unlike the
  // leases, these stay in the cache, and they're enough to accept nearly every id.
  tags: List<u8> = [],

  // By slot, as the tags are.
  leases: List<Lease> = [],
  items: List<LabelPath?> = [],
  ranks: List<u32> = [],
  is_sure: List<Bool> = [],  // Whether the path is known to be protected.

  // Paths are ranked in the order that they were added, except that the last takes the place of one
  // that's removed. That decides which of two sources acts first, if they hear news together.
  by_rank: List<Slot> = [],
  vacant: List<Slot> = [],
}
  claim @items.size <= 1 << 32 and @ranks.size == @items.size and @is_sure.size == @items.size

  claim @tags.size == @items.size and @leases.size == @items.size
  claim every slot, item in @items {
    if item is none { @tags[slot] == 0 and @leases[slot].tenancy is not :reserved }
  }

  // Each path has one rank, and no slot that has a path is given to another.
  claim every slot, item in @items {
    if item is not none {
      @by_rank.get(@ranks[slot]) is some(ranked) and ranked == slot
    }
  }
  claim every rank, slot in @by_rank {
    slot < @items.size and @items[slot] is not none and @ranks[slot] == rank
  }
  claim every slot in @vacant { slot < @items.size and @items[slot] is none }
  claim every j in 0..@vacant.size {
    every i in 0..j { @vacant[i] != @vacant[j] }
  }

pub fn Paths.new() -> Paths { Paths {} }

pub fn Paths.next_slot(self) -> Slot { @vacant.last() else u32(@items.size) }

pub fn Paths.add(edit self, take path: LabelPath) -> PathId {
  claim result.slot() == (old self).next_slot() and (old self).in_slot(result.slot()) is none
  claim identical(@in_slot(result.slot()), some(path)) and @differs_only_at(result.slot(), old self)
  claim every topology: Topology {
    every hop: Hop {
      every cut: Failure {
        @demand(topology, hop, cut)
          == (old self).demand(topology, hop, cut) + path.demand(topology, hop, cut)
      }
    }
  }

  slot = @next_slot()
  if @vacant.pop() is none {
    @tags.push(0)
    @leases.push(Lease { generation: 0, tenancy: :vacant })
    @items.push(none)
    @ranks.push(0)
    @is_sure.push(false)
  }

  @leases[slot].tenancy = :reserved
  @tags[slot] = u8.of(Int(@leases[slot].generation) + 1) else 0
  @items[slot] = path
  @ranks[slot] = u32(@by_rank.size)
  @by_rank.push(slot)
  @id_in(slot)
}

pub fn Paths.release(edit self, id: PathId) {
  @lease(id).tenancy = :released
  @tags[id.slot()] = 0
}

// The path has to have been released.
pub fn Paths.remove(edit self, id: PathId) -> LabelPath {
  claim identical((old self).in_slot(id.slot()), some(result))
  claim @in_slot(id.slot()) is none and @differs_only_at(id.slot(), old self)
  claim every topology: Topology {
    every hop: Hop {
      every cut: Failure {
        @demand(topology, hop, cut)
          == (old self).demand(topology, hop, cut) - result.demand(topology, hop, cut)
      }
    }
  }

  path = @items[id.slot()].take() else panic("a path is removed only once")
  rank = @ranks[id.slot()]
  @by_rank.swap_remove(rank)
  if @by_rank.get(rank) is some(moved) { @ranks[moved] = rank }

  // A slot that has run out of generations is left empty for good.
  @lease(id).tenancy = :vacant
  @tags[id.slot()] = 0
  if id.generation().checked_add(1) is some(next) {
    @lease(id).generation = next
    @vacant.push(id.slot())
  }

  path
}

pub inline fn Paths.is_reserved(self, id: PathId) -> Bool {
  claim if result { @in_slot(id.slot()) is not none }

  tag = @tags.get(id.slot()) else return false
  Int(tag) == Int(id.generation()) + 1
    or @lease(id) == Lease { generation: id.generation(), tenancy: :reserved }
}

// Whether a path that was once added is still here, even if it has been released.
pub fn Paths.has(self, id: PathId) -> Bool {
  @is_reserved(id) or @lease(id) == Lease { generation: id.generation(), tenancy: :released }
}

fn Paths.lease(self, id: PathId) -> edit Lease { @leases[id.slot()] }

pub fn Paths.at(self, id: PathId) -> edit LabelPath {
  @items[id.slot()] else panic("the caller knows that the path is here")
}

pub fn Paths.id_in(self, slot: Slot) -> PathId {
  claim result.slot() == slot

  PathId((u64(@leases[slot].generation) << 32) | slot)
}

// The paths in these slots, once each, in order of rank.
pub fn Paths.ranked(self, slots: [Slot]) -> List<PathId> {
  claim are_distinct(result)
  claim every slot in slots {
    @in_slot(slot) is none or any id in result { id.slot() == slot }
  }

  @prefetch(slots)

  var ranks = slots.map(slot => @ranks[slot])
  ranks.sort_by_int(rank => rank)
  ranks.dedup()
  ranks.map(rank => @id_in(@by_rank[rank]))
}

// Has the label tables follow some links' new state, for the paths that cross them.
pub fn Paths.follow_link_states(
  self,
  crossing: [PathId],
  edit fabric: Fabric,
  topology: Topology,
  legs: Legs,
  links: [Link],
  before: ProofOnly<Topology>,
) {
  proved require fabric.matches(topology, legs)
    and @are_seated(legs)
    and @are_installed(fabric, before)
  proved require topology.differs_only_in(links, before)
    and are_distinct(crossing)
    and @lists_those_crossing(crossing, links)
  claim fabric.matches(topology, legs) and @are_installed(fabric, topology)

  for at, id in crossing {
    invariant every slot: Slot {
      is_to_do = any later in crossing[at..] { later.slot() == slot }
      if @in_slot(slot) is some(path) {
        path.is_installed(fabric, if is_to_do { before } else { topology }, slot)
      }
    }

    spec earlier = fabric
    @at(id).follow_link_states(edit fabric, topology, legs, links, proof_only(id.slot()), before)
    proof others_are_left_alone(self, earlier, fabric, legs, @at(id).tunnels(), id.slot(), topology)
    proof others_are_left_alone(self, earlier, fabric, legs, @at(id).tunnels(), id.slot(), before)
  }
}

pub fn Paths.is_sure_of(self, id: PathId) -> Bool { @is_sure[id.slot()] }

// Notes whether a path is protected, so that `status` seldom has to work it out. Call this whenever
// the path gets a new tunnel.
pub fn Paths.review(edit self, id: PathId, edit legs: Legs, ledger: Ledger) {
  proved require legs.is_wired_to(ledger) and legs.are_rightly_sure(ledger)
  proved require @are_seated(legs) and @are_rightly_sure(legs, except: id.slot())
  claim @are_seated(legs)
  claim @differs_only_in_flags(old self) and legs.has_only_grown_sure(old legs)
  claim legs.are_rightly_sure(ledger) and @are_rightly_sure(legs, except: none)

  @is_sure[id.slot()] = @at(id).review(edit legs, ledger)
  proof all_stay_seated(old self, old legs, legs)
}

// Their statuses will now have to be worked out, so this starts to fetch their plans.
pub fn Paths.doubt(edit self, slots: [Slot]) {
  claim @differs_only_in_flags(old self)
  claim every slot in slots { not @is_sure_at(slot) }
  claim every slot: Slot {
    if @is_sure_at(slot) { (old self).is_sure_at(slot) }
  }

  for slot in slots { @is_sure[slot] = false }
  @prefetch(slots)
}

pub fn Paths.prefetch(self, slots: [Slot]) {
  for at, slot in slots {
    if slots.get(at + 16) is some(later) { @prefetch_one(later, false) }
    @prefetch_one(slot, true)
  }
}

// Starts to fetch a path. Its tunnels can only be found once that has been done.
pub inline fn Paths.prefetch_one(self, slot: Slot, with_tunnels: Bool) {
  if not with_tunnels {
    @items.prefetch(slot)
  } else if @items[slot] is some(path) {
    path.each_tunnel(tunnel => tunnel.prefetch())
  }
}

pub fn Paths.in_doubt(self) -> List<Slot> {
  var slots = List<Slot>()
  for slot, is_sure in @is_sure {
    if not is_sure and @leases[slot].tenancy is not :vacant { slots.push(u32(slot)) }
  }

  slots
}
