// Short lists that can say at once how often they have an item. Each is cleared and used again.

import ./ledger { Layout, Step }
import ./topology { Hop }

// Some hops, with how many times each is among them.
pub type Tally { pub readonly hops: List<Hop> = [], counts: List<u32> }
  claim every hop: Hop { (@counts.get(Int(hop)) else 0) == @hops.count_of(hop) }

pub fn Tally.new(hop_count: Size) -> Tally { Tally { counts: List.filled(hop_count, u32(0)) } }

pub inline fn Tally.count(self, hop: Hop) -> u32 {
  claim result == @hops.count_of(hop)

  @counts.get(Int(hop)) else 0
}

pub inline fn Tally.push(edit self, hop: Hop) {
  claim @hops == old @hops + [hop]

  @counts[Int(hop)] += 1
  @hops.push(hop)
}

pub fn Tally.push_all(edit self, steps: [Step]) {
  claim @hops == old @hops + steps.map(step => step.hop)

  for step in steps { @push(step.hop) }
}

// Adds hops until it has each at least as often as another tally does.
pub fn Tally.grow_to(edit self, other: Tally) {
  claim (old @hops).is_prefix_of(@hops)
  claim every hop: Hop {
    @hops.count_of(hop) == max((old @hops).count_of(hop), other.hops.count_of(hop))
  }

  for at, hop in other.hops {
    invariant every each: Hop {
      before = (old @hops).count_of(each)
      @hops.count_of(each)
        == max(before, min(before + other.hops[..at].count_of(each), other.hops.count_of(each)))
    }

    if other.count(hop) > @count(hop) { @push(hop) }
  }
}

pub fn Tally.clear(edit self) {
  claim @hops.size == 0

  for at, hop in @hops {
    invariant every each: Hop {
      (@counts.get(Int(each)) else 0) == 0 or @hops[at..].has(each)
    }

    @counts[Int(hop)] = 0
  }

  @hops.clear()
}

// Some open steps, each with a number above 0. The cell is enough to tell open steps apart.
pub type StepTally { pub readonly steps: List<Step> = [], counts: List<u32> = [] }
  claim every cell: u32 {
    ((@counts.get(cell) else 0) > 0) == any step in @steps { step.cell == cell }
  }
  claim every j, step in @steps {
    every i in 0..j { @steps[i].cell != step.cell }
  }

pub fn StepTally.new() -> StepTally { StepTally {} }

pub spec fn StepTally.count_of(self, step: Step) -> Int {
  if @steps.has(step) { @counts.get(step.cell) else 0 } else { 0 }
}

pub inline fn StepTally.count(self, layout: ProofOnly<Layout>, step: Step) -> u32 {
  proved require layout.has_open(@steps) and layout.openings(step) > 0
  claim result == @count_of(step)

  @counts.get(step.cell) else 0
}

pub inline fn StepTally.set(edit self, layout: ProofOnly<Layout>, step: Step, count: u32) {
  proved require layout.has_open(@steps) and layout.openings(step) > 0 and count > 0
  claim layout.has_open(@steps)
  claim every each: Step {
    @count_of(each) == if each == step { count } else { (old self).count_of(each) }
  }

  if step.cell >= @counts.size { @counts.grow_to(Int(step.cell) + 1, 0) }
  if replace(edit @counts[step.cell], count) == 0 { @steps.push(step) }
}

pub fn StepTally.clear(edit self) {
  claim @steps.size == 0

  for at, step in @steps {
    invariant every cell: u32 {
      (@counts.get(cell) else 0) == 0 or any later in @steps[at..] { later.cell == cell }
    }

    @counts[step.cell] = 0
  }

  @steps.clear()
}
