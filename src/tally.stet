// Short lists that can say at once how often they have an item. Each is cleared and used again.

import ./ledger { Layout, Step }
import ./topology { Hop }

// Some hops, with how many times each is among them.
pub type Tally { pub readonly hops: List<Hop> = [], counts: List<u32> }
  claim every hop: Hop { (@counts.get(Int(hop)) else 0) == @hops.count_of(hop) }

pub fn Tally.new(hop_count: Size) -> Tally { Tally { counts: List.filled(hop_count, u32(0)) } }

pub inline fn Tally.count(self, hop: Hop) -> u32 {
  claim result == @hops.count_of(hop)

  @counts.get(Int(hop)) else 0
}

pub inline fn Tally.push(edit self, hop: Hop) {
  claim @hops == old @hops + [hop]

  @counts[Int(hop)] += 1
  @hops.push(hop)
}

pub fn Tally.push_all(edit self, steps: [Step]) {
  claim @hops == old @hops + steps.map(step => step.hop)

  for step in steps { @push(step.hop) }
}

// Adds hops until it has each at least as often as another tally does.
pub fn Tally.grow_to(edit self, other: Tally) {
  claim (old @hops).is_prefix_of(@hops)
  claim every hop: Hop {
    @hops.count_of(hop) == max((old @hops).count_of(hop), other.hops.count_of(hop))
  }

  for at, hop in other.hops {
    invariant every each: Hop {
      before = (old @hops).count_of(each)
      @hops.count_of(each)
        == max(before, min(before + other.hops[..at].count_of(each), other.hops.count_of(each)))
    }

    if other.count(hop) > @count(hop) { @push(hop) }
  }
}

pub fn Tally.clear(edit self) {
  claim @hops.size == 0

  for at, hop in @hops {
    invariant every each: Hop {
      (@counts.get(Int(each)) else 0) == 0 or @hops[at..].has(each)
    }

    @counts[Int(hop)] = 0
  }

  @hops.clear()
}

// Some steps, no two of which have the same cell.
pub type StepSet { pub readonly steps: List<Step> = [], is_taken: List<Bool> = [] }
  claim every cell: u32 {
    (@is_taken.get(cell) else false) == any step in @steps { step.cell == cell }
  }
  claim every j, step in @steps {
    every i in 0..j { @steps[i].cell != step.cell }
  }

pub fn StepSet.new() -> StepSet { StepSet {} }

// Adds those of the steps that it doesn't have to its end, and returns where they begin. The cell
// is enough to tell open steps apart.
pub inline fn StepSet.add_all(edit self, layout: ProofOnly<Layout>, steps: [Step]) -> Size {
  proved require layout.has_open(@steps) and layout.has_open(steps)
  claim layout.has_open(@steps) and result == old @steps.size and (old @steps).is_prefix_of(@steps)
  claim every step: Step {
    @steps.has(step) == ((old @steps).has(step) or steps.has(step))
  }

  claim every step: Step {
    @steps[result..].count_of(step) == Int(steps.has(step) and not (old @steps).has(step))
  }

  first_new = @steps.size
  for step in steps { @add(step) }

  first_new
}

// Does nothing if the set has a step with this one's cell.
inline fn StepSet.add(edit self, step: Step) {
  claim @steps
    == if any each in old @steps { each.cell == step.cell } {
      old @steps
    } else {
      old @steps + [step]
    }

  if step.cell >= @is_taken.size { @is_taken.grow_to(Int(step.cell) + 1, false) }
  if not replace(edit @is_taken[step.cell], true) { @steps.push(step) }
}

pub fn StepSet.clear(edit self) {
  claim @steps.size == 0

  for step in @steps { @is_taken[step.cell] = false }

  @steps.clear()
}

// Removes the steps that match, and returns them.
pub fn StepSet.remove_where(edit self, matches: fn(Step) -> Bool) -> List<Step> {
  claim every step: Step {
    was_here = (old @steps).has(step)
    @steps.has(step) == (was_here and not matches(step))
      and result.count_of(step) == Int(was_here and matches(step))
  }

  removed = @steps.filter(matches)
  if removed.is_empty() { return removed }

  prove every step: Step { removed.count_of(step) == Int(removed.has(step)) }

  for at, step in removed {
    invariant every cell, is_taken in @is_taken {
      is_taken == ((old @is_taken)[cell] and every each in removed[..at] { each.cell != cell })
    }

    @is_taken[step.cell] = false
  }

  @steps.retain(step => not matches(step))
  removed
}
