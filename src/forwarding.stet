// What one router does with one packet: look up its top label in an array, and rewrite its labels.

import ./frugal
import ./topology { Hop }

// A position in one router's table, which means nothing to any other router.
pub type Label = u32 where it >= 1

// A packet has its path's label and, on a detour, the detour's label above that. 0 stands for no
// label, so that the whole stack fits in a register.
pub type LabelStack { top: u32, below: u32 } where top != 0 or below == 0

pub fn LabelStack.of(label: Label) -> LabelStack {
  claim result.labels() == [label]

  LabelStack { top: label, below: 0 }
}

// The labels, from the top down.
pub spec fn LabelStack.labels(self) -> [u32] {
  if @top == 0 { [] } else if @below == 0 { [@top] } else { [@top, @below] }
}

pub fn LabelStack.list(self) -> List<u32> {
  claim result == @labels()

  if @top == 0 { [] } else if @below == 0 { [@top] } else { [@top, @below] }
}

pub type Action =
  | unassigned
  | swap(Hop, Label)  // Goes on along a path or a detour.
  | enter_detour(Hop, Label, Label)  // Swaps in the path's next label, and pushes the detour's.
  | leave_detour(Hop)  // Pops before the last hop, so the router there needs only one lookup too.
  | deliver

pub type Verdict = send(Hop) | deliver | drop

// An action, in half the space. A label of 0 means a pop. If the entry is free, its label is the
// next free one.
type Entry { hop: Hop, label: u32 = 0 }

// No backbone has this many hops.
const free_hop = Hop(u32.max_value())
const unassigned_hop = Hop(u32.max_value() - 1)
const deliver_hop = Hop(u32.max_value() - 2)

pub fn has_real_hop(action: Action) -> Bool {
  match action {
    :swap(hop, _) | :enter_detour(hop, _, _) | :leave_detour(hop) => u32(hop) < u32(deliver_hop)
    :unassigned | :deliver => true
  }
}

pub type LabelTable {
  entries: List<Entry> = [Entry { hop: free_hop }],  // 0 stands for no label.
  last_freed: u32 = 0,
  in_use: Int = 0,

  // A second column, with the label that each entry pushes, or 0. It's empty unless the router is
  // sending packets into a detour.
  pushes: List<u32> = [],
  push_count: Int = 0,

  // The chain of free labels, from its end at 0 to `last_freed`.
  freed: ProofOnly<List<u32>> = proof_only([0]),
}
  claim @push_count == @pushes.count(push => push != 0)
  claim @in_use == @entries.count(entry => entry.hop != free_hop)

  // The chain has only free labels, and none twice.
  claim @freed.first() == 0 and @freed.last() == @last_freed
  claim every label in @freed { label < @entries.size and @entries[label].hop == free_hop }
  claim every j in 0..@freed.size {
    every i in 0..j { @freed[i] != @freed[j] }
  }
  claim every at in 1..@freed.size { @entries.get(@freed[at])?.label == @freed[at - 1] }

pub fn LabelTable.new() -> LabelTable { LabelTable {} }

// Whether a label has been allocated, and not released since.
pub inline fn LabelTable.is_in_use(self, label: u32) -> Bool {
  label < @entries.size and @entries[label].hop != free_hop
}

pub spec fn LabelTable.differs_only_at(self, label: u32, before: LabelTable) -> Bool {
  every other: u32 {
    other == label
      or (@action(other) == before.action(other) and @is_in_use(other) == before.is_in_use(other))
  }
}

// Sets a label aside. It drops packets until it's given an action. Freed labels are used first, to
// keep labels short and the table dense.
pub fn LabelTable.allocate(edit self) -> Label {
  // A label that is in use is never handed out again.
  claim not (old self).is_in_use(result) and @is_in_use(result)
  claim @action(result) is :unassigned and @differs_only_at(result, old self)

  @in_use += 1
  if @last_freed != 0 {
    label: Label = @last_freed
    @last_freed = replace(edit @entries[label], Entry { hop: unassigned_hop }).label
    @freed = proof_only(@freed[..@freed.size - 1])
    @entries.prefetch(@last_freed)
    return label
  }

  label: Label = u32(@entries.size)
  frugal.push(edit @entries, Entry { hop: unassigned_hop })
  label
}

pub fn LabelTable.release(edit self, label: Label) {
  proved require @is_in_use(label)
  claim not @is_in_use(label) and @action(label) is :unassigned
  claim @differs_only_at(label, old self)

  @write(label, Entry { hop: unassigned_hop }, 0)
  @entries[label] = Entry { hop: free_hop, label: @last_freed }
  @last_freed = label
  @freed = proof_only(@freed + [label])
  @in_use -= 1
}

pub inline fn LabelTable.set(edit self, label: Label, action: Action) {
  require has_real_hop(action)
  proved require @is_in_use(label)
  claim @action(label) == action and @is_in_use(label) and @differs_only_at(label, old self)

  match action {
    :unassigned => @write(label, Entry { hop: unassigned_hop }, 0)
    :swap(hop, next) => @write(label, Entry { hop, label: next }, 0)
    :enter_detour(hop, next, detour) => @write(label, Entry { hop, label: next }, detour)
    :leave_detour(hop) => @write(label, Entry { hop }, 0)
    :deliver => @write(label, Entry { hop: deliver_hop }, 0)
  }
}

inline fn LabelTable.write(edit self, label: Label, entry: Entry, push: u32) {
  proved require @is_in_use(label) and entry.hop != free_hop

  @entries[label] = entry
  if push != 0 or label < @pushes.size { @write_push(label, push) }
}

fn LabelTable.write_push(edit self, label: Label, push: u32) {
  @pushes.grow_to(@entries.size, 0)
  @push_count += Int(push != 0) - Int(replace(edit @pushes[label], push) != 0)
  if @push_count == 0 { @pushes = [] }
}

pub inline fn LabelTable.action(self, label: u32) -> Action {
  Entry { hop, label: next } = @entries.get(label) else return :unassigned
  if hop == free_hop or hop == unassigned_hop { return :unassigned }
  if hop == deliver_hop { return :deliver }
  if next == 0 { return :leave_detour(hop) }

  push = @pushes.get(label) else 0
  if push == 0 { :swap(hop, next) } else { :enter_detour(hop, next, push) }
}

pub fn LabelTable.prefetch(self, label: u32) { @entries.prefetch(label) }

pub fn LabelTable.labels_in_use(self) -> Int { @in_use }

// Forwards a packet by its top label. A packet whose labels don't suit the action is dropped.
pub fn LabelTable.forward(self, edit stack: LabelStack) -> Verdict {
  claim never panics
  claim never allocates

  // A packet leaves with no labels, and is never sent on without one.
  claim if result is :deliver { stack.labels().size == 0 }
  claim if result is :send(_) { stack.labels().size > 0 }

  claim @obeys((old stack).labels(), result, stack.labels())

  if stack.top == 0 { return :drop }

  is_on_detour = stack.below != 0
  match @action(stack.top) {
    :swap(hop, next) => {
      stack.top = next
      :send(hop)
    }
    :enter_detour(hop, next, detour) if not is_on_detour => {
      stack = LabelStack { top: detour, below: next }
      :send(hop)
    }
    :leave_detour(hop) if is_on_detour => {
      stack = LabelStack { top: stack.below, below: 0 }
      :send(hop)
    }
    :deliver if not is_on_detour => {
      stack = LabelStack { top: 0, below: 0 }
      :deliver
    }
    else => :drop
  }
}

// The plain version of `forward`, on a list of labels.
pub spec fn LabelTable.obeys(self, before: [u32], verdict: Verdict, after: [u32]) -> Bool {
  top = before.first() else return verdict is :drop and after == before
  match @action(top) {
    :swap(hop, next) => verdict == :send(hop) and after == [next] + before[1..]
    :enter_detour(hop, next, detour) if before.size == 1 =>
      verdict == :send(hop) and after == [detour, next]
    :leave_detour(hop) if before.size == 2 => verdict == :send(hop) and after == before[1..]
    :deliver if before.size == 1 => verdict is :deliver and after.size == 0
    else => verdict is :drop and after == before
  }
}
