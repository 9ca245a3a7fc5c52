// What one router does with one packet: look up its top label in an array, and rewrite its labels.

import ./topology { Hop }

// A position in one router's table, which means nothing to any other router.
pub type Label = u32 where it >= 1

// A packet has its path's label and, on a detour, the detour's label above that. 0 stands for no
// label, so that the whole stack fits in a register.
pub type LabelStack { top: u32, below: u32 } where top != 0 or below == 0

pub fn LabelStack.of(label: Label) -> LabelStack { LabelStack { top: label, below: 0 } }

pub fn LabelStack.list(self) -> List<u32> {
  if @top == 0 { [] } else if @below == 0 { [@top] } else { [@top, @below] }
}

pub type Action =
  | unassigned
  | swap(Hop, Label)  // Goes on along a path or a detour.
  | enter_detour(Hop, Label, Label)  // Swaps in the path's next label, and pushes the detour's.
  | leave_detour(Hop)  // Pops before the last hop, so the router there needs only one lookup too.
  | deliver

pub type Verdict = send(Hop) | deliver | drop

// Slot 0 is never handed out, since 0 stands for no label.
pub type LabelTable { actions: List<Action> = [:unassigned], free: List<Label> = [] }

pub fn LabelTable.new() -> LabelTable { LabelTable {} }

// Sets a label aside. It drops packets until it's given an action. Freed labels are used first, to
// keep labels short and the table dense.
pub fn LabelTable.allocate(edit self) -> Label {
  if @free.pop() is some(label) { return label }

  label: Label = u32(@actions.size)
  @actions.push(:unassigned)
  label
}

pub fn LabelTable.release(edit self, label: Label) {
  @actions[label] = :unassigned
  @free.push(label)
}

pub fn LabelTable.set(edit self, label: Label, action: Action) { @actions[label] = action }

pub fn LabelTable.action(self, label: u32) -> Action { @actions.get(label) else :unassigned }

pub fn LabelTable.labels_in_use(self) -> Int { @actions.size - 1 - @free.size }

// Forwards a packet by its top label. A packet whose labels don't suit the action is dropped.
pub fn LabelTable.forward(self, edit stack: LabelStack) -> Verdict {
  if stack.top == 0 { return :drop }

  is_on_detour = stack.below != 0
  match @action(stack.top) {
    :swap(hop, next) => {
      stack.top = next
      :send(hop)
    }
    :enter_detour(hop, next, detour) if not is_on_detour => {
      stack = LabelStack { top: detour, below: next }
      :send(hop)
    }
    :leave_detour(hop) if is_on_detour => {
      stack = LabelStack { top: stack.below, below: 0 }
      :send(hop)
    }
    :deliver if not is_on_detour => {
      stack = LabelStack { top: 0, below: 0 }
      :deliver
    }
    else => :drop
  }
}
