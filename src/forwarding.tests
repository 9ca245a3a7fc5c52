fn table_with(action: Action) -> LabelTable {
  var labels = LabelTable.new()
  label = labels.allocate()
  labels.set(label, action)
  labels
}

test "a packet comes out of a detour with the label that the cut link would have carried" {
  var stack = LabelStack.of(1)
  expect table_with(:enter_detour(Hop(2), 7, 1)).forward(edit stack) == :send(Hop(2))
  expect stack.list() == [1, 7]
  expect table_with(:swap(Hop(4), 1)).forward(edit stack) == :send(Hop(4))
  expect table_with(:leave_detour(Hop(6))).forward(edit stack) == :send(Hop(6))
  expect stack.list() == [7]
}

test "a packet is delivered only from its last label" {
  var stack = LabelStack { top: 1, below: 7 }
  expect table_with(:deliver).forward(edit stack) is :drop

  stack = LabelStack.of(1)
  expect table_with(:deliver).forward(edit stack) is :deliver
  expect stack.list().is_empty()
  expect table_with(:deliver).forward(edit stack) is :drop
}

test "an unknown or released label drops the packet, and a released one is used again" {
  var labels = table_with(:deliver), stack = LabelStack.of(each(1, 2, 0xffff_ffff))
  labels.release(1)
  expect labels.forward(edit stack) is :drop
  expect labels.labels_in_use() == 0
  expect labels.allocate() == 1
  expect labels.allocate() == 2
  expect labels.labels_in_use() == 2
}

fn action_numbered(n: u8) -> Action {
  (hop, label) = (Hop(n / 5), u32(n) + 1)
  match n % 5 {
    0 => :unassigned
    1 => :swap(hop, label)
    2 => :enter_detour(hop, label, label + 1)
    3 => :leave_detour(hop)
    else => :deliver
  }
}

test "a table gives back each label's latest action" (writes: List<(u8, u8)>) {
  var labels = LabelTable.new(), model = List.filled(5, Action.unassigned)
  for _ in 1..5 { _ = labels.allocate() }
  for (n, action) in writes {
    labels.set(u32(n % 4) + 1, action_numbered(action))
    model[n % 4 + 1] = action_numbered(action)
    expect List.filled_by(5, label => labels.action(u32(label))) == model
  }
}

test "a label in use is never handed out again, and freed ones go first" (steps: List<u8?>) {
  var labels = LabelTable.new(), held = List<Label>(), most_held = 0
  for step in steps {
    if step is some(n) and not held.is_empty() {
      labels.release(held.swap_remove(n % held.size))
    } else {
      label = labels.allocate()
      expect not held.has(label)
      held.push(label)
    }

    most_held = max(most_held, held.size)
    expect labels.labels_in_use() == held.size and held.all(label => label <= most_held)
  }
}
