test "detours share spare capacity only if they guard different links" {
  var budget = Budget.new(10)
  budget.change_standby(Link(1), 4)
  budget.change_standby(Link(2), 3)
  expect budget.spare == 4

  budget.change_standby(Link(2), 3)
  expect budget.spare == 6

  budget.change_standby(Link(2), -6)
  expect budget.spare == 4
}

test "working traffic can't take the spare capacity, but another link's detour can" {
  var budget = Budget.new(10)
  budget.change_working(2)
  budget.change_standby(Link(1), 5)

  expect budget.has_room(3) and not budget.has_room(4)
  expect budget.has_room_if_cut(Link(1), 3) and not budget.has_room_if_cut(Link(1), 4)
  expect budget.has_room_if_cut(Link(2), 8) and not budget.has_room_if_cut(Link(2), 9)
}

test "the spare capacity stays when one of two equal needs goes" {
  var budget = Budget.new(10)
  budget.change_standby(Link(1), 5)
  budget.change_standby(Link(2), 5)
  budget.change_standby(Link(1), -5)
  expect budget.spare == 5

  budget.change_standby(Link(2), -5)
  expect budget == Budget.new(10)
}
