// One hop's budget, with a cell for each of three links.
type Account { budget: Budget = Budget.new(10), standby: List<Int> = [0, 0, 0, 0] }

fn Account.change(edit self, cell: Cell, change: Int) {
  if not @budget.change_standby(edit @standby, cell, change) {
    @budget.recount(@standby, [0, 1, 2, 3])
  }
}

fn Account.has_room_if_cut(self, cell: Cell, amount: Int) -> Bool {
  @budget.has_room_beside(@standby[cell], amount)
}

test "detours share spare capacity only if they guard different links" {
  var account = Account {}
  account.change(1, 4)
  account.change(2, 3)
  expect account.budget.spare == 4

  account.change(2, 3)
  expect account.budget.spare == 6

  account.change(2, -6)
  expect account.budget.spare == 4
}

test "working traffic can't take the spare capacity, but another link's detour can" {
  var account = Account {}
  account.budget.change_working(2)
  account.change(1, 5)

  expect account.budget.headroom() == 3
  expect account.has_room_if_cut(1, 3) and not account.has_room_if_cut(1, 4)
  expect account.has_room_if_cut(2, 8) and not account.has_room_if_cut(2, 9)
}

test "the spare capacity stays when one of two equal needs goes" {
  var account = Account {}
  account.change(1, 5)
  account.change(2, 5)
  account.change(1, -5)
  expect account.budget.spare == 5

  account.change(2, -5)
  expect account.budget.spare == 0 and account.budget.room == 10
  expect account.standby == [0, 0, 0, 0]
}
