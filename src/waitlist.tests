fn room_on(hop: u32) -> Lack { Lack { hop: Hop(hop), supply: :room, amount: 5 } }

test "a round gives each path once, the longest waiting first, while any of its lacks is met" {
  var waitlist = Waitlist.new(), room = [5, 5, 0]
  walls: List<(u64, List<u32>)> = [(9, [1, 0]), (8, [0, 2]), (7, [0, 1]), (6, [2])]
  for (path, hops) in walls {
    waitlist.join(PathId(path))
    waitlist.set_lacks(PathId(path), hops.map(room_on))
  }

  waitlist.join(PathId(5))
  for hop in 0..3 { waitlist.note_eased(Hop(u32(hop))) }

  var round = waitlist.start_round((hop, _) => room[Int(hop)]), tried = List<u64>()
  while round.next_path((hop, _) => room[Int(hop)]) is some(path) {
    tried.push(u64(path))
    room[0] = 0  // The first path takes this.
  }

  expect tried == [9, 7, 5]
}
