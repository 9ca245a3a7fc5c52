// Which links run together in which ducts, and so which links each failure takes out.

import ./topology { Hop, Link }

// Ducts are numbered from 0, in the order that they were added.
pub type Duct = distinct u32

// The cut of one link, or of one duct.
pub type Failure = link(Link) | duct(Duct)

// Links' cuts have the even numbers, and ducts' have the odd ones.
pub fn Failure.number(self) -> Int {
  match self {
    :link(link) => 2 * Int(link)
    :duct(duct) => 2 * Int(duct) + 1
  }
}

// A hop, as it would be after a failure.
pub data Contingency { hop: Hop, cut: Failure }

pub type Ducts {
  links: List<List<Link>> = [],  // By duct.
  ducts: List<List<Duct>> = [],  // By link.
}

pub fn Ducts.new() -> Ducts { Ducts {} }

pub fn Ducts.count(self) -> Size { @links.size }

// Makes room for the next link, which lies in no duct.
pub fn Ducts.add_link(edit self) { @ducts.push([]) }

pub fn Ducts.add(edit self, links: [Link]) -> Duct {
  duct = Duct(u32(@links.size))
  var members = links.sorted()
  members.dedup()
  for link in members { @ducts[Int(link)].push(duct) }
  @links.push(members)
  duct
}

// Both of these are in rising order.
pub fn Ducts.links_in(self, duct: Duct) -> [Link] { @links[Int(duct)] }

pub fn Ducts.ducts_of(self, link: Link) -> [Duct] { @ducts[Int(link)] }

// Whether a failure takes this link out.
pub spec fn Ducts.covers(self, cut: Failure, link: Link) -> Bool {
  match cut {
    :link(itself) => itself == link
    :duct(duct) => @ducts.get(Int(link)) is some(ducts) and ducts.has(duct)
  }
}

pub fn Ducts.takes_out(self, cut: Failure, link: Link) -> Bool {
  match cut {
    :link(itself) => itself == link
    :duct(duct) => @ducts_of(link).has(duct)
  }
}

pub fn Ducts.links_cut_by(self, cut: Failure) -> List<Link> {
  claim every link: Link { result.has(link) == @covers(cut, link) }

  match cut {
    :link(link) => [link]
    :duct(duct) => @links_in(duct)
  }
}

// The link's own cut comes first.
pub fn Ducts.failures_of(self, link: Link) -> List<Failure> {
  claim result.first() == Failure.link(link)
  claim every cut: Failure { result.has(cut) == @covers(cut, link) }

  [Failure.link(link)].list() + @ducts_of(link).map(duct => Failure.duct(duct))
}

// Whether one duct holds both links.
pub fn Ducts.are_shared_by(self, a: Link, b: Link) -> Bool {
  claim result == any duct: Duct { @covers(:duct(duct), a) and @covers(:duct(duct), b) }

  @ducts_of(a).any(duct => @ducts_of(b).has(duct))
}

pub spec fn Ducts.hold(self, link: Link) -> Bool {
  any duct: Duct { @covers(:duct(duct), link) }
}

// Each hop of a link's detour, under each failure that would start it.
pub fn Ducts.contingencies(self, link: Link, detour: [Hop]) -> List<Contingency> {
  var all = List<Contingency>()
  for cut in @failures_of(link) { all.extend(detour.map(hop => Contingency { hop, cut })) }
  all
}
