// Which links run together in which ducts, and so which links each failure takes out.

import ./topology { Hop, Link }

// Ducts are numbered from 0, in the order that they were added.
pub type Duct = distinct u32

// The cut of one link, or of one duct.
pub type Failure = link(Link) | duct(Duct)

// Links' cuts have the even numbers, and ducts' have the odd ones.
pub fn Failure.number(self) -> Int {
  match self {
    :link(link) => 2 * Int(link)
    :duct(duct) => 2 * Int(duct) + 1
  }
}

// A hop, as it would be after a failure.
pub data Contingency { hop: Hop, cut: Failure }

pub type Ducts {
  links: List<List<Link>> = [],  // By duct.
  ducts: List<List<Duct>> = [],  // By link.
}
  claim @lists_agree()

// Both kinds of list are in rising order, and a duct lists just the links that list it.
spec fn Ducts.lists_agree(self) -> Bool {
  opaque
  (every ducts in @ducts {
    every j, duct in ducts {
      Int(duct) < @links.size and every i in 0..j { ducts[i] < duct }
    }
  })
    and every duct: Duct {
      if @links.get(Int(duct)) is some(links) {
        are_rising(links) and every link: Link { links.has(link) == @covers(:duct(duct), link) }
      }
    }
}

pub spec fn are_rising(links: [Link]) -> Bool {
  every j, link in links {
    every i in 0..j { links[i] < link }
  }
}

// Whether a failure takes this link out.
pub spec fn Ducts.covers(self, cut: Failure, link: Link) -> Bool {
  match cut {
    :link(itself) => itself == link
    :duct(duct) => @ducts.get(Int(link)) is some(ducts) and ducts.has(duct)
  }
}

pub spec fn Ducts.hold(self, link: Link) -> Bool {
  any duct: Duct { @covers(:duct(duct), link) }
}

pub spec fn Ducts.link_count(self) -> Int { @ducts.size }

pub fn Ducts.new() -> Ducts { Ducts {} }

pub fn Ducts.count(self) -> Size { @links.size }

// Makes room for the next link, which lies in no duct.
pub fn Ducts.add_link(edit self) {
  claim @link_count() == (old self).link_count() + 1 and @count() == (old self).count()
  claim every cut: Failure {
    every link: Link { @covers(cut, link) == (old self).covers(cut, link) }
  }

  @ducts.push([])
}

pub fn Ducts.add(edit self, links: [Link]) -> Duct {
  claim Int(result) == (old self).count() and @count() == (old self).count() + 1
  claim @link_count() == (old self).link_count()
  claim every cut: Failure {
    every link: Link {
      @covers(cut, link)
        == if cut == :duct(result) { links.has(link) } else { (old self).covers(cut, link) }
    }
  }

  duct = Duct(u32(@links.size))
  var members = links.sorted()
  members.dedup()
  prove are_rising(members) and every link: Link { members.has(link) == links.has(link) }
  for at, link in members {
    invariant every each in members[..at] { Int(each) < @ducts.size }
    invariant every number, ducts in @ducts {
      is_done = any each in members[..at] { Int(each) == number }
      ducts == if is_done { (old @ducts)[number] + [duct] } else { (old @ducts)[number] }
    }

    @ducts[Int(link)].push(duct)
  }

  @links.push(members)
  duct
}

pub fn Ducts.links_in(self, duct: Duct) -> [Link] {
  claim are_rising(result) and every link: Link { result.has(link) == @covers(:duct(duct), link) }

  @links[Int(duct)]
}

pub fn Ducts.ducts_of(self, link: Link) -> [Duct] {
  claim every duct: Duct { result.has(duct) == @covers(:duct(duct), link) }
  claim every j, duct in result {
    every i in 0..j { result[i] < duct }
  }

  @ducts[Int(link)]
}

pub fn Ducts.takes_out(self, cut: Failure, link: Link) -> Bool {
  match cut {
    :link(itself) => itself == link
    :duct(duct) => @ducts_of(link).has(duct)
  }
}

pub fn Ducts.links_cut_by(self, cut: Failure) -> List<Link> {
  claim are_rising(result) and every link: Link { result.has(link) == @covers(cut, link) }

  match cut {
    :link(link) => [link]
    :duct(duct) => @links_in(duct)
  }
}

// Some may be listed more than once.
pub fn Ducts.links_cut_by_any(self, cuts: [Failure]) -> List<Link> {
  claim every cut in cuts {
    every link: Link {
      if @covers(cut, link) { result.has(link) }
    }
  }

  var links = List<Link>()
  for cut in cuts { links.extend(@links_cut_by(cut)) }

  links
}

// The link's own cut comes first.
pub fn Ducts.failures_of(self, link: Link) -> List<Failure> {
  claim result == @failures(link)

  [Failure.link(link)].list() + @ducts_of(link).map(duct => Failure.duct(duct))
}

spec fn Ducts.failures(self, link: Link) -> [Failure] {
  claim result.first() == Failure.link(link)
  claim every cut: Failure { result.has(cut) == @covers(cut, link) }
  claim every j, cut in result {
    every i in 0..j { result[i] != cut }
  }

  [Failure.link(link)] + (@ducts.get(Int(link)) else []).map(duct => Failure.duct(duct))
}

// Whether one duct holds both links.
pub fn Ducts.are_shared_by(self, a: Link, b: Link) -> Bool {
  claim result == any duct: Duct { @covers(:duct(duct), a) and @covers(:duct(duct), b) }

  @ducts_of(a).any(duct => @ducts_of(b).has(duct))
}

// Each hop of a link's detour, under each failure that would start it.
pub fn Ducts.list_contingencies(self, link: Link, detour: [Hop]) -> List<Contingency> {
  claim result == @contingencies(link, detour)

  var all = List<Contingency>()
  cuts = @failures_of(link)
  for cut in cuts { all.extend(detour.map(hop => Contingency { hop, cut })) }

  all
}

pub spec fn Ducts.contingencies(self, link: Link, detour: [Hop]) -> [Contingency] {
  opaque

  claim result.size >= detour.size and (detour.size > 0 or result.size == 0)

  under_each(@failures(link), detour)
}

spec fn under_each(cuts: [Failure], hops: [Hop]) -> [Contingency] {
  claim if cuts.size == 0 or hops.size == 0 { result.size == 0 } else { result.size >= hops.size }

  cut = cuts.last() else return []
  under_each(cuts[..cuts.size - 1], hops) + hops.map(hop => Contingency { hop, cut })
}

// The link's own cut comes first, and each failure that takes the link out has the detour once.
pub proof fn contingencies_are_complete(ducts: Ducts, link: Link, detour: [Hop]) {
  spec all = ducts.contingencies(link, detour)
  claim every at, hop in detour { all[at] == Contingency { hop, cut: :link(link) } }
  claim every hop: Hop {
    every cut: Failure {
      all.count_of(Contingency { hop, cut })
        == if ducts.covers(cut, link) { detour.count_of(hop) } else { 0 }
    }
  } by {
    each_has_all(ducts.failures(link), detour, hop, cut)
  }
}

proof fn each_has_all(cuts: [Failure], hops: [Hop], hop: Hop, cut: Failure) {
  require every j, each in cuts {
    every i in 0..j { cuts[i] != each }
  }

  claim under_each(cuts, hops).count_of(Contingency { hop, cut })
    == if cuts.has(cut) { hops.count_of(hop) } else { 0 }

  if cuts.last() is some(last) {
    each_has_all(cuts[..cuts.size - 1], hops, hop, cut)
    one_has_all(last, hops, hop, cut)
  }
}

pub proof fn one_has_all(only: Failure, hops: [Hop], hop: Hop, cut: Failure) {
  claim hops.map(each => Contingency { hop: each, cut: only }).count_of(Contingency { hop, cut })
    == if cut == only { hops.count_of(hop) } else { 0 }
}
