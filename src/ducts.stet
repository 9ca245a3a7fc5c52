// Which links run together in which ducts.

import ./topology { Link }

// Ducts are numbered from 0, in the order that they were added.
pub type Duct = distinct u32

pub type Ducts {
  links: List<List<Link>> = [],  // By duct.
  ducts: List<List<Duct>> = [],  // By link.
}

pub fn Ducts.new() -> Ducts { Ducts {} }

pub fn Ducts.count(self) -> Size { @links.size }

// Makes room for the next link, which lies in no duct.
pub fn Ducts.add_link(edit self) { @ducts.push([]) }

pub fn Ducts.add(edit self, links: [Link]) -> Duct {
  duct = Duct(u32(@links.size))
  var members = links.sorted()
  members.dedup()
  for link in members { @ducts[Int(link)].push(duct) }
  @links.push(members)
  duct
}

// Both of these are in rising order.
pub fn Ducts.links_in(self, duct: Duct) -> [Link] { @links[Int(duct)] }

pub fn Ducts.ducts_of(self, link: Link) -> [Duct] { @ducts[Int(link)] }
