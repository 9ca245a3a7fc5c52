// A path from Seattle to New York carries a packet every millisecond while a cable on it is cut.

import labelpaths { Backbone, Event, Link, PathId, Router, Topology }

// Routers are added in this order, so a city's position is its router's number.
table City    | title: Str {
  seattle     | "Seattle"
  los_angeles | "Los Angeles"
  denver      | "Denver"
  dallas      | "Dallas"
  chicago     | "Chicago"
  atlanta     | "Atlanta"
  new_york    | "New York"
}

// Each has its delay, and carries 100 Gb/s.
const cables: List<(City, City, Duration)> = [
  (:seattle, :denver, 11ms),
  (:seattle, :los_angeles, 9ms),
  (:los_angeles, :dallas, 12ms),
  (:denver, :dallas, 7ms),
  (:denver, :chicago, 8ms),
  (:dallas, :chicago, 8ms),
  (:dallas, :atlanta, 6ms),
  (:chicago, :atlanta, 6ms),
  (:chicago, :new_york, 7ms),
  (:atlanta, :new_york, 7ms),
]

fn City.router(self) -> Router { Router(u32(Int(self))) }

fn name_of(router: Router) -> Str { City.all[Int(router)].title }

fn build_backbone() -> Backbone {
  var topology = Topology.new()
  for _ in City.all { _ = topology.add_router() }
  for (a, b, delay) in cables { topology.add_link(a.router(), b.router(), 100, delay) }
  Backbone.new(topology)
}

// Prints the way that a packet would go now, with its labels on each link.
fn print_path(net: Backbone, path: PathId) {
  stops = net.traceroute(path).map(visit => {
    if visit.link is none {
      "{name_of(visit.router)}"
    } else {
      "{name_of(visit.router)} -{visit.labels}->"
    }
  })

  Console.print("  {net.status(path)}: {stops.join(" ")}")
}

fn send_packets(edit net: Backbone, path: PathId, count: Int) -> List<Event> {
  var events = List<Event>()
  for _ in 0..count {
    net.send(path)
    events.append(net.advance(1ms))
  }

  events
}

fn main() {
  var net = build_backbone()
  _ = net.reserve(City.denver.router(), City.atlanta.router(), 30)
  path = net.reserve(City.seattle.router(), City.new_york.router(), 40)
  Console.print("Reserved 40 Gb/s from Seattle to New York")
  print_path(net, path)

  var events = send_packets(edit net, path, 50)
  leg = net.route(path)[1]
  net.cut(leg.link)
  Console.print("At {net.now()}, the cable from {name_of(leg.from)} to {name_of(leg.to)} is cut")
  print_path(net, path)

  events.append(send_packets(edit net, path, 150))
  events.append(net.settle())
  for event in events.filter(each => each.path == path) {
    if event.kind is :heard_of_cut(_) { Console.print("At {event.at}, Seattle hears of it") }
    if event.kind is :moved {
      Console.print("At {event.at}, a new route is ready, and traffic moves")
    }
  }

  print_path(net, path)
  delivered = events.count(event => event.kind is :delivered(_, _))
  lost = events.count(event => event.kind is :lost(_, _))
  Console.print("{delivered} packets arrived, and the {lost} that were on the cable were lost")
}
