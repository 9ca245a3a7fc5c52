// Label-switched paths through a simulated backbone, each with reserved bandwidth and a detour
// around every link.
//
// Describe the routers, links and ducts in a Topology, make a Backbone of it, and `reserve` paths.
// Then `send` packets, and `advance` the backbone's own clock to learn what became of them.

pub module

import ./src/backbone
import ./src/ducts
import ./src/event
import ./src/label_path
import ./src/paths
import ./src/topology

pub type Topology = topology.Topology
pub type Router = topology.Router
pub type Link = topology.Link
pub type Duct = ducts.Duct
pub type Bandwidth = topology.Bandwidth
pub type Delay = topology.Delay

pub type Backbone = backbone.Backbone
pub type PathId = paths.PathId
pub type Protection = label_path.Protection

// What a Backbone reports.
pub type Event = event.Event
pub type EventKind = event.EventKind
pub type Status = label_path.Status
pub type Leg = backbone.Leg
pub type Visit = backbone.Visit
pub type Usage = backbone.Usage

// What calls fail with.
pub type Refusal = backbone.Refusal
pub type TopologyError = topology.TopologyError
