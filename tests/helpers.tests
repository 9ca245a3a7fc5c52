// What several files of tests ask of a backbone.

import labelpaths { Backbone, Link, PathId }

// The links of the route that a path sends on.
pub fn links_of(net: Backbone, path: PathId) -> List<Link> { net.route(path).map(leg => leg.link) }
