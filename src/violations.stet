// Finds the screen updates that a thread can reach.
import ./calls { Call, CallGraph, Link, Node, SiteId }
import ./reach

pub spec fn leads_to_update(graph: CallGraph, root: Node, route: [Call], site: SiteId) -> Bool {
  route.size > 0 and graph.is_route(root, route, :screen) and route[route.size - 1].site == site
}

// Returns the site of each screen update that's made by the thread that begins at `root`, with one
// of the shortest routes there.
pub fn updates_made_by(graph: CallGraph, root: Node) -> Map<SiteId, List<Call>> {
  claim every route: [Call], site: SiteId {
    if leads_to_update(graph, root, route, site) { result.has(site) }
  }

  claim every site, route in result { leads_to_update(graph, root, route, site) }

  no_cut = Set<SiteId>()
  visits = reach.search(graph, root, no_cut)
  makers = first_makers(graph, visits)
  prove every route: [Call], site: SiteId {
    if leads_to_update(graph, root, route, site) { makers.has(site) }
  } by {
    reach.misses_no_route(
      graph,
      no_cut,
      visits,
      root,
      route[..route.size - 1],
      route[route.size - 1].from,
    )
  }

  var routes = Map<SiteId, List<Call>>()
  for site, at in makers {
    route = route_to_update(graph, root, visits, at, site)
    routes[site] = route
  }

  routes
}

spec fn updates_at(graph: CallGraph, node: Node, site: SiteId) -> Bool {
  graph.links_from(node).has(Link { site, to: :screen })
}

// For each screen update, returns the number of the first visit that makes it.
fn first_makers(graph: CallGraph, visits: [reach.Visit]) -> Map<SiteId, Size> {
  claim every site, at in result {
    at < visits.size and updates_at(graph, visits[at].node, site)
  }

  claim every visit in visits {
    every link in graph.links_from(visit.node) {
      if link.to is :screen { result.has(link.site) }
    }
  }

  var makers = Map<SiteId, Size>()
  for at, visit in visits {
    for link in graph.links_from(visit.node) {
      if link.to is :screen and not makers.has(link.site) { makers[link.site] = at }
    }
  }

  makers
}

fn route_to_update(
  graph: CallGraph,
  root: Node,
  visits: [reach.Visit],
  at: Size,
  site: SiteId,
) -> List<Call> {
  proved require at < visits.size,
    reach.is_tree(graph, root, visits),
    updates_at(graph, visits[at].node, site)
  claim leads_to_update(graph, root, result, site)

  proof reach.has_route(graph, root, visits, at)
  reach.route_to(visits, at) + [Call { from: visits[at].node, site, to: :screen }]
}
