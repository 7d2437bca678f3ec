// Finds all the code that one thread can run, and a shortest route to each part of it.
import ./calls { Call, CallGraph, Link, Node, SiteId }

// A node that was reached, by a call at `site` from the visit numbered `parent`. The first visit
// is the root, where those two mean nothing.
pub data Visit { node: Node, parent: Size, site: SiteId }

pub spec fn is_visited(visits: [Visit], node: Node) -> Bool {
  any visit in visits { visit.node == node }
}

// Whether the visits begin at the root, and each later one is called by an earlier one.
pub spec fn is_tree(graph: CallGraph, root: Node, visits: [Visit]) -> Bool {
  visits.size > 0 and visits[0].node == root and every at in 1..visits.size {
    visits[at].parent < at and graph.links_from(visits[visits[at].parent].node)
      .has(Link { site: visits[at].site, to: visits[at].node })
  }
}

// Whether each of the links leads to a visit, unless its site is in `cut`.
pub spec fn are_followed(links: [Link], cut: Set<SiteId>, visits: [Visit]) -> Bool {
  every link in links { cut.has(link.site) or is_visited(visits, link.to) }
}

pub spec fn is_closed(graph: CallGraph, cut: Set<SiteId>, visits: [Visit]) -> Bool {
  every visit in visits { are_followed(graph.links_from(visit.node), cut, visits) }
}

// Searches breadth first from `root`, without following the calls at the sites in `cut`.
pub fn search(graph: CallGraph, root: Node, cut: Set<SiteId>) -> List<Visit> {
  claim is_tree(graph, root, result)
  claim is_closed(graph, cut, result)

  var visits: List<Visit> = [Visit { node: root, parent: 0, site: 0 }]
  var seen = Set.of([root]), done: Size = 0
  while done < visits.size {
    invariant every node in seen { is_visited(visits, node) }

    // When `done` reaches the end, this says that the visits are closed.
    invariant every at in 0..done { are_followed(graph.links_from(visits[at].node), cut, visits) }

    links = graph.links_from(visits[done].node)
    for index, link in links {
      invariant are_followed(links[..index], cut, visits)

      if cut.has(link.site) or seen.has(link.to) { continue }
      seen.add(link.to)
      visits.push(Visit { node: link.to, parent: done, site: link.site })
    }

    done += 1
  }

  visits
}

// The calls that lead from the root to the visit numbered `goal`.
pub spec fn route_of(visits: [Visit], goal: Int) -> [Call] {
  claim result.size <= max(goal, 0)
  decreases goal

  if not (0 < goal < visits.size and visits[goal].parent < goal) { return [] }
  visit = visits[goal]
  route_of(visits, visit.parent)
    + [Call { from: visits[visit.parent].node, site: visit.site, to: visit.node }]
}

pub fn route_to(visits: [Visit], goal: Size) -> List<Call> {
  proved require goal < visits.size, every at in 1..visits.size { visits[at].parent < at }
  claim result == route_of(visits, goal)

  var backward = List<Call>(), at = goal
  while at > 0 {
    invariant at <= goal and route_of(visits, goal) == route_of(visits, at) + backward.reversed()

    visit = visits[at]
    backward.push(Call { from: visits[visit.parent].node, site: visit.site, to: visit.node })
    at = visit.parent
  }

  backward.reversed()
}

// A search visits nothing that it has no route to.
pub proof fn has_route(graph: CallGraph, root: Node, visits: [Visit], goal: Int) {
  require is_tree(graph, root, visits), 0 <= goal < visits.size
  claim graph.is_route(root, route_of(visits, goal), visits[goal].node)
  decreases goal

  if goal > 0 { has_route(graph, root, visits, visits[goal].parent) }
}

// A search visits the end of every route that avoids the cut.
pub proof fn misses_no_route(
  graph: CallGraph,
  cut: Set<SiteId>,
  visits: [Visit],
  root: Node,
  route: [Call],
  end: Node,
) {
  require is_closed(graph, cut, visits), is_visited(visits, root)
  claim if graph.is_route(root, route, end) {
    is_visited(visits, end) or any call in route { cut.has(call.site) }
  }

  if route.last() is some(last) {
    misses_no_route(graph, cut, visits, root, route[..route.size - 1], last.from)
  }
}
