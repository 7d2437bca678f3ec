// Suggests a few places where handing the call to the main thread would cure every violation.
//
// The places are a minimum cut between the background threads and the screen. The flow algorithm
// only proposes them, and the proved search then checks that no route is left.
import graph as graphs
import ./calls { Call, CallGraph, FunctionId, Node, SiteId, Thread }
import ./reach

// What makes a call a bad one to hand off.
pub data Obstacles {
  blocking: Set<FunctionId> = Set(),  // These functions could hold up the main thread.
  unsuitable: Set<SiteId> = Set(),    // Such as a call whose result is needed.
}

pub fn suggest(graph: CallGraph, obstacles: Obstacles) -> Set<SiteId> {
  claim every thread: Thread { cuts_every_route(graph, :start(thread), result) }

  // Nobody can edit a library's call, so no thread's start is suggested unless it's an update too.
  claim every thread in graph.threads {
    every link in graph.links_from(:start(thread)) {
      if result.has(link.site) {
        any from: Node { graph.has_call(Call { from, site: link.site, to: :screen }) }
      }
    }
  }

  // Nor is a call on a thread's way to a wait, which would then hold up the screen.
  claim every thread in graph.threads {
    every route: [Call], end: Node {
      if graph.is_route(:start(thread), route, end) and is_blocking(end, obstacles.blocking) {
        every call in route {
          if result.has(call.site) {
            any from: Node { graph.has_call(Call { from, site: call.site, to: :screen }) }
          }
        }
      }
    }
  }

  cut = minimum_cut(background_calls(graph), obstacles)
  for thread in graph.threads {
    if not is_cured(graph, :start(thread), cut) { panic("a minimum cut leaves no route") }
  }

  cut
}

spec fn cuts_every_route(graph: CallGraph, root: Node, cut: Set<SiteId>) -> Bool {
  every route: [Call] {
    if graph.is_route(root, route, :screen) {
      any call in route { cut.has(call.site) }
    }
  }
}

fn is_cured(graph: CallGraph, root: Node, cut: Set<SiteId>) -> Bool {
  claim if result { cuts_every_route(graph, root, cut) }

  visits = reach.search(graph, root, cut)
  if visits.any(visit => visit.node is :screen) { return false }

  prove every route: [Call] {
    if graph.is_route(root, route, :screen) {
      any call in route { cut.has(call.site) }
    }
  } by {
    reach.misses_no_route(graph, cut, visits, root, route, :screen)
  }

  true
}

spec fn is_blocking(node: Node, blocking: Set<FunctionId>) -> Bool {
  node is :body(function, _) and blocking.has(function)
}

// Whether `route` is a chain of the calls in `all` that ends in a blocking function.
spec fn leads_to_wait(all: [Call], blocking: Set<FunctionId>, route: [Call]) -> Bool {
  route.size > 0
    and is_blocking(route[route.size - 1].to, blocking)
    and (every call in route { all.has(call) })
    and every at in 1..route.size { route[at - 1].to == route[at].from }
}

proof fn stays_within(
  graph: CallGraph,
  nodes: Set<Node>,
  all: [Call],
  root: Node,
  route: [Call],
  end: Node,
) {
  require nodes.has(root)
  require every node in nodes {
    every link in graph.links_from(node) {
      nodes.has(link.to) and all.has(Call { from: node, site: link.site, to: link.to })
    }
  }

  claim if graph.is_route(root, route, end) {
    nodes.has(end) and every call in route { all.has(call) }
  }

  if route.last() is some(last) {
    stays_within(graph, nodes, all, root, route[..route.size - 1], last.from)
  }
}

proof fn finds_every_caller(
  all: [Call],
  blocking: Set<FunctionId>,
  nodes: Set<Node>,
  route: [Call],
) {
  require every call in all {
    (if is_blocking(call.to, blocking) { nodes.has(call.to) })
      and if nodes.has(call.to) { nodes.has(call.from) }
  }

  claim if leads_to_wait(all, blocking, route) {
    every call in route { nodes.has(call.to) }
  }

  if route.size > 1 { finds_every_caller(all, blocking, nodes, route[1..]) }
}

fn background_calls(graph: CallGraph) -> List<Call> {
  claim every call in result { graph.has_call(call) }
  claim every thread in graph.threads {
    every link in graph.links_from(:start(thread)) {
      result.has(Call { from: :start(thread), site: link.site, to: link.to })
    }
  }

  claim every thread in graph.threads {
    every route: [Call], end: Node {
      if graph.is_route(:start(thread), route, end) {
        every call in route { result.has(call) }
      }
    }
  }

  starts = graph.threads.map(thread => Node.start(thread))
  reached = graphs.reachable(starts, node => graph.links_from(node).map(link => link.to))
  all = reached.keys().flat_map(from => graph.links_from(from)
    .map(link => Call { from, site: link.site, to: link.to }))
  prove every from in reached {
    every link in graph.links_from(from) { all.has(Call { from, site: link.site, to: link.to }) }
  }

  prove every root: Node, route: [Call], end: Node {
    if reached.has(root) and graph.is_route(root, route, end) {
      every call in route { all.has(call) }
    }
  } by {
    stays_within(graph, reached, all, root, route, end)
  }

  all
}

// Returns the code that runs a blocking function, itself or through its calls.
fn blocking_nodes(all: [Call], blocking: Set<FunctionId>) -> Set<Node> {
  claim every route: [Call] {
    if leads_to_wait(all, blocking, route) {
      every call in route { result.has(call.to) }
    }
  } by {
    finds_every_caller(all, blocking, result, route)
  }

  var callers = Map<Node, List<Node>>(), found = Set<Node>()
  for at, call in all {
    invariant every done in all[..at] {
      callers.get(done.to) is some(known) and known.has(done.from)
    }

    invariant every done in all[..at] {
      if is_blocking(done.to, blocking) { found.has(done.to) }
    }

    callers.get_or_insert(call.to, []).push(call.from)
    if call.to.function() is some(function) and blocking.has(function) { found.add(call.to) }
  }

  graphs.reachable(found.keys(), node => callers.get(node) else [])
}

spec fn spares_starts(all: [Call], sites: Set<SiteId>) -> Bool {
  every start in all {
    if start.from is :start(_) and sites.has(start.site) {
      any call in all { call.site == start.site and call.to is :screen }
    }
  }
}

spec fn spares_waits(all: [Call], blocking: Set<FunctionId>, sites: Set<SiteId>) -> Bool {
  every route: [Call] {
    if leads_to_wait(all, blocking, route) {
      every step in route {
        if sites.has(step.site) {
          any call in all { call.site == step.site and call.to is :screen }
        }
      }
    }
  }
}

// Returns the sites that may be suggested. A screen update itself always may, so there is a cut.
fn candidates(all: [Call], obstacles: Obstacles) -> Set<SiteId> {
  claim spares_starts(all, result)
  claim spares_waits(all, obstacles.blocking, result)

  blocking = blocking_nodes(all, obstacles.blocking)
  var unsuitable = copy obstacles.unsuitable
  for at, call in all {
    invariant every done in all[..at] {
      if done.from is :start(_) or blocking.has(done.to) { unsuitable.has(done.site) }
    }

    if call.from is :start(_) or blocking.has(call.to) { unsuitable.add(call.site) }
  }

  suitable = all.filter(call => call.to is :screen or not unsuitable.has(call.site))
  Set.of(suitable.map(call => call.site))
}

// In the flow network a site is one edge, from `before` to `after`, that all its calls go through.
// A function's frames are one vertex, since an edit to the source changes them all.
type Vertex = threads | screen | function(FunctionId) | before(SiteId) | after(SiteId)

fn vertex_of(node: Node) -> Vertex {
  match node {
    :start(_) => :threads
    :body(function, _) => :function(function)
    :screen => :screen
    :main => panic("nothing calls the main thread's root")
  }
}

// Finds the smallest set of candidates that cuts every route, and of those, the nearest the screen.
fn minimum_cut(all: [Call], obstacles: Obstacles) -> Set<SiteId> {
  claim spares_starts(all, result)
  claim spares_waits(all, obstacles.blocking, result)

  sites = candidates(all, obstacles)
  uncuttable = u32.max_value()
  var capacities = Map<(Vertex, Vertex), u32>()
  for call in all {
    (before, after) = (Vertex.before(call.site), Vertex.after(call.site))
    capacities[(vertex_of(call.from), before)] = uncuttable
    capacities[(before, after)] = if sites.has(call.site) { 1 } else { uncuttable }
    capacities[(after, vertex_of(call.to))] = uncuttable
  }

  // The flow runs backward, from the screen, because it finds the cut that's nearest its source.
  var numbers = Map.of_pairs([(Vertex.screen, 0), (Vertex.threads, 1)])
  var edges = List<(Int, Int)>()
  for (from, to), _ in capacities {
    for vertex in [from, to] {
      if not numbers.has(vertex) { numbers[vertex] = numbers.size }
    }

    edges.push((numbers[to], numbers[from]))
  }

  network = graphs.Network.from_edges(numbers.size, edges) else panic("every vertex is numbered")
  is_screen_side = network.max_flow(0, 1, capacities.values()).is_source_side
  sites.filter(site => {
    is_screen_side[numbers[:after(site)]] and not is_screen_side[numbers[:before(site)]]
  })
}
