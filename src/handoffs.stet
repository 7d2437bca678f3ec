// Suggests a few places where handing the call to the main thread would cure every violation.
//
// The places are a minimum cut between the background threads and the screen. The flow algorithm
// only proposes them, and the proved search then checks that no route is left.
import graph as graphs
import ./calls { Call, CallGraph, FunctionId, Node, SiteId, Thread }
import ./reach

// What makes a call a bad one to hand off.
pub data Obstacles {
  blocking: Set<FunctionId> = Set(),  // These functions could hold up the main thread.
  unsuitable: Set<SiteId> = Set(),    // Such as a call whose result is needed.
}

pub fn suggest(graph: CallGraph, obstacles: Obstacles) -> Set<SiteId> {
  claim every thread: Thread { cuts_every_route(graph, :start(thread), result) }

  // Nobody can edit a library's call, so no thread's start is suggested unless it's an update too.
  claim every thread in graph.threads {
    every link in graph.links_from(:start(thread)) {
      if result.has(link.site) {
        any from: Node { graph.has_call(Call { from, site: link.site, to: :screen }) }
      }
    }
  }

  cut = minimum_cut(background_calls(graph), obstacles)
  for thread in graph.threads {
    if not is_cured(graph, :start(thread), cut) { panic("a minimum cut leaves no route") }
  }

  cut
}

spec fn cuts_every_route(graph: CallGraph, root: Node, cut: Set<SiteId>) -> Bool {
  every route: [Call] {
    if graph.is_route(root, route, :screen) {
      any call in route { cut.has(call.site) }
    }
  }
}

fn is_cured(graph: CallGraph, root: Node, cut: Set<SiteId>) -> Bool {
  claim if result { cuts_every_route(graph, root, cut) }

  visits = reach.search(graph, root, cut)
  if visits.any(visit => visit.node is :screen) { return false }

  prove every route: [Call] {
    if graph.is_route(root, route, :screen) {
      any call in route { cut.has(call.site) }
    }
  } by {
    reach.misses_no_route(graph, cut, visits, root, route, :screen)
  }

  true
}

fn background_calls(graph: CallGraph) -> List<Call> {
  claim every call in result { graph.has_call(call) }
  claim every thread in graph.threads {
    every link in graph.links_from(:start(thread)) {
      result.has(Call { from: :start(thread), site: link.site, to: link.to })
    }
  }

  starts = graph.threads.map(thread => Node.start(thread))
  graphs
    .reachable(starts, node => graph.links_from(node).map(link => link.to))
    .keys()
    .flat_map(from => graph.links_from(from)
      .map(link => Call { from, site: link.site, to: link.to }))
}

// Returns the code that runs a blocking function, itself or through its calls.
fn blocking_nodes(all: [Call], blocking: Set<FunctionId>) -> Set<Node> {
  var callers = Map<Node, List<Node>>(), found = Set<Node>()
  for call in all {
    callers.get_or_insert(call.to, []).push(call.from)
    if call.to.function() is some(function) and blocking.has(function) { found.add(call.to) }
  }

  graphs.reachable(found.keys(), node => callers.get(node) else [])
}

spec fn spares_starts(all: [Call], sites: Set<SiteId>) -> Bool {
  every start in all {
    if start.from is :start(_) and sites.has(start.site) {
      any call in all { call.site == start.site and call.to is :screen }
    }
  }
}

// Returns the sites that may be suggested. A screen update itself always may, so there is a cut.
fn candidates(all: [Call], obstacles: Obstacles) -> Set<SiteId> {
  claim spares_starts(all, result)

  blocking = blocking_nodes(all, obstacles.blocking)
  var unsuitable = copy obstacles.unsuitable
  for at, call in all {
    invariant every done in all[..at] {
      if done.from is :start(_) { unsuitable.has(done.site) }
    }

    if call.from is :start(_) or blocking.has(call.to) { unsuitable.add(call.site) }
  }

  suitable = all.filter(call => call.to is :screen or not unsuitable.has(call.site))
  Set.of(suitable.map(call => call.site))
}

// In the flow network a site is one edge, from `before` to `after`, that all its calls go through.
// A function's frames are one vertex, since an edit to the source changes them all.
type Vertex = threads | screen | function(FunctionId) | before(SiteId) | after(SiteId)

fn vertex_of(node: Node) -> Vertex {
  match node {
    :start(_) => :threads
    :body(function, _) => :function(function)
    :screen => :screen
    :main => panic("nothing calls the main thread's root")
  }
}

// Finds the smallest set of candidates that cuts every route, and of those, the nearest the screen.
fn minimum_cut(all: [Call], obstacles: Obstacles) -> Set<SiteId> {
  claim spares_starts(all, result)

  sites = candidates(all, obstacles)
  uncuttable = u32.max_value()
  var capacities = Map<(Vertex, Vertex), u32>()
  for call in all {
    (before, after) = (Vertex.before(call.site), Vertex.after(call.site))
    capacities[(vertex_of(call.from), before)] = uncuttable
    capacities[(before, after)] = if sites.has(call.site) { 1 } else { uncuttable }
    capacities[(after, vertex_of(call.to))] = uncuttable
  }

  // The flow runs backward, from the screen, because it finds the cut that's nearest its source.
  var numbers = Map.of_pairs([(Vertex.screen, 0), (Vertex.threads, 1)])
  var edges = List<(Int, Int)>()
  for (from, to), _ in capacities {
    for vertex in [from, to] {
      if not numbers.has(vertex) { numbers[vertex] = numbers.size }
    }

    edges.push((numbers[to], numbers[from]))
  }

  network = graphs.Network.from_edges(numbers.size, edges) else panic("every vertex is numbered")
  is_screen_side = network.max_flow(0, 1, capacities.values()).is_source_side
  sites.filter(site => {
    is_screen_side[numbers[:after(site)]] and not is_screen_side[numbers[:before(site)]]
  })
}
