// Spreads each thread's label to the functions that it can run.
import ./calls { Call, CallGraph, FunctionId, Node, SiteId }
import ./reach

pub spec fn can_run(graph: CallGraph, root: Node, function: FunctionId) -> Bool {
  any route: [Call], frame: Size { graph.is_route(root, route, :body(function, frame)) }
}

// Returns the functions that are run by the thread that begins at `root`.
pub fn functions_run_by(graph: CallGraph, root: Node) -> Set<FunctionId> {
  // A function has the label if any route leads to it, whatever other threads reach it too.
  claim every route: [Call], function: FunctionId, frame: Size {
    if graph.is_route(root, route, :body(function, frame)) { result.has(function) }
  }

  claim every function in result { can_run(graph, root, function) }

  no_cut = Set<SiteId>()
  visits = reach.search(graph, root, no_cut)
  prove every route: [Call], end: Node {
    if graph.is_route(root, route, end) { reach.is_visited(visits, end) }
  } by {
    reach.misses_no_route(graph, no_cut, visits, root, route, end)
  }

  var functions = Set<FunctionId>()
  for at, visit in visits {
    invariant every earlier in visits[..at] {
      if earlier.node.function() is some(function) { functions.has(function) }
    }

    proof reach.has_route(graph, root, visits, at)
    if visit.node.function() is some(function) { functions.add(function) }
  }

  functions
}
