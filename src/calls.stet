// The call graph: which code calls which, and from what place in the source.
//
// A call always stays on its caller's thread. Work that changes threads has no link from the code
// that passed it on: it hangs from `:main` if it was handed off, or from its own thread's `:start`.

// A place in the source, and a function, by their numbers in the program that was read.
pub type SiteId = Size
pub type FunctionId = Size

// A background thread. It has no entry function if it's given a reserved operation to run.
pub data Thread { site: SiteId, entry: FunctionId? }

pub type Node =
  | main
  | start(Thread)
  | body(function: FunctionId, frame: Size)  // A function has a frame for each way that it's used.
  | screen                                   // Any operation that's reserved for the main thread.

pub fn Node.function(self) -> FunctionId? {
  if self is :body(function, _) { function } else { none }
}

pub data Link { site: SiteId, to: Node }
pub data Call { from: Node, site: SiteId, to: Node }

pub data CallGraph { links: Map<Node, List<Link>> = Map(), threads: List<Thread> = [] }

// Builds a graph, with its threads in the order of their sites.
pub fn CallGraph.of(calls: [Call]) -> CallGraph {
  var graph = CallGraph {}
  for call in calls {
    if call.from is :start(thread) and not graph.links.has(call.from) { graph.threads.push(thread) }
    graph.links.get_or_insert(call.from, []).push(Link { site: call.site, to: call.to })
  }

  graph.threads.sort_by(thread => (thread.site, thread.entry else -1))
  graph
}

pub fn CallGraph.links_from(self, node: Node) -> [Link] {
  if @links.get(node) is some(links) { links } else { [] }
}

pub spec fn CallGraph.has_call(self, call: Call) -> Bool {
  @links_from(call.from).has(Link { site: call.site, to: call.to })
}

// Whether `route` is an unbroken chain of the graph's calls that leads from `from` to `to`.
pub spec fn CallGraph.is_route(self, from: Node, route: [Call], to: Node) -> Bool {
  if route.size == 0 { return from == to }
  route[0].from == from
    and route[route.size - 1].to == to
    and (every call in route { @has_call(call) })
    and every at in 1..route.size { route[at - 1].to == route[at].from }
}
