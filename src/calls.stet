// The call graph: which code calls which, and from what place in the source.
//
// A call always stays on its caller's thread. Work that changes threads has no link from the code
// that passed it on: it hangs from `:main` if it was handed off, or from its own thread's `:start`.

// A place in the source, and a function, by their numbers in the program that was read.
pub type SiteId = Size
pub type FunctionId = Size

// A background thread. It has no entry function if it's given a reserved operation to run.
// A library's thread has the site of its entry's definition.
pub data Thread { site: SiteId, entry: FunctionId? }

pub type Node =
  | main
  | start(Thread)
  | body(function: FunctionId, frame: Size)  // A function has a frame for each way that it's used.
  | screen                                   // Any operation that's reserved for the main thread.

pub fn Node.function(self) -> FunctionId? {
  if self is :body(function, _) { function } else { none }
}

pub data Link { site: SiteId, to: Node }
pub data Call { from: Node, site: SiteId, to: Node }

pub type CallGraph { pub readonly links: Map<Node, List<Link>>, pub readonly threads: List<Thread> }
  // Every thread that starts in the graph is listed, just once, and no other is.
  claim every thread: Thread { @threads.count_of(thread) == Int(@links.has(:start(thread))) }

// Builds a graph, with its threads in the order of their sites.
pub fn CallGraph.of(calls: [Call]) -> CallGraph {
  // No call is lost, and none is made up.
  claim every call: Call { result.has_call(call) == calls.has(call) }

  claim every thread in result.threads {
    any call in calls { call.from == :start(thread) }
  }

  var links = Map<Node, List<Link>>(), threads = List<Thread>()
  for at, call in calls {
    invariant every thread: Thread { threads.count_of(thread) == Int(links.has(:start(thread))) }
    invariant every node, _ in links {
      any done in calls[..at] { done.from == node }
    }

    invariant every other: Call {
      calls[..at].has(other)
        == (links.get(other.from) is some(known)
          and known.has(Link { site: other.site, to: other.to }))
    }

    if call.from is :start(thread) and not links.has(call.from) { threads.push(thread) }
    links.get_or_insert(call.from, []).push(Link { site: call.site, to: call.to })
  }

  threads.sort_by(thread => (thread.site, thread.entry else -1))
  CallGraph { links, threads }
}

pub fn CallGraph.links_from(self, node: Node) -> [Link] {
  if @links.get(node) is some(links) { links } else { [] }
}

pub spec fn CallGraph.has_call(self, call: Call) -> Bool {
  @links_from(call.from).has(Link { site: call.site, to: call.to })
}

// Whether `route` is an unbroken chain of the graph's calls that leads from `from` to `to`.
pub spec fn CallGraph.is_route(self, from: Node, route: [Call], to: Node) -> Bool {
  if route.size == 0 { return from == to }
  route[0].from == from
    and route[route.size - 1].to == to
    and (every call in route { @has_call(call) })
    and every at in 1..route.size { route[at - 1].to == route[at].from }
}
