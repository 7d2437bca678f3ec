// Small generated call graphs, and a slow and obvious search to compare with.
import ./calls { Call, Node, SiteId, Thread }

type Few = Int where 0 <= it <= 4
pub type Caller = main | first_thread | second_thread | function(Few, Bool)
pub type Callee = screen | function(Few, Bool)

// Each caller has two sites. A function has two frames, which share its sites.
pub data Sample { from: Caller, is_second_site: Bool, to: Callee }

pub fn thread(number: Size) -> Node { :start(Thread { site: number, entry: none }) }
pub fn body(function: Size) -> Node { :body(function, 0) }
pub fn call(from: Node, site: SiteId, to: Node) -> Call { Call { from, site, to } }

pub fn calls_of(samples: [Sample]) -> List<Call> {
  var found = List<Call>()
  for sample in samples {
    (from, number): (Node, Int) = match sample.from {
      :main => (:main, 0)
      :first_thread => (thread(1), 1)
      :second_thread => (thread(2), 2)
      :function(function, is_second) => (:body(function, Int(is_second)), 3 + function)
    }

    to: Node = match sample.to {
      :screen => :screen
      :function(function, is_second) => :body(function, Int(is_second))
    }

    found.push_unique(call(from, 2 * number + Int(sample.is_second_site), to))
  }

  found
}

pub fn plainly_reached(all: [Call], roots: [Node]) -> Set<Node> {
  var reached = Set.of(roots)
  for _ in all {
    for one in all {
      if reached.has(one.from) { reached.add(one.to) }
    }
  }

  reached
}
