// Gathers the labels and the violations of all the threads in a call graph.
import ./calls { Call, CallGraph, FunctionId, Node, SiteId, Thread }
import ./labels
import ./violations

// A thread, as a function's label names it.
pub type Label = main | background(Thread)

spec fn Label.root(self) -> Node {
  if self is :background(thread) { :start(thread) } else { :main }
}

// Whether `carried` has each thread that can run the function, and no other.
pub spec fn are_labels_of(graph: CallGraph, function: FunctionId, carried: [Label]) -> Bool {
  every label: Label {
    carried.has(label) == labels.can_run(graph, label.root(), function)
  }
}

// Returns each function's labels, with the main thread's first.
pub fn labels_by_function(graph: CallGraph, function_count: Size) -> List<List<Label>> {
  claim result.size == function_count
  claim every function, carried in result { are_labels_of(graph, function, carried) }

  var carried = List.filled(function_count, List<Label>())
  add_label(edit carried, :main, labels.functions_run_by(graph, :main))
  for at, thread in graph.threads {
    invariant carried.size == function_count
    invariant every function, known in carried {
      every label: Label {
        is_done = if label is :background(other) { graph.threads[..at].has(other) } else { true }
        known.has(label) == (is_done and labels.can_run(graph, label.root(), function))
      }
    }

    add_label(edit carried, :background(thread), labels.functions_run_by(graph, :start(thread)))
  }

  carried
}

fn add_label(edit carried: List<List<Label>>, label: Label, functions: Set<FunctionId>) {
  claim carried.size == (old carried).size
  claim every function, known in carried {
    known == (old carried)[function] + if functions.has(function) { [label] } else { [] }
  }

  for function in functions {
    invariant every id, known in carried {
      known
        == (old carried)[id] + if functions.has(id) and not _rest.has(id) { [label] } else { [] }
    }

    carried[function].push(label)
  }
}

pub data Violation { thread: Thread, site: SiteId, route: List<Call> }

// Whether the violation's route leads from its thread to its screen update.
pub spec fn Violation.is_real(self, graph: CallGraph) -> Bool {
  violations.leads_to_update(graph, :start(@thread), @route, @site)
}

pub fn all_violations(graph: CallGraph) -> List<Violation> {
  claim every thread: Thread, route: [Call], site: SiteId {
    if violations.leads_to_update(graph, :start(thread), route, site) {
      any found in result { found.thread == thread and found.site == site }
    }
  }

  claim every found in result { found.is_real(graph) }

  graph.threads.flat_map(thread => {
    violations.updates_made_by(graph, :start(thread))
      .map((site, route) => Violation { thread, site, route })
  })
}
