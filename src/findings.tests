import ./sample_graphs { Sample, calls_of, plainly_reached, thread }

test "no label or violation is given twice" (samples: List<Sample>) {
  graph = CallGraph.of(calls_of(samples))
  for carried in labels_by_function(graph, 5) { expect Set.of(carried).size == carried.size }

  found = all_violations(graph)
  expect Set.of(found.map(violation => (violation.thread, violation.site))).size == found.size
}

test "no shorter route leads to a violation" (samples: List<Sample>) {
  all = calls_of(samples)
  for violation in all_violations(CallGraph.of(all)) {
    var ends = Set.of([Node.start(violation.thread)])
    for _ in 1..violation.route.size {
      next = all.filter(one => ends.has(one.from))
      expect not next.any(one => one.to is :screen and one.site == violation.site)
      ends = Set.of(next.map(one => one.to))
    }
  }
}
