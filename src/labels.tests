import ./sample_graphs { Sample, body, call, calls_of, plainly_reached, thread }

test "a function that two threads reach is run by both" {
  graph = CallGraph.of([
    call(thread(1), 0, body(0)),
    call(thread(2), 1, body(1)),
    call(body(0), 2, body(2)),
    call(body(1), 3, body(2)),
    call(body(2), 4, body(2)),
  ])

  expect functions_run_by(graph, thread(1)).keys() == [0, 2]
  expect functions_run_by(graph, thread(2)).keys() == [1, 2]
  expect functions_run_by(graph, :main).is_empty()
}

test "labels agree with a plain search" (samples: List<Sample>) {
  all = calls_of(samples)
  for root in [Node.main, thread(1), thread(2)] {
    expected = Set.of(plainly_reached(all, [root]).filter_map(node => node.function()))
    expect functions_run_by(CallGraph.of(all), root) == expected
  }
}
