import ./sample_graphs { Sample, body, call, calls_of, plainly_reached, thread }

test "an update is reported once, by its shortest route" {
  graph = CallGraph.of([
    call(thread(1), 0, body(0)),
    call(body(0), 1, body(1)),
    call(body(0), 2, body(2)),
    call(body(1), 3, body(2)),
    call(body(2), 4, :screen),
  ])

  routes = updates_made_by(graph, thread(1))
  expect routes.keys() == [4] and routes.values()[0].map(step => step.site) == [0, 2, 4]
}

test "updates agree with a plain search" (samples: List<Sample>) {
  all = calls_of(samples)
  reached = plainly_reached(all, [thread(1)])
  updates = all.filter(one => one.to is :screen and reached.has(one.from))
  found = updates_made_by(CallGraph.of(all), thread(1))
  expect Set.of(found.keys()) == Set.of(updates.map(update => update.site))
}
