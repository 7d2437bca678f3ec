import ./sample_graphs { body, call }

test "threads are listed once each, in the order of their sites" {
  late = Thread { site: 7, entry: 0 }
  (first, second) = (Thread { site: 3, entry: none }, Thread { site: 3, entry: 1 })
  graph = CallGraph.of([
    call(:start(late), 7, body(0)),
    call(:start(second), 3, body(1)),
    call(:main, 1, body(0)),
    call(:start(late), 7, :body(0, 1)),
    call(:start(first), 3, :screen),
  ])

  expect graph.threads == [first, second, late]
}
