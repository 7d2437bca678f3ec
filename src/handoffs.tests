import ./sample_graphs { Sample, body, call, calls_of, plainly_reached, thread }

// A thread runs function 0, which calls 1, which calls 2, which updates the screen twice.
fn chain() -> CallGraph {
  CallGraph.of([
    call(thread(1), 0, body(0)),
    call(body(0), 1, body(1)),
    call(body(1), 2, body(2)),
    call(body(2), 3, :screen),
    call(body(2), 4, :screen),
  ])
}

test "one handoff covers two updates, as near to them as it can be" {
  expect suggest(chain(), Obstacles {}) == Set.of([2])
}

test "an unsuitable call is passed over" {
  expect suggest(chain(), Obstacles { unsuitable: Set.of([2]) }) == Set.of([1])
}

test "neither a whole thread nor a blocking function is moved to the main thread" {
  expect suggest(chain(), Obstacles { blocking: Set.of([2]) }) == Set.of([3, 4])
  expect suggest(chain(), Obstacles { unsuitable: Set.of([1, 2, 3]) }) == Set.of([3, 4])
}

test "the check refuses a cut that leaves a route" {
  expect not is_cured(chain(), thread(1), Set.of([3]))
}

fn cures(all: [Call], cut: [SiteId]) -> Bool {
  left = all.filter(one => not cut.has(one.site))
  not plainly_reached(left, [thread(1), thread(2)]).has(:screen)
}

test "whatever is in the way, the handoffs leave no violation" (
  samples: List<Sample>,
  blocking: List<u8>,
  unsuitable: List<u8>,
) {
  all = calls_of(samples)
  obstacles = Obstacles {
    blocking: Set.of(blocking.map(function => Size(function % 5))),
    unsuitable: Set.of(unsuitable.map(site => Size(site % 16))),
  }

  expect cures(all, suggest(CallGraph.of(all), obstacles).keys())
}

fn first_frame(node: Node) -> Node {
  if node.function() is some(function) { body(function) } else { node }
}

test "where each function has one frame, no smaller set of handoffs would do" (
  samples: List<Sample>,
) {
  all = calls_of(samples).map(one => call(first_frame(one.from), one.site, first_frame(one.to)))
  suggested = suggest(CallGraph.of(all), Obstacles {})
  allowed = all.filter(one => one.from is :body(_, _) or one.to is :screen)
  var smaller: List<List<SiteId>> = if suggested.is_empty() { [] } else { [[]] }
  for site in Set.of(allowed.map(one => one.site)) {
    smaller += smaller.filter(cut => cut.size + 1 < suggested.size).map(cut => cut + [site])
  }

  expect not smaller.any(cut => cures(all, cut))
}
