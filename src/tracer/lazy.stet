// A map, a filter or a generator expression, whose calls are made as its items are drawn.
//
// That work is traced twice: for the code that wrote it, and for whoever draws from it. The second
// time, its calls are only kept, and a repeater then links them to each drawer.
part of tracer

// `calls` has a value to call for each thing that drawing an item does.
type Lazy { calls: Cell, writer: Node, is_expression: Bool }

// Puts the repeater in `made`, beside the container of its items.
fn Tracer.begin_lazy(edit self, writer: Node, made: Cell, is_expression: Bool) -> Lazy {
  lazy = Lazy { calls: @cells.at(:calls_for(made)), writer, is_expression }
  @cells.add(made, :repeater(lazy.calls, @cells.at(:discarded), writer))
  lazy
}

fn Tracer.map_or_filter(edit self, invocation: Invocation, is_filter: Bool) {
  made = invocation.result
  (row, output) = (Container { origin: @cells.at(:rows_for(made)) }, @entry(@new_container(made)))
  var sources = List<Cell>(), items = List<Cell>()
  for position in 1..max(@positional(invocation).size, 2) {
    source = @argument(invocation, position) else break
    item = @entry(row, :position(position))
    @wrap(source, invocation, item)
    if is_filter { @flow(item, output) }
    sources.push(source)
    items.push(item)
  }

  function = @argument(invocation, 0)
  @call_back(function, invocation, items, output)

  // Inside a generator expression, the rest has already been done for the writer.
  :code(writer) = invocation.caller else return
  draw = Invocation {
    ..invocation,
    caller: :drawer(@begin_lazy(writer, made, is_expression: false)),
  }

  @call_back(function, draw, items, output)
  for at, source in sources {
    @cells.watch(source, :wrap(Access { ..draw.as_loop(items[at]), name: "__next__" }, made))
  }
}

// A call is placed where the item is drawn, unless it's a screen update that's written out.
fn Tracer.leave_to_drawers(edit self, lazy: Lazy, site: SiteId, to: Node) {
  own_site: SiteId? = if lazy.is_expression and to is :screen { site } else { none }
  @cells.add(lazy.calls, :call_per_item(lazy.writer, own_site, to))
}

// Nothing that draws from a sensor's stream should be handed off. What a function both writes and
// draws from is only a stream if its source is.
fn Tracer.mark_drawing(edit self, draw: Invocation, writer: Node?) {
  is_own = match draw.caller {
    :code(node) | :drawer(Lazy { writer: node, .. }) => writer == node
    :new_thread | :library_thread | :nobody => false
  }

  if is_own { return }
  @mark_blocking(draw.caller)
  @obstacles.unsuitable.add(draw.site)
}
