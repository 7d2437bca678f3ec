// A call's work: which arguments hold it, what in them can be run, and what that's called with.
part of tracer

fn Tracer.holds_work(self, listing: Listing, carrier: Invocation, argument: Selector?) -> Bool {
  claim if listing.selects(@call_lines, argument) { result }

  if carrier.callee is some(frame) { return @is_work_parameter(listing, frame, argument) }
  passed = carrier.passed().map(((selector, _)) => selector)
  listing.selects(@call_lines, argument)
    or (argument is some(selector)
      and listing.ids.any(id => @call_lines[id].may_mean(selector, passed)))
}

// The list may name a parameter of the exhibit's own function in one way, and a call in the other.
fn Tracer.is_work_parameter(self, listing: Listing, frame: FrameId, argument: Selector?) -> Bool {
  claim if listing.selects(@call_lines, argument) { result }

  function = @program.functions[@frames.items[frame].closure.function]
  is_bound = @frames.items[frame].receiver is not none
  filled = function.parameters.first_where(parameter => {
    parameter_spellings(parameter, skips_self: is_bound).any(spelling => argument == spelling)
  }) else return listing.selects(@call_lines, argument)

  listed = parameter_spellings(filled, skips_self: is_bound or function.kind is :method(_))
  listing.selects_either(@call_lines, argument, listed)
}

fn parameter_spellings(parameter: python.Parameter, skips_self: Bool) -> List<Selector> {
  position = parameter.position else return spellings_of(parameter.keyword, none)
  spellings_of(parameter.keyword, Size.of(position - Int(skips_self)))
}

// Returns what can be run in a cell, or in its containers at any depth, as in post([a, b]).
// A dict's keys only count for a declared call.
fn Tracer.work_in(edit self, cell: Cell, with_keys: Bool) -> Cell {
  work = @cells.at(:work_in(cell, with_keys))
  @cells.watch(cell, :gather_work(work, with_keys))
  work
}

// The values that run the exhibit's code, apart from a class or an object that can be called.
spec fn Value.is_callback(self) -> Bool {
  self is :function(_)
    | :method(_, _)
    | :partial(_, _, _)
    | :paused(_)
    | :crossing(_, _, _)
    | :started(_, _)
}

fn Tracer.gather_work(edit self, value: Value, to: Cell, with_keys: Bool) {
  claim if value.is_callback() { Cells<Location, Value, Use>.add(_, to, value) called }

  if value is :container(container) {
    @flow(@work_in(@items(container), with_keys), to)
    if with_keys { @flow(@work_in(@keys(container), with_keys), to) }
  } else if value is :record(record) {
    @flow(@work_in(@items(@fields(record)), with_keys), to)
  } else if value is :object(object) and object.site is not none {
    @flow(@own_method(object, "__call__"), to)
  } else if value is :unknown or @is_work(value) {
    @cells.add(to, value)
  }
}

fn Tracer.is_work(edit self, value: Value) -> Bool {
  match value {
    :function(_) | :paused(_) | :method(_, _) | :partial(_, _, _) | :crossing(_, _, _) => true
    :library(_) | :listed(_, _) | :container(_) | :container_method(_, _) => true
    :repeater(_, _, _) | :call_per_item(_, _, _) | :record(_) | :started(_, _) => true
    :object(Object { class, site }) => site is none or @defines([class_value(class)], "__call__")
    :module(_) | :super(_, _) | :descriptor(_, _) | :entry(_, _) | :order(_) | :marker(_) => false
    :standard(_) | :library_result(_) | :unknown | :withheld | :absent => false
  }
}

// Has `runner` call one argument of `carrier` with the arguments after it, as `after(0, show, 5)`
// does, or with those in `args` and `kwargs`, as a Thread does.
fn Tracer.run_work(
  edit self,
  runner: Caller,
  carrier: Invocation,
  selector: Selector?,
  argument: Cell,
) {
  work = @work_in(argument, with_keys: runner is :code(:main) | :new_thread)
  run = Invocation { ..@from_nowhere(carrier.site), caller: runner }
  if selector is some(:position(position)) {
    @cells.watch(work, :call(Invocation {
      ..run,
      arguments: carrier.arguments,
      shift: carrier.shift - position - 1,
    }))
  }

  named = carrier.arguments.named.filter(
    ((name, _)) => selector != :keyword(name) and not declarations.is_for_arguments(name)
  )

  // Timer(1, show, [5]) packs them too, and can't be told from submit(show, [5]).
  after: Size? = if runner is :new_thread and selector is some(:position(position)) {
    position
  } else {
    none
  }

  arguments = Arguments { named, spread: @packed_arguments(carrier, after) }
  @cells.watch(work, :call(Invocation { ..run, arguments }))
}

// Returns a call's `args` and `kwargs`, and any positional arguments that come after a position.
fn Tracer.packed_arguments(edit self, carrier: Invocation, after: Size?) -> List<Cell> {
  var packed = List<Cell>()
  for (selector, cell) in carrier.passed() {
    if is_packed(selector, after) { packed.push(cell) }
  }

  if carrier.arguments.spread.is_empty() { return packed }
  forwarded = @cells.at(:packed_for(carrier.site, carrier.result))
  for cell in carrier.arguments.spread {
    @cells.watch(
      cell,
      :spread(:packed(after, forwarded), carrier.arguments.positional.size + carrier.shift),
    )
  }

  packed + [forwarded]
}

fn is_packed(argument: Selector, after: Size?) -> Bool {
  match argument {
    :keyword(name) => declarations.is_for_arguments(name)
    :position(position) => after is some(last) and position > last
  }
}
