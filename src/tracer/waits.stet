// Finding the calls that `waits` lines fit. They only matter in choosing handoffs.
//
// The trace doesn't keep a library's names for these lines, so that they can't change the call
// graph. Once it's complete, markers for those names are sent along the ways that its values took.
part of tracer

type Waits {
  lines: [Declaration],
  mixin_lookups: List<Lookup> = [],  // These may have passed a library's base that a line fits.
}

type Marker =
  | wait(line: Int)  // Something that this line of the list fits, if it's called.
  | name(Text)       // Something in a library, by its dotted name.
  | result(Text)     // What a call of that returned.
  | enter(Text)      // That result's __enter__, which is taken to return it.

// These two return the numbers of the lines that fit.
fn Tracer.waits_for(self, name: Str) -> List<Int> {
  @waits.lines.filter(line => line.matches(name)).map(line => line.line)
}

fn Tracer.waits_for_spelling(self, spelling: Str) -> List<Int> {
  @waits.lines
    .filter(line => line.fits_any_object() and line.matches(spelling))
    .map(line => line.line)
}

// Applies the lines that fit a call, and returns whether there are any.
fn Tracer.apply_waits(edit self, invocation: Invocation, lines: [Int]) -> Bool {
  if invocation.caller is :nobody { return false }  // Making a stand-in isn't the exhibit's call.
  @applied_lines.extend(lines)
  not lines.is_empty()
}

fn Tracer.wait_at(edit self, invocation: Invocation, lines: [Int]) {
  // A wait holds up just the function that makes the call. A thread's or a handoff's work has none.
  claim every function: FunctionId {
    is_caller = invocation.caller is :code(:body(caller, _)) and caller == function
    @obstacles.blocking.has(function)
      == ((old @obstacles.blocking).has(function) or (is_caller and lines.size > 0))
  }

  if not @apply_waits(invocation, lines) { return }
  :code(:body(function, _)) = invocation.caller else return
  @obstacles.blocking.add(function)
  @obstacles.unsuitable.add(invocation.site)
}

fn Tracer.find_waits(edit self) {
  // No label or violation is lost or gained.
  claim @calls == old @calls

  (program, own_waits) = (@program, @own_waits())
  for frame in 0..@frames.items.size {
    for step in program.functions[@frames.items[frame].closure.function].steps {
      @place_markers(frame, step, own_waits)
    }
  }

  @carry_markers()
  @combined_orders.clear()  // The bases now have markers too.
  for lookup in copy @waits.mixin_lookups { @mark_earlier_libraries(lookup) }
  @carry_markers()
}

fn Tracer.carry_markers(edit self) {
  while @cells.next() is some((use, value)) {
    :marker(marker) = value else panic("every other value has met its uses")
    @carry_marker(use, marker)
  }
}

// A line's number, and a function that it fits by name or what that function's decorators return.
type OwnWait { line: Int, value: Value }

fn Tracer.own_waits(edit self) -> Set<OwnWait> {
  program = @program
  var found = Set<OwnWait>()
  for closure in @entered.keys() {
    function = program.functions[closure.function]
    (some(outer), some(variable)) = (closure.outer, function.variable) else continue
    for line in @waits_for(function.name) {
      decorated = @cells.values_in(@variable(outer, variable))
      for value in decorated + [Value.function(closure)] { found.add(OwnWait { line, value }) }
    }
  }

  found
}

fn Tracer.place_markers(edit self, frame: FrameId, step: Step, own_waits: Set<OwnWait>) {
  match step {
    :load_library(to, name) | :load_neighbor(to, _, name) => @mark_name(@variable(frame, to), name)
    :get_attribute(to, attribute) => for line in @waits_for_spelling(attribute.spelling) {
      // The exhibit's own function waits where it runs, which a decorator may have moved.
      cell = @variable(frame, to)
      if not @only_holds(cell, line, own_waits) { @cells.add(cell, :marker(:wait(line))) }
    }
    :set_item(method, _, _, _) => {
      caller = Caller.code(:body(@frames.items[frame].closure.function, frame))
      assignment = Invocation { ..@from_nowhere(method.site), caller }
      @wait_at(assignment, @waits_for_spelling(method.spelling))
    }
    else => {}
  }
}

// Whether a cell has functions that a line fits by name, and nothing else.
fn Tracer.only_holds(self, cell: Cell, line: Int, own_waits: Set<OwnWait>) -> Bool {
  held = graph
    .reachable(@cells.values_in(cell), value => {
      if value is :method(inner, _) | :listed(_, inner) { @cells.values_in(inner) } else { [] }
    })
    .filter(value => value is not :method(_, _) | :listed(_, _))
  not held.is_empty() and held.all(value => {
    value is :function(_) | :crossing(_, _, _) | :withheld | :started(_, _)
      and own_waits.has(OwnWait { line, value })
  })
}

// As on other lines, a `*.` pattern fits a name that any line spells out.
fn Tracer.mark_name(edit self, cell: Cell, name: Str) {
  if not (@is_listed(name) or @waits.lines.any(line => line.mentions(name))) { return }
  @cells.add(cell, :marker(:name(name)))
  for line in @waits_for(name) { @cells.add(cell, :marker(:wait(line))) }
}

// Takes a marker wherever `apply` would take a library's value.
fn Tracer.carry_marker(edit self, use: Use, marker: Marker) {
  value = Value.marker(marker)
  match use {
    :call(invocation) => @call_marker(marker, invocation)
    // This gives the exhibit's own object, whose methods may hide the library's.
    :inherit_from_library(lookup) if is_enter(lookup.access.name) => if marker is :name(class) {
      @mark_name(lookup.access.cell, "{class}.{lookup.access.name}")
    }
    :get(access) | :inherit_from_library(Lookup { access, is_assignment: false, .. }) =>
      @mark_attribute(marker, access.name, access.cell)
    :bind(Lookup { access, is_assignment: false, .. }) | :wait_for(access) =>
      @cells.add(access.cell, value)
    :get_item(access, _) if marker is :name(name) and standard_named(name) is not none =>
      @cells.add(access.cell, value)
    :set_item(access, _, _) if marker is :name(name) | :result(name) =>
      @wait_at(access.as_reading(), @waits_for("{name}.__setitem__"))
    :find_outside_bases(to) => @cells.add(to, value)
    :gather_work(to, _) if marker is :wait(_) => @cells.add(to, value)
    :copy_unless_work(to) if marker is not :wait(_) => @cells.add(to, value)
    else => {}
  }
}

fn Tracer.call_marker(edit self, callee: Marker, invocation: Invocation) {
  match callee {
    :wait(line) => @wait_at(invocation, [line])
    :name(name) | :enter(name) => @cells.add(invocation.result, :marker(:result(name)))
    :result(_) => {}
  }
}

fn Tracer.mark_attribute(edit self, owner: Marker, attribute: Str, to: Cell) {
  if attribute == "__init__" { return @cells.add(to, :marker(owner)) }
  if owner is :name(name) | :result(name) {
    @mark_name(to, "{name}.{attribute}")
    if is_enter(attribute) { @cells.add(to, :marker(:enter(name))) }
  }
}
