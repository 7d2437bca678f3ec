// Finding the calls that `waits` lines fit. They only matter in choosing handoffs.
//
// The trace doesn't keep a library's names for these lines, since a name such as queue.Queue would
// take the place of what's known about that class, and its callbacks would be lost. So once the
// trace is complete, markers for those names are sent along the ways that its values took.
part of tracer

type Marker =
  | wait(line: Int)  // Something that this line of the list fits, if it's called.
  | name(Text)       // Something in a library, by its dotted name.
  | result(Text)     // What a call of that returned.
  | enter(Text)      // That result's __enter__, which is taken to return it.

// Returns whether any line fits a call by that name.
fn Tracer.apply_waits(edit self, name: Str, invocation: Invocation) -> Bool {
  if invocation.caller is :nobody { return false }  // Making a stand-in isn't the exhibit's call.
  fitting = @wait_lines.filter(line => line.matches(name))
  @applied_lines.extend(fitting.map(line => line.line))
  not fitting.is_empty()
}

// A wait that's a thread's or a handoff's work doesn't hold up the code that passed it on.
fn Tracer.mark_wait(edit self, invocation: Invocation) {
  :code(:body(function, _)) = invocation.caller else return
  @obstacles.blocking.add(function)
  @obstacles.unsuitable.add(invocation.site)
}

fn Tracer.find_waits(edit self) {
  program = @program
  for frame in 0..@frames.items.size {
    for step in program.functions[@frames.items[frame].closure.function].steps {
      @place_markers(frame, step)
    }
  }

  while @cells.next() is some((use, value)) {
    :marker(marker) = value else panic("every other value has met its uses")
    @carry_marker(use, marker)
  }
}

fn Tracer.place_markers(edit self, frame: FrameId, step: Step) {
  if step is :load_library(to, name) | :load_neighbor(to, _, name) {
    @mark_name(@variable(frame, to), name)
  }
}

fn Tracer.mark_name(edit self, cell: Cell, name: Str) {
  for line in @wait_lines {
    if not line.mentions(name) { continue }
    @cells.add(cell, :marker(:name(name)))
    if line.matches(name) { @cells.add(cell, :marker(:wait(line.line))) }
  }
}

// Takes a marker wherever `apply` would take a library's value.
fn Tracer.carry_marker(edit self, use: Use, marker: Marker) {
  value = Value.marker(marker)
  match use {
    :call(invocation) => @call_marker(marker, invocation)
    :get(access) | :inherit_from_library(Lookup { access, is_assignment: false, .. }) =>
      @mark_attribute(marker, access.name, access.cell)
    :bind(Lookup { access, is_assignment: false, .. }) | :wait_for(access) =>
      @cells.add(access.cell, value)
    :get_item(access, _) if marker is :name(name) and standard_named(name) is not none =>
      @cells.add(access.cell, value)
    :set_item(access, _, _) if marker is :name(name) | :result(name) =>
      @apply_item_waits("{name}.__setitem__", access)
    :find_outside_bases(to) => @cells.add(to, value)
    :gather_work(to, _) if marker is :wait(_) => @cells.add(to, value)
    :copy_unless_work(to) if marker is not :wait(_) => @cells.add(to, value)
    else => {}
  }
}

fn Tracer.call_marker(edit self, callee: Marker, invocation: Invocation) {
  match callee {
    :wait(line) => if invocation.caller is not :nobody {
      @applied_lines.add(line)
      @mark_wait(invocation)
    }
    :name(name) | :enter(name) => @cells.add(invocation.result, :marker(:result(name)))
    :result(_) => {}
  }
}

fn Tracer.apply_item_waits(edit self, name: Str, assignment: Access) {
  if @apply_waits(name, assignment.as_reading()) { @mark_wait(assignment.as_reading()) }
}

fn Tracer.mark_attribute(edit self, owner: Marker, attribute: Str, to: Cell) {
  if attribute == "__init__" { return @cells.add(to, :marker(owner)) }
  if owner is :name(name) | :result(name) {
    @mark_name(to, "{name}.{attribute}")
    if attribute is "__enter__" | "__aenter__" { @cells.add(to, :marker(:enter(name))) }
  }
}
