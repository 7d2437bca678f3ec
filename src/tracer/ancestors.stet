// A class's bases and ancestors. A module's are the modules that it imports * from.
//
// Use `ancestors` to ask what a class inherits from, and orders.stet if Python's order matters.
// They only know of the bases that have been found so far, so most such questions go in the
// backlog.
part of tracer

// How a walk reads the bases. The views differ on a base that's wrapped in another value, as
// `tkinter.Label` is in a `:listed` if the list has `*.Label`.
type BaseView =
  // It stops at a wrapper. This is the usual view, and the only one that works for modules.
  | pooled
  // It gives a `:listed` and goes on behind it. Use this to match a line with a library's class.
  | written
  // It gives just the classes, as Python sees them, with every wrapper taken off.
  | unwrapped

// Returns some classes or modules, followed by all that they inherit from, nearest first.
fn Tracer.ancestors(edit self, heirs: [Value], view: BaseView = :pooled) -> List<Value> {
  graph.reachable(heirs, heir => @parents(heir, view)).keys()
}

fn Tracer.parents(edit self, heir: Value, view: BaseView) -> List<Value> {
  match view {
    :pooled => @cells.values_in(@pooled_bases(heir) else return [])
    :written => @written_bases(heir).flat_map(base => @cells.values_in(base))
    :unwrapped => @written_bases(heir).flat_map(base => @classes_in(base))
  }
}

// Returns one cell with all the bases, in no set order.
fn Tracer.pooled_bases(edit self, holder: Value) -> Cell? {
  bases = try namespace_of(@program, holder)?.bases
  @global(bases)
}

fn Tracer.watch_bases(edit self, holder: Value, use: Use) {
  if @pooled_bases(holder) is some(bases) { @cells.watch(bases, use) }
}

// Returns a cell for each base, in the order that they're written.
fn Tracer.written_bases(edit self, class: Value) -> List<Cell> {
  program = @program
  match class {
    :object(own) => program.classes[own.class].bases.map(base => @global(base))
    :listed(_, behind) => [behind]
    else => []
  }
}

// Returns what a written base may be.
fn Tracer.classes_in(self, base: Cell) -> List<Value> {
  graph
    .reachable(@cells.values_in(base), value => match value {
      :listed(_, behind) => @cells.values_in(behind)
      :started(_, work) => [work]
      else => []
    })
    .keys()
    .filter(value => value is not :listed(_, _) | :started(_, _))
}

fn Tracer.inherits_from(edit self, class: ClassId, base: Standard) -> Bool {
  @ancestors([class_value(class)]).has(:standard(base))
}

fn Tracer.defines(edit self, holders: [Value], name: Str) -> Bool {
  @ancestors(holders).any(holder => {
    namespace_of(@program, holder) is some(names)
      and (names.members.has(name) or names.own_names.has(name))
  })
}
