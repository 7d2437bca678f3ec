// Builds the call graph, by following functions as values to the places where they're called.
//
// This is a points-to analysis. Every variable has a cell with all the values that it may ever
// hold, and each step of the program is a use of a cell, which acts on each value that arrives.
import graph
import ./calls { Call, CallGraph, FunctionId, Node, SiteId, Thread }
import ./cells { Cell, Cells, Numbering }
import ./declarations { Declaration, Selector }
import ./handoffs { Obstacles }
import ./python { ClassId, Program, Span, Step, Variable }

// What the tracer does with each step and value, and in what order. Read these first.
part tracer/steps, tracer/uses, tracer/backlog
part tracer/attributes, tracer/invocations, tracer/arguments

// The thread, handoff and main-only lines.
part tracer/listings, tracer/boundaries, tracer/work, tracer/listed_bodies

// The background and waits lines.
part tracer/entries, tracer/fits, tracer/scout, tracer/stand_ins, tracer/waits

// The exhibit's classes.
part tracer/classes, tracer/dataclasses, tracer/enums
part tracer/ancestors, tracer/orders, tracer/inheritance, tracer/earlier_libraries

// The standard library.
part tracer/containers, tracer/standard, tracer/standard_calls, tracer/listed_standard, tracer/lazy
part tracer/records, tracer/named_tuples, tracer/record_classes

type FrameId = Size
type DeclarationId = Size

// A function, with the frame whose variables it can see.
type Closure { function: FunctionId, outer: FrameId? }

// One copy of a function's variables. A method has a copy for each object, and a function that
// calls one of its parameters has a copy for each site that calls it. That way one user's callback
// doesn't get another user's thread. A listed thread start has one for each site too. So does a
// library's call of an entry, and the entry's decorator, which would otherwise return all the
// functions that it's put on.
type Frame { closure: Closure, receiver: Object? = none, site: SiteId? = none }

type Value =
  | function(Closure)
  | paused(FrameId)  // A generator or a coroutine that's been made.
  // What iter(function, sentinel) makes. A loop over it calls the function, whose results go in
  // `items`. The loop gets them from a container that's always beside this value. A map, a filter
  // or a generator expression is one too, and has a writer.
  | repeater(function: Cell, items: Cell, writer: Node?)
  | call_per_item(writer: Node, own_site: SiteId?, to: Node)  // This is only found in a Lazy.
  | object(Object)
  | method(function: Cell, receiver: Object)
  | super(above: ClassId, receiver: Object)
  | order(Order)  // This is only found in a class's `:orders`.
  | descriptor(Descriptor, function: Cell)
  | partial(target: Cell, arguments: Arguments, shift: Int)
  | container(Container)
  | container_method(Container, ContainerMethod)
  | entry(key: Selector?, Cell)  // This is only found in a container's `:entries`.
  | record(Record)
  | module(Text)
  | standard(Standard)
  | library(Text)  // Something in a library, by its dotted name.
  | library_result(Text)  // What a call of that returned.
  | unknown  // Anything from a library that no declaration mentions.
  | withheld  // What a listed function's own body gets in place of its work.
  | started(SiteId, work: Value)  // What a thread start's body gets beside that.
  | absent  // What a base class's stand-in has in place of what its subclasses are given.
  | listed(Listing, Cell)  // The cell's values, read by a name that a `*.` pattern fits.
  | crossing(Caller, SiteId, Cell)  // A function under a declared decorator, and who runs it.
  | marker(Marker)  // This is only added once the call graph is complete.

type Location =
  | variable(FrameId?, Variable)
  | field(Value, Text)
  | method(Value, Text)
  | field_at(Object, position: Size)  // A dataclass's field, as a `match` finds it.
  | own_method(Object, Text)
  | entry_method(Object, Text)
  | constant(Value)
  | instances(ClassId)
  | beside(Object)  // The record or the container that an instance is based on.
  | members(holders: Cell, name: Text)
  | orders(ClassId)
  | first_member(order: List<ClassId>, name: Text)
  | outside_bases(holders: Cell)
  | entries(Container)
  | entry(Container, key: Selector?)
  | keys(Container)
  | items(Container)
  | work_in(Cell, with_keys: Bool)
  | spread_from(List<Cell>, position: Selector?)
  | unrolled(Cell)
  | packed_for(SiteId, result: Cell)
  | unplaced(SiteId, result: Cell)
  | rows_for(Cell)
  | calls_for(Cell)
  | pairs_for(Container)
  | iterator_for(Cell)
  | awaited_for(Cell)
  | behind_listing(Cell)
  | initializer_of(Cell)
  | without_work(Cell)
  | with_work_started(Cell, SiteId)
  | started_in(holder: Value, SiteId)
  | nothing    // This is always empty.
  | discarded  // This is never read.

type Tracer {
  program: read Program,
  survey: Survey,
  call_lines: [Declaration],  // These are the thread, handoff and main-only lines.
  background: Background,
  waits: Waits,

  // How far the trace has got.
  cells: Cells<Location, Value, Use> = Cells(),
  frames: Numbering<Frame> = Numbering(),
  frames_begun: Size = 0,
  entered: Set<Closure> = Set(),
  backlog: Backlog = Backlog {},

  // What's remembered so that it isn't worked out twice.
  methods_sought: Set<Cell> = Set(),
  // Each is dropped if a base gets a new value.
  combined_orders: Map<ClassId, List<Value>> = Map(),

  // What has been found.
  calls: Set<Call> = Set(),
  obstacles: Obstacles = Obstacles {},
  applied_lines: Set<Int> = Set(),
}

pub data Trace { graph: CallGraph, obstacles: Obstacles, unused: List<Declaration> }

// A library calls these from its own thread though they're main-only, so no handoff could cure it.
pub data ReservedEntries { names: List<Text> }

pub fn follow(program: Program, declared: [Declaration]) -> Trace {
  // The last guesses depend on the order of the work, so that mustn't depend on the list's.
  lines = declared.sorted_by(line => (Int(line.role), line.pattern[..]))
  call_lines = lines.filter(line => line.role is not :background | :waits)
  background_lines = lines.filter(line => line.role is :background)
  wait_lines = lines.filter(line => line.role is :waits)
  var tracer = Tracer {
    program,
    survey: Survey.of(program),
    call_lines,
    background: Background { lines: background_lines },
    waits: Waits { lines: wait_lines },
  }

  if not background_lines.is_empty() {
    tracer.background.fits = find_fits(tracer)
    tracer.applied_lines.add_all(tracer.background.fits.lines)
  }

  tracer.trace_all()
  if not tracer.background.reserved_entries.is_empty() {
    fail ReservedEntries { names: tracer.background.reserved_entries.keys().sorted() }
  }

  if not wait_lines.is_empty() { tracer.find_waits() }
  for id, site in program.sites {
    if site.purpose is not :act { tracer.obstacles.unsuitable.add(id) }
  }

  Trace {
    graph: CallGraph.of(tracer.calls.keys()),
    obstacles: tracer.obstacles,
    unused: declared.filter(declaration => not tracer.applied_lines.has(declaration.line)),
  }
}

fn Tracer.trace_all(edit self) {
  program = @program
  for function, definition in program.functions {
    if definition.has_while_loop { @obstacles.blocking.add(function) }
    if definition.kind is not :top_level { continue }
    frame = @enter(Frame { closure: Closure { function, outer: none } })
    @link(:code(:main), definition.site, :body(function, frame))
  }

  while @advance() {}
}

// What's known of the whole program before it's traced.
type Survey { called_variables: Set<Variable> = Set(), most_arguments: Size = 0, has_mixins: Bool }

fn Survey.of(program: Program) -> Survey {
  var survey = Survey { has_mixins: program.classes.any(class => class.bases.size > 1) }
  for function in program.functions {
    survey.most_arguments = max(survey.most_arguments, function.parameters.size)
    var repeating = Set<Variable>()
    for step in function.steps {
      if step is :load_library(to, name) and standard_named(name) is some(:iter | :map | :filter) {
        repeating.add(to)
      }

      if step is :assign(to, source) and repeating.has(source) { repeating.add(to) }
      :call(_, callee, arguments, _) = step else continue
      survey.called_variables.add(callee)
      if repeating.has(callee) and arguments.positional is [repeated, _, ..] {
        survey.called_variables.add(repeated)
      }

      survey.most_arguments = max(survey.most_arguments, arguments.positional.size)
    }
  }

  survey
}

fn Tracer.enter(edit self, frame: Frame) -> FrameId {
  @entered.add(frame.closure)
  @frames.number(frame)
}

// Returns a variable's cell, as it's seen from a frame.
fn Tracer.variable(edit self, frame: FrameId, variable: Variable) -> Cell {
  owner = @program.owners[variable] else return @global(variable)
  var holder = frame
  while @frames.items[holder].closure.function != owner {
    holder = @frames.items[holder].closure.outer else panic("a variable is used inside its owner")
  }

  @cells.at(:variable(holder, variable))
}

fn Tracer.global(edit self, variable: Variable) -> Cell { @cells.at(:variable(none, variable)) }

fn Tracer.constant(edit self, value: Value) -> Cell {
  cell = @cells.at(:constant(value))
  @cells.add(cell, value)
  cell
}

fn Tracer.flow(edit self, from: Cell, to: Cell) { @cells.connect(from, to) }
