// Builds the call graph, by following functions as values to the places where they're called.
//
// This is a points-to analysis. Every variable has a cell with all the values that it may ever
// hold, and each step of the program is a use of a cell, which acts on each value that arrives.
import graph
import ./calls { Call, CallGraph, FunctionId, Node, SiteId, Thread }
import ./cells { Cell, Cells, Numbering }
import ./declarations { Declaration, Selector }
import ./handoffs { Obstacles }
import ./python { ClassId, Program, Span, Step, Variable }

part tracer/attributes
part tracer/invocations
part tracer/arguments, tracer/boundaries, tracer/started, tracer/waits
part tracer/entries, tracer/fits, tracer/stand_ins
part tracer/classes, tracer/dataclasses, tracer/enums
part tracer/inheritance, tracer/orders, tracer/mixins
part tracer/containers, tracer/standard, tracer/listed_standard, tracer/lazy
part tracer/records, tracer/named_tuples, tracer/record_classes

type FrameId = Size
type DeclarationId = Size

// A function, with the frame whose variables it can see.
type Closure { function: FunctionId, outer: FrameId? }

// One copy of a function's variables. A method has a copy for each object, and a function that
// calls one of its parameters has a copy for each site that calls it. That way one user's callback
// doesn't get another user's thread. A listed thread start has one for each site too. So does a
// library's call of an entry, and the entry's decorator, which would otherwise return all the
// functions that it's put on.
type Frame { closure: Closure, receiver: Object? = none, site: SiteId? = none }

type Value =
  | function(Closure)
  | paused(FrameId)  // A generator or a coroutine that's been made.
  // What iter(function, sentinel) makes. A loop over it calls the function, whose results go in
  // `items`. The loop gets them from a container that's always beside this value. A map, a filter
  // or a generator expression is one too, and has a writer.
  | repeater(function: Cell, items: Cell, writer: Node?)
  | call_per_item(writer: Node, own_site: SiteId?, to: Node)  // This is only found in a Lazy.
  | object(Object)
  | method(function: Cell, receiver: Object)
  | super(above: ClassId, receiver: Object)
  | order(Order)  // This is only found in a class's `:orders`.
  | descriptor(Descriptor, function: Cell)
  | partial(target: Cell, arguments: Arguments, shift: Int)
  | container(Container)
  | container_method(Container, ContainerMethod)
  | entry(key: Selector?, Cell)  // This is only found in a container's `:entries`.
  | record(Record)
  | module(Text)
  | standard(Standard)
  | library(Text)  // Something in a library, by its dotted name.
  | library_result(Text)  // What a call of that returned.
  | unknown  // Anything from a library that no declaration mentions.
  | withheld  // What a declared function's own body gets in place of its work.
  | started(SiteId, work: Value)  // What a thread start's body gets beside that.
  | absent  // What a base class's stand-in has in place of what its subclasses are given.
  | declared(Listing, Cell)  // The cell's values, read by a name that a `*.` pattern fits.
  | crossing(Caller, SiteId, Cell)  // A function under a declared decorator, and who runs it.
  | marker(Marker)  // This is only added once the call graph is complete.

type Location =
  | variable(FrameId?, Variable)
  | field(Value, Text)
  | method(Value, Text)
  | field_at(Object, position: Size)  // A dataclass's field, as a `match` finds it.
  | own_method(Object, Text)
  | entry_method(Object, Text)
  | constant(Value)
  | instances(ClassId)
  | beside(Object)  // The record or the container that an instance is based on.
  | members(holders: Cell, name: Text)
  | orders(ClassId)
  | first_member(order: List<ClassId>, name: Text)
  | outside_bases(holders: Cell)
  | entries(Container)
  | entry(Container, key: Selector?)
  | keys(Container)
  | items(Container)
  | work_in(Cell, with_keys: Bool)
  | spread_from(List<Cell>, position: Selector?)
  | unrolled(Cell)
  | packed_for(SiteId, result: Cell)
  | unplaced(SiteId, result: Cell)
  | rows_for(Cell)
  | calls_for(Cell)
  | pairs_for(Container)
  | iterator_for(Cell)
  | awaited_for(Cell)
  | behind_declaration(Cell)
  | initializer_of(Cell)
  | without_work(Cell)
  | with_work_started(Cell, SiteId)
  | started_in(holder: Value, SiteId)
  | nothing    // This is always empty.
  | discarded  // This is never read.

type Use =
  | copy_unless_work(Cell)
  | find_work_to_start(SiteId, to: Cell)
  | add_started(Value, SiteId, to: Cell)
  | get(Access)
  | set(Access)
  | get_item(Access, key: Selector?)
  | set_item(Access, key: Selector?, key_cell: Cell)
  | iterate(Access, position: Selector?)
  | wrap(Access, wrapper: Cell)
  | unroll(Access)  // It makes a list of the items of a generator or of an object.
  | wait_for(Access)
  | add_entry(key: Selector?, key_cell: Cell, cell: Cell)
  | copy_container(to: Cell, Span?)
  | get_tuple_field(to: Cell, position: Size)
  | fill_dict(Container, Caller, SiteId)
  | fill_record(Invocation)
  | fill_fields(ClassId, Invocation)
  | get_fields(to: Cell)
  | entry(EntryUse)
  | spread(Recipient, shift: Int)
  | call(Invocation)
  | operate(method: Text, Invocation)
  | bind(Lookup)
  | inherit(name: Text, to: Cell)
  | reorder(ClassId)
  | inherit_in_order(ClassId, name: Text, to: Cell)
  | look_up_next(above: ClassId, Lookup)
  | find_outside_bases(to: Cell)
  | gather_work(to: Cell, with_keys: Bool)
  | inherit_from_library(Lookup)
  | allocate(SiteId, to: Cell)
  | adopt(Object)
  | make_super(above: ClassId, to: Cell)
  | name_super(written_in: ClassId, receiver: Cell, to: Cell)
  | return_to_library(entry: FrameId)

// The code that's running when a use acts. A use that can't run anything has none.
spec fn Use.caller(self) -> Caller {
  match self {
    :get(access) | :set(access) | :get_item(access, _) | :set_item(access, _, _) => access.caller
    :iterate(access, _) | :wrap(access, _) | :unroll(access) | :wait_for(access) => access.caller
    :fill_dict(_, caller, _) => caller
    :call(invocation) | :operate(_, invocation) | :fill_record(invocation) => invocation.caller
    :fill_fields(_, invocation) => invocation.caller
    :bind(lookup) | :inherit_from_library(lookup) | :look_up_next(_, lookup) => lookup.access.caller
    :spread(:work(carrier, _), _) | :entry(:deliver(:work(carrier, _), _)) => carrier.caller
    :spread(_, _) | :entry(_) | :add_entry(_, _, _) | :copy_container(_, _) => :nobody
    :copy_unless_work(_) | :gather_work(_, _) | :get_fields(_) | :get_tuple_field(_, _) => :nobody
    :inherit(_, _) | :find_outside_bases(_) | :adopt(_) | :make_super(_, _) => :nobody
    :allocate(_, _) | :return_to_library(_) => :nobody
    :find_work_to_start(_, _) | :add_started(_, _, _) => :nobody
    :reorder(_) | :inherit_in_order(_, _, _) | :name_super(_, _, _) => :nobody
  }
}

// Whether `next` acts for the same caller, or only looks something up, or runs a declared call's
// work.
spec fn may_follow(caller: Caller, next: Use) -> Bool {
  next.caller() == caller
    or (next.caller() is :nobody and next is not :call(_))
    or any Tracer.runner(_, _, declared) returned runner {
      declared is not none and next.caller() == runner
    }
}

type Tracer {
  program: read Program,
  declarations: [Declaration],  // These are the thread, handoff and main-only lines.
  background_lines: [Declaration],
  wait_lines: [Declaration],
  fits: Fits = Fits {},
  is_scout: Bool = false,  // A scout's trace is only used to find what the background lines fit.
  assigned_members: Map<ClassId, Set<Text>> = Map(),  // As in `Remote.do_POST = reset`.
  survey: Survey,
  cells: Cells<Location, Value, Use> = Cells(),
  frames: Numbering<Frame> = Numbering(),
  frames_begun: Size = 0,
  unchecked_imports: Deque<(Cell, Lookup)> = Deque(),
  possible_members: Deque<(ClassId, Access, Cell)> = Deque(),
  class_items: Deque<(ClassId, Selector?, Cell)> = Deque(),
  unordered: Set<ClassId> = Set(),
  unchecked_lookups: Deque<(Cell, Lookup)> = Deque(),
  answered_lookups: Deque<Lookup> = Deque(),
  mixin_orders: Map<ClassId, List<Value>> = Map(),  // Each is dropped if a base gets a new value.
  mixin_lookups: List<Lookup> = [],
  unchecked_instances: Deque<(Object, Invocation, Cell)> = Deque(),
  unfilled: Deque<(ClassId, Object, Invocation)> = Deque(),
  unchecked_arguments: Deque<(Cell, Value)> = Deque(),
  library_actions: Deque<LibraryAction> = Deque(),
  defined: Deque<Closure> = Deque(),
  methods_sought: Set<Cell> = Set(),
  entered: Set<Closure> = Set(),
  unchecked_calls: Deque<(Cell, Invocation)> = Deque(),
  needing_instances: Deque<ClassId> = Deque(),
  calls: Set<Call> = Set(),
  obstacles: Obstacles = Obstacles {},
  applied_lines: Set<Int> = Set(),
  reserved_entries: Set<Text> = Set(),
}

pub data Trace { graph: CallGraph, obstacles: Obstacles, unused: List<Declaration> }

// A library calls these from its own thread though they're main-only, so no handoff could cure it.
pub data ReservedEntries { names: List<Text> }

pub fn follow(program: Program, declared: [Declaration]) -> Trace {
  // The last guesses depend on the order of the work, so that mustn't depend on the list's.
  lines = declared.sorted_by(line => (Int(line.role), line.pattern[..]))
  call_lines = lines.filter(line => line.role is not :background | :waits)
  background_lines = lines.filter(line => line.role is :background)
  wait_lines = lines.filter(line => line.role is :waits)
  var tracer = Tracer {
    program,
    declarations: call_lines,
    background_lines,
    wait_lines,
    survey: Survey.of(program),
  }

  if not background_lines.is_empty() {
    tracer.fits = find_fits(tracer)
    tracer.applied_lines.add_all(tracer.fits.lines)
  }

  tracer.trace_all()
  if not tracer.reserved_entries.is_empty() {
    fail ReservedEntries { names: tracer.reserved_entries.keys().sorted() }
  }

  if not wait_lines.is_empty() { tracer.find_waits() }
  for id, site in program.sites {
    if site.purpose is not :act { tracer.obstacles.unsuitable.add(id) }
  }

  Trace {
    graph: CallGraph.of(tracer.calls.keys()),
    obstacles: tracer.obstacles,
    unused: declared.filter(declaration => not tracer.applied_lines.has(declaration.line)),
  }
}

fn Tracer.trace_all(edit self) {
  program = @program
  for function, definition in program.functions {
    if definition.has_while_loop { @obstacles.blocking.add(function) }
    if definition.kind is not :top_level { continue }
    frame = @enter(Frame { closure: Closure { function, outer: none } })
    @link(:code(:main), definition.site, :body(function, frame))
  }

  while @advance() {}
}

// What's known of the whole program before it's traced.
type Survey { called_variables: Set<Variable> = Set(), most_arguments: Size = 0, has_mixins: Bool }

fn Survey.of(program: Program) -> Survey {
  var survey = Survey { has_mixins: program.classes.any(class => class.bases.size > 1) }
  for function in program.functions {
    survey.most_arguments = max(survey.most_arguments, function.parameters.size)
    var repeating = Set<Variable>()
    for step in function.steps {
      if step is :load_library(to, name) and standard_named(name) is some(:iter | :map | :filter) {
        repeating.add(to)
      }

      if step is :assign(to, source) and repeating.has(source) { repeating.add(to) }
      :call(_, callee, arguments, _) = step else continue
      survey.called_variables.add(callee)
      if repeating.has(callee) and arguments.positional is [repeated, _, ..] {
        survey.called_variables.add(repeated)
      }

      survey.most_arguments = max(survey.most_arguments, arguments.positional.size)
    }
  }

  survey
}

// Does one piece of work, or returns false if there's none left. The later kinds act on what hasn't
// been found, so they wait until the earlier ones have nothing more to find.
fn Tracer.advance(edit self) -> Bool {
  if @cells.next() is some((use, value)) {
    @apply(use, value)
  } else if @frames_begun < @frames.items.size {
    @begin(@frames_begun)
    @frames_begun += 1
  } else if @unchecked_imports.pop_front() is some((searched, lookup)) {
    @check_lookup(searched, lookup)
  } else if @possible_members.pop_front() is some((class, assignment, to)) {
    @define_member(class, assignment, to)
  } else if @class_items.pop_front() is some((class, key, to)) {
    @get_class_item(class, key, to)
  } else if not @unordered.is_empty() {
    for class in replace(edit @unordered, Set()) { @add_orders(class) }
  } else if @unchecked_lookups.pop_front() is some((searched, lookup)) {
    @check_lookup(searched, lookup)
  } else if @answered_lookups.pop_front() is some(lookup) {
    @ask_earlier_libraries(lookup)
  } else if @unchecked_arguments.pop_front() is some((cell, value)) {
    @add_unless_work(cell, value)
  } else if @unchecked_instances.pop_front() is some((instance, setup, result)) {
    @finish_instance(instance, setup, result)
  } else if @unfilled.pop_front() is some((class, instance, invocation)) {
    @fill_fields(class, instance, invocation)
  } else if @library_actions.pop_front() is some(action) {
    @act_for_library(action)
  } else if @defined.pop_front() is some(closure) {
    if not @entered.has(closure) { @trace_uncalled(closure) }
  } else if @unchecked_calls.pop_front() is some((callee, invocation)) {
    if @cells.is_empty(callee) { @call_outside(none, invocation) }
  } else if @needing_instances.pop_front() is some(class) {
    @ensure_instance(class)
  } else {
    return false
  }

  true
}

fn Tracer.enter(edit self, frame: Frame) -> FrameId {
  @entered.add(frame.closure)
  @frames.number(frame)
}

fn Tracer.begin(edit self, frame: FrameId) {
  (program, function) = (@program, @frames.items[frame].closure.function)
  caller = Caller.code(:body(function, frame))
  steps = program.functions[function].steps
  for at, step in steps {
    @take_step(frame, caller, step)
    :repeat_for_items(made, first_step) = step else continue
    lazy = @begin_lazy(:body(function, frame), @variable(frame, made), is_expression: true)
    for repeated in steps[first_step..at] { @take_step(frame, :drawer(lazy), repeated) }
  }
}

fn Tracer.take_step(edit self, frame: FrameId, caller: Caller, step: Step) {
  claim before Tracer.link(_, linked, _, _) { linked == caller }
  claim before Cells<Location, Value, Use>.watch(_, _, next) { may_follow(caller, next) }

  match step {
    :assign(to, source) => @flow(@variable(frame, source), @variable(frame, to))
    :define(to, function) => {
      closure = Closure { function, outer: frame }
      @defined.push_back(closure)
      @cells.add(@variable(frame, to), :function(closure))
      if @fits.functions.has(function) {
        holder = @variable(frame, @program.functions[function].variable else to)
        @library_actions.push_back(:call_function(function, holder))
      }
    }
    :define_class(to, class) => {
      @cells.add(@variable(frame, to), class_value(class))
      if @fits.classes.has(class) { @library_actions.push_back(:get_instance(class)) }
      if @fits.stood_in_for.has(class) { @needing_instances.push_back(class) }
    }
    :define_initializer(to, class) =>
      @cells.add(@variable(frame, to), :standard(:fill_fields(class)))
    :define_member(to, class, name, source, site) => {
      assignment = Access { caller, site, name, cell: @variable(frame, source) }
      @possible_members.push_back((class, assignment, @variable(frame, to)))
    }
    :load_super(to, class, receiver) => {
      @cells.watch(@variable(frame, receiver), :make_super(class, @variable(frame, to)))
    }
    :load_named_super(to, class, receiver, named) => {
      use = Use.name_super(class, @variable(frame, receiver), @variable(frame, to))
      @cells.watch(@variable(frame, named), use)
    }
    :load_module(to, name) => @add_module(@variable(frame, to), name)
    :load_library(to, name) => @cells.add(@variable(frame, to), @library(name))
    :load_neighbor(to, name, library) => if @names_library(library) {
      @cells.add(@variable(frame, to), :library(library))
    } else {
      @add_module(@variable(frame, to), name)
    }
    :inherit(to, bases, name) =>
      @flow(@members_of(@variable(frame, bases), name), @variable(frame, to))
    :get_attribute(to, attribute) => {
      cell = @behind_pattern(@variable(frame, to), attribute.spelling)
      @cells.watch(@variable(frame, attribute.owner), :get(Access.of(caller, attribute, cell)))
    }
    :set_attribute(attribute, source) => {
      listing = @listing_of_spelling("{attribute.spelling}=")
      access = Access { ..Access.of(caller, attribute, @variable(frame, source)), listing }
      @assign_declared(access)
      @cells.watch(@variable(frame, attribute.owner), :set(access))
    }
    :make_container(to, is_dict) => _ = @new_container(@variable(frame, to), is_dict)
    :add_entry(container, key, key_source, source) => {
      use = Use.add_entry(key, @variable(frame, key_source), @variable(frame, source))
      @cells.watch(@variable(frame, container), use)
    }
    :copy_container(to, source, span) =>
      @cells.watch(@variable(frame, source), :copy_container(@variable(frame, to), span))
    :get_tuple_field(to, source, position) =>
      @cells.watch(@variable(frame, source), :get_tuple_field(@variable(frame, to), position))
    :get_item(to, method, key, span) => {
      access = Access { ..Access.of(caller, method, @variable(frame, to)), span }
      @cells.watch(@variable(frame, method.owner), :get_item(access, key))
    }
    :set_item(method, key, key_source, source) => {
      listing = @listing_of_spelling(method.spelling)
      access = Access { ..Access.of(caller, method, @variable(frame, source)), listing }
      @assign_declared(access)
      @cells.watch(
        @variable(frame, method.owner),
        :set_item(access, key, @variable(frame, key_source)),
      )
    }
    :iterate(to, method, position, span) => {
      access = Access { ..Access.of(caller, method, @variable(frame, to)), span }
      @cells.watch(@variable(frame, method.owner), :iterate(access, position))
    }
    :wait_for(to, method) => {
      @cells.watch(
        @variable(frame, method.owner),
        :wait_for(Access.of(caller, method, @variable(frame, to))),
      )
    }
    :operate(to, method, operand) => {
      reading = Access.of(caller, method, @variable(frame, to)).as_reading()
      arguments = Arguments { positional: [@variable(frame, operand)] }
      @cells.watch(
        @variable(frame, method.owner),
        :operate(method.name, Invocation { ..reading, arguments }),
      )
    }
    :repeat_for_items(_, _) => {}  // `begin` takes those steps again.
    :call(to, callee, passed, site) => {
      invocation = Invocation {
        caller,
        site,
        arguments: @arguments(frame, passed),
        result: @variable(frame, to),
      }

      @call_or_guess(@variable(frame, callee), invocation)
    }
  }
}

fn Tracer.apply(edit self, use: Use, value: Value) {
  // Work stays with its caller, unless a declared call, decorator or base class moves it. So what a
  // handoff has given to the main thread is never linked to the code that passed it.
  claim before Tracer.link(_, linked, _, _) { linked == use.caller() }
  claim before Cells<Location, Value, Use>.watch(_, _, next) {
    may_follow(use.caller(), next)
      or (value is :crossing(runner, _, _) and next.caller() == runner)
      or (value is :standard(:map | :filter) and next.caller() is :drawer(_))
      or (value is :started(_, _) and next.caller() is :new_thread)
      or (use is :adopt(_) and next.caller() is :new_thread)
  }

  match use {
    :copy_unless_work(cell) => @unchecked_arguments.push_back((cell, value))
    :call(invocation) => @call(value, invocation)
    :bind(lookup) => @bind(value, lookup)
    :gather_work(to, with_keys) => @gather_work(value, to, with_keys)
    :find_work_to_start(site, to) => @find_work_to_start(value, site, to)
    :add_started(work, site, to) => if value is not :unknown { @add_started(work, site, to) }
    :get(access) if access.name == "__call__" and value is :started(_, _) =>
      @cells.add(access.cell, value)
    // The remaining uses don't run started work, unless they resume it.
    _ if value is :started(_, work) and work is not :paused(_) | :repeater(_, _, _) =>
      @cells.watch(@constant(work), use)
    :find_outside_bases(to) => @find_outside_bases(value, to)
    :adopt(instance) => @adopt(value, instance)
    :inherit_from_library(lookup) => @inherit_from_library(value, lookup)
    :get(access) if access.name == "__init__" and value is :declared(listing, class) => {
      initializer = @cells.at(:initializer_of(class))
      @cells.add(access.cell, :declared(listing, initializer))
      @cells.watch(class, :get(Access { ..access, cell: initializer }))
    }
    // The remaining uses look straight through a declaration.
    _ if value is :declared(_, cell) => @cells.watch(cell, use)
    // A subclass may override these, so they're left to its instance.
    :get(_) | :get_item(_, _) | :set_item(_, _, _) | :iterate(_, _) | :wrap(_, _)
      if value is :container(Container { is_inherited: true, .. }) => {}
    :get(access) => @get(value, access)
    :set(access) => @set(value, access)
    :get_item(access, key) => @get_item(value, access, key)
    :set_item(access, key, key_cell) => @set_item(value, access, key, key_cell)
    :iterate(access, position) => @iterate(value, access, position)
    :wrap(_, wrapper) if value is :repeater(_, _, _) => @cells.add(wrapper, value)
    :wrap(access, _) => @iterate(value, access, none)
    :unroll(access) => if value is :paused(_) | :repeater(_, _, _) | :started(_, _) | :object(_) {
      @iterate(value, Access { ..access, cell: @entry(@new_container(access.cell)) }, none)
    }
    :operate(name, invocation) => @operate(value, name, invocation)
    :add_entry(key, key_cell, cell) => if value is :container(container) {
      @add_entry(container, key, key_cell, cell)
    }
    :copy_container(to, span) => if value is :container(source) {
      @merge(source, @new_container(to, source.is_dict))
    } else if value is :record(record) {
      @read_positions(record, none, span, @entry(@new_container(to)))
    }
    :get_tuple_field(to, position) => if value is :record(record) {
      @read_positions(record, :position(position), none, to)
    } else if value is :object(instance) {
      @flow(@cells.at(:field_at(instance, position)), to)
    }
    :fill_dict(dict, caller, site) =>
      @fill_dict(value, dict, Invocation { ..@from_nowhere(site), caller })
    :fill_record(invocation) => if value is :record(record) { @fill_record(record, invocation) }
    :fill_fields(class, invocation) => if value is :object(instance) {
      @unfilled.push_back((class, instance, invocation))
    }
    :get_fields(to) => if value is :record(record) { @cells.add(to, :container(@fields(record))) }
    :entry(entry_use) => @use_entry(entry_use, value)
    :spread(recipient, shift) => if value is :container(container) {
      @each_entry(container, :deliver(recipient, shift))
    } else if value is :record(record) {
      @each_entry(@positions(record), :deliver(recipient, shift))
    }
    :wait_for(access) => @wait_for(value, access)
    :inherit(name, to) => @inherit(value, name, to)
    :reorder(class) => @reorder(class, value)
    :inherit_in_order(class, name, to) => if value is :order(order) {
      @inherit_in_order(order, class, name, to)
    }
    :look_up_next(class, lookup) => if value is :order(order) {
      @look_up_next(order, class, lookup)
    }
    :allocate(site, to) => match value {
      :object(Object { class, site: none }) =>
        _ = @new_instance(class, Invocation { caller: :nobody, site, result: to })
      // The exhibit's own __new__ was given the instance in place of its class.
      :object(instance) => @add_instance(to, instance)
      else => {}
    }
    :make_super(class, to) => if value is :object(receiver) {
      @cells.add(to, :super(class, receiver))
    }
    :name_super(written_in, receiver, to) =>
      @cells.watch(receiver, :make_super(value.as_object()?.class else written_in, to))
    :return_to_library(entry) => if value is :paused(frame) {
      @library_actions.push_back(:resume(entry, frame))
    }
  }
}

// Returns a variable's cell, as it's seen from a frame.
fn Tracer.variable(edit self, frame: FrameId, variable: Variable) -> Cell {
  owner = @program.owners[variable] else return @global(variable)
  var holder = frame
  while @frames.items[holder].closure.function != owner {
    holder = @frames.items[holder].closure.outer else panic("a variable is used inside its owner")
  }

  @cells.at(:variable(holder, variable))
}

fn Tracer.global(edit self, variable: Variable) -> Cell { @cells.at(:variable(none, variable)) }

fn Tracer.constant(edit self, value: Value) -> Cell {
  cell = @cells.at(:constant(value))
  @cells.add(cell, value)
  cell
}

fn Tracer.flow(edit self, from: Cell, to: Cell) { @cells.connect(from, to) }
