// What's done with each value that arrives in a cell.
part of tracer

type Use =
  // Attributes
  | get(Access)
  | set(Access)
  // Calls
  | call(Invocation)
  | operate(method: Text, Invocation)
  | wait_for(Access)
  | spread(Recipient, shift: Int)
  | unroll(Access)
  | return_to_library(entry: FrameId)
  // The work that a call is given
  | gather_work(to: Cell, with_keys: Bool)
  | copy_unless_work(Cell)
  | find_work_to_start(SiteId, to: Cell)
  | add_started(Value, SiteId, to: Cell)
  // Containers
  | get_item(Access, key: Selector?)
  | set_item(Access, key: Selector?, key_cell: Cell)
  | iterate(Access, position: Selector?)
  | wrap(Access, wrapper: Cell)
  | add_entry(key: Selector?, key_cell: Cell, cell: Cell)
  | copy_container(to: Cell, Span?)
  | fill_dict(Container, Caller, SiteId)
  | entry(EntryUse)
  // Records
  | fill_record(Invocation)
  | get_fields(to: Cell)
  | get_tuple_field(to: Cell, position: Size)
  // Instances
  | allocate(SiteId, to: Cell)
  | adopt(Object)
  | fill_fields(ClassId, Invocation)
  | bind(Lookup)
  // Inheritance
  | inherit(name: Text, to: Cell)
  | find_outside_bases(to: Cell)
  | inherit_from_library(Lookup)
  | make_super(above: ClassId, to: Cell)
  | name_super(written_in: ClassId, receiver: Cell, to: Cell)
  | reorder(ClassId)
  | inherit_in_order(ClassId, name: Text, to: Cell)
  | look_up_next(above: ClassId, Lookup)

// The code that's running when a use acts. A use that can't run anything has none.
spec fn Use.caller(self) -> Caller {
  match self {
    :get(access) | :set(access) | :get_item(access, _) | :set_item(access, _, _) => access.caller
    :iterate(access, _) | :wrap(access, _) | :unroll(access) | :wait_for(access) => access.caller
    :fill_dict(_, caller, _) => caller
    :call(invocation) | :operate(_, invocation) | :fill_record(invocation) => invocation.caller
    :fill_fields(_, invocation) => invocation.caller
    :bind(lookup) | :inherit_from_library(lookup) | :look_up_next(_, lookup) => lookup.access.caller
    :spread(:work(carrier, _), _) | :entry(:deliver(:work(carrier, _), _)) => carrier.caller
    :spread(_, _) | :entry(_) | :add_entry(_, _, _) | :copy_container(_, _) => :nobody
    :copy_unless_work(_) | :gather_work(_, _) | :get_fields(_) | :get_tuple_field(_, _) => :nobody
    :inherit(_, _) | :find_outside_bases(_) | :adopt(_) | :make_super(_, _) => :nobody
    :allocate(_, _) | :return_to_library(_) => :nobody
    :find_work_to_start(_, _) | :add_started(_, _, _) => :nobody
    :reorder(_) | :inherit_in_order(_, _, _) | :name_super(_, _, _) => :nobody
  }
}

// Whether `next` acts for the same caller, or only looks something up, or runs a declared call's
// work.
spec fn may_follow(caller: Caller, next: Use) -> Bool {
  next.caller() == caller
    or (next.caller() is :nobody and next is not :call(_))
    or any Tracer.runner(_, _, listing) returned runner {
      listing is not none and next.caller() == runner
    }
}

fn Tracer.apply(edit self, use: Use, value: Value) {
  // Work stays with its caller, unless a declared call, decorator or base class moves it. So what a
  // handoff has given to the main thread is never linked to the code that passed it.
  claim before Tracer.link(_, linked, _, _) { linked == use.caller() }
  claim before Cells<Location, Value, Use>.watch(_, _, next) {
    may_follow(use.caller(), next)
      or (value is :crossing(runner, _, _) and next.caller() == runner)
      or (value is :standard(:map | :filter) and next.caller() is :drawer(_))
      or (value is :started(_, _) and next.caller() is :new_thread)
      or (use is :adopt(_) and next.caller() is :new_thread)
  }

  // Two kinds of value wrap others, and most uses only act on what's inside.
  match value {
    :started(_, work) if not use.needs_thread_of(work) => @cells.watch(@constant(work), use)
    :listed(_, behind) if not use.needs_listing() => @cells.watch(behind, use)
    // The subclass's instance is in the same cell, and leads here unless it has its own method.
    :container(Container { is_inherited: true, .. }) if use.may_be_overridden() => {}
    else => @dispatch(use, value)
  }
}

// These run work or pass it on, so they mustn't lose what the list says of it.
fn Use.handles_work(self) -> Bool {
  self is :call(_)
    | :bind(_)
    | :gather_work(_, _)
    | :copy_unless_work(_)
    | :find_work_to_start(_, _)
    | :add_started(_, _, _)
}

// Whether this may lead to running `work`. Almost any use may resume a generator or an iterator.
fn Use.needs_thread_of(self, work: Value) -> Bool {
  @handles_work() or @reads("__call__") or work is :paused(_) | :repeater(_, _, _)
}

// A class's listing also goes for its __init__ and its subclasses.
fn Use.needs_listing(self) -> Bool {
  @handles_work()
    or @reads("__init__")
    or self is :find_outside_bases(_) | :adopt(_) | :inherit_from_library(_)
}

fn Use.reads(self, attribute: Str) -> Bool { self is :get(access) and access.name == attribute }

fn Use.may_be_overridden(self) -> Bool {
  self is :get(_) | :get_item(_, _) | :set_item(_, _, _) | :iterate(_, _) | :wrap(_, _)
}

// Each use has just one arm, so their order doesn't matter.
fn Tracer.dispatch(edit self, use: Use, value: Value) {
  match use {
    :get(access) => @get(value, access)
    :set(access) => @set(value, access)

    :call(invocation) => @call(value, invocation)
    :operate(name, invocation) => @operate(value, name, invocation)
    :wait_for(access) => @wait_for(value, access)
    :spread(recipient, shift) => @spread(value, recipient, shift)
    :unroll(access) => @unroll(value, access)
    :return_to_library(entry) => @return_to_library(value, entry)

    :gather_work(to, with_keys) => @gather_work(value, to, with_keys)
    :copy_unless_work(to) => @copy_unless_work(value, to)
    :find_work_to_start(site, to) => @find_work_to_start(value, site, to)
    :add_started(work, site, to) => @add_started(value, work, site, to)

    :get_item(access, key) => @get_item(value, access, key)
    :set_item(access, key, key_cell) => @set_item(value, access, key, key_cell)
    :iterate(access, position) => @iterate(value, access, position)
    :wrap(access, wrapper) => @wrap_source(value, access, wrapper)
    :add_entry(key, key_cell, cell) => @add_entry(value, key, key_cell, cell)
    :copy_container(to, span) => @copy_container(value, to, span)
    :fill_dict(dict, caller, site) => @fill_dict(value, dict, caller, site)
    :entry(entry_use) => @use_entry(entry_use, value)

    :fill_record(invocation) => @fill_if_record(value, invocation)
    :get_fields(to) => @get_fields(value, to)
    :get_tuple_field(to, position) => @get_tuple_field(value, to, position)

    :allocate(site, to) => @allocate(value, site, to)
    :adopt(instance) => @adopt(value, instance)
    :fill_fields(class, invocation) => @fill_fields_later(value, class, invocation)
    :bind(lookup) => @bind(value, lookup)

    :inherit(name, to) => @inherit(value, name, to)
    :find_outside_bases(to) => @find_outside_bases(value, to)
    :inherit_from_library(lookup) => @inherit_from_library(value, lookup)
    :make_super(above, to) => @make_super(value, above, to)
    :name_super(written_in, receiver, to) => @name_super(value, written_in, receiver, to)
    :reorder(class) => @reorder(class, value)
    :inherit_in_order(class, name, to) => @inherit_in_order(value.as_order(), class, name, to)
    :look_up_next(class, lookup) => @look_up_next(value.as_order(), class, lookup)
  }
}
