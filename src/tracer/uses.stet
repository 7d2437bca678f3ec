// What's done with each value that arrives in a cell.
part of tracer

type Use =
  | copy_unless_work(Cell)
  | find_work_to_start(SiteId, to: Cell)
  | add_started(Value, SiteId, to: Cell)
  | get(Access)
  | set(Access)
  | get_item(Access, key: Selector?)
  | set_item(Access, key: Selector?, key_cell: Cell)
  | iterate(Access, position: Selector?)
  | wrap(Access, wrapper: Cell)
  | unroll(Access)  // It makes a list of the items of a generator or of an object.
  | wait_for(Access)
  | add_entry(key: Selector?, key_cell: Cell, cell: Cell)
  | copy_container(to: Cell, Span?)
  | get_tuple_field(to: Cell, position: Size)
  | fill_dict(Container, Caller, SiteId)
  | fill_record(Invocation)
  | fill_fields(ClassId, Invocation)
  | get_fields(to: Cell)
  | entry(EntryUse)
  | spread(Recipient, shift: Int)
  | call(Invocation)
  | operate(method: Text, Invocation)
  | bind(Lookup)
  | inherit(name: Text, to: Cell)
  | reorder(ClassId)
  | inherit_in_order(ClassId, name: Text, to: Cell)
  | look_up_next(above: ClassId, Lookup)
  | find_outside_bases(to: Cell)
  | gather_work(to: Cell, with_keys: Bool)
  | inherit_from_library(Lookup)
  | allocate(SiteId, to: Cell)
  | adopt(Object)
  | make_super(above: ClassId, to: Cell)
  | name_super(written_in: ClassId, receiver: Cell, to: Cell)
  | return_to_library(entry: FrameId)

// The code that's running when a use acts. A use that can't run anything has none.
spec fn Use.caller(self) -> Caller {
  match self {
    :get(access) | :set(access) | :get_item(access, _) | :set_item(access, _, _) => access.caller
    :iterate(access, _) | :wrap(access, _) | :unroll(access) | :wait_for(access) => access.caller
    :fill_dict(_, caller, _) => caller
    :call(invocation) | :operate(_, invocation) | :fill_record(invocation) => invocation.caller
    :fill_fields(_, invocation) => invocation.caller
    :bind(lookup) | :inherit_from_library(lookup) | :look_up_next(_, lookup) => lookup.access.caller
    :spread(:work(carrier, _), _) | :entry(:deliver(:work(carrier, _), _)) => carrier.caller
    :spread(_, _) | :entry(_) | :add_entry(_, _, _) | :copy_container(_, _) => :nobody
    :copy_unless_work(_) | :gather_work(_, _) | :get_fields(_) | :get_tuple_field(_, _) => :nobody
    :inherit(_, _) | :find_outside_bases(_) | :adopt(_) | :make_super(_, _) => :nobody
    :allocate(_, _) | :return_to_library(_) => :nobody
    :find_work_to_start(_, _) | :add_started(_, _, _) => :nobody
    :reorder(_) | :inherit_in_order(_, _, _) | :name_super(_, _, _) => :nobody
  }
}

// Whether `next` acts for the same caller, or only looks something up, or runs a declared call's
// work.
spec fn may_follow(caller: Caller, next: Use) -> Bool {
  next.caller() == caller
    or (next.caller() is :nobody and next is not :call(_))
    or any Tracer.runner(_, _, declared) returned runner {
      declared is not none and next.caller() == runner
    }
}

fn Tracer.apply(edit self, use: Use, value: Value) {
  // Work stays with its caller, unless a declared call, decorator or base class moves it. So what a
  // handoff has given to the main thread is never linked to the code that passed it.
  claim before Tracer.link(_, linked, _, _) { linked == use.caller() }
  claim before Cells<Location, Value, Use>.watch(_, _, next) {
    may_follow(use.caller(), next)
      or (value is :crossing(runner, _, _) and next.caller() == runner)
      or (value is :standard(:map | :filter) and next.caller() is :drawer(_))
      or (value is :started(_, _) and next.caller() is :new_thread)
      or (use is :adopt(_) and next.caller() is :new_thread)
  }

  match use {
    :copy_unless_work(cell) => @unchecked_arguments.push_back((cell, value))
    :call(invocation) => @call(value, invocation)
    :bind(lookup) => @bind(value, lookup)
    :gather_work(to, with_keys) => @gather_work(value, to, with_keys)
    :find_work_to_start(site, to) => @find_work_to_start(value, site, to)
    :add_started(work, site, to) => if value is not :unknown { @add_started(work, site, to) }
    :get(access) if access.name == "__call__" and value is :started(_, _) =>
      @cells.add(access.cell, value)
    // The remaining uses don't run started work, unless they resume it.
    _ if value is :started(_, work) and work is not :paused(_) | :repeater(_, _, _) =>
      @cells.watch(@constant(work), use)
    :find_outside_bases(to) => @find_outside_bases(value, to)
    :adopt(instance) => @adopt(value, instance)
    :inherit_from_library(lookup) => @inherit_from_library(value, lookup)
    :get(access) if access.name == "__init__" and value is :declared(listing, class) => {
      initializer = @cells.at(:initializer_of(class))
      @cells.add(access.cell, :declared(listing, initializer))
      @cells.watch(class, :get(Access { ..access, cell: initializer }))
    }
    // The remaining uses look straight through a declaration.
    _ if value is :declared(_, cell) => @cells.watch(cell, use)
    // A subclass may override these, so they're left to its instance.
    :get(_) | :get_item(_, _) | :set_item(_, _, _) | :iterate(_, _) | :wrap(_, _)
      if value is :container(Container { is_inherited: true, .. }) => {}
    :get(access) => @get(value, access)
    :set(access) => @set(value, access)
    :get_item(access, key) => @get_item(value, access, key)
    :set_item(access, key, key_cell) => @set_item(value, access, key, key_cell)
    :iterate(access, position) => @iterate(value, access, position)
    :wrap(_, wrapper) if value is :repeater(_, _, _) => @cells.add(wrapper, value)
    :wrap(access, _) => @iterate(value, access, none)
    :unroll(access) => if value is :paused(_) | :repeater(_, _, _) | :started(_, _) | :object(_) {
      @iterate(value, Access { ..access, cell: @entry(@new_container(access.cell)) }, none)
    }
    :operate(name, invocation) => @operate(value, name, invocation)
    :add_entry(key, key_cell, cell) => if value is :container(container) {
      @add_entry(container, key, key_cell, cell)
    }
    :copy_container(to, span) => if value is :container(source) {
      @merge(source, @new_container(to, source.is_dict))
    } else if value is :record(record) {
      @read_positions(record, none, span, @entry(@new_container(to)))
    }
    :get_tuple_field(to, position) => if value is :record(record) {
      @read_positions(record, :position(position), none, to)
    } else if value is :object(instance) {
      @flow(@cells.at(:field_at(instance, position)), to)
    }
    :fill_dict(dict, caller, site) =>
      @fill_dict(value, dict, Invocation { ..@from_nowhere(site), caller })
    :fill_record(invocation) => if value is :record(record) { @fill_record(record, invocation) }
    :fill_fields(class, invocation) => if value is :object(instance) {
      @unfilled.push_back((class, instance, invocation))
    }
    :get_fields(to) => if value is :record(record) { @cells.add(to, :container(@fields(record))) }
    :entry(entry_use) => @use_entry(entry_use, value)
    :spread(recipient, shift) => if value is :container(container) {
      @each_entry(container, :deliver(recipient, shift))
    } else if value is :record(record) {
      @each_entry(@positions(record), :deliver(recipient, shift))
    }
    :wait_for(access) => @wait_for(value, access)
    :inherit(name, to) => @inherit(value, name, to)
    :reorder(class) => @reorder(class, value)
    :inherit_in_order(class, name, to) => if value is :order(order) {
      @inherit_in_order(order, class, name, to)
    }
    :look_up_next(class, lookup) => if value is :order(order) {
      @look_up_next(order, class, lookup)
    }
    :allocate(site, to) => match value {
      :object(Object { class, site: none }) =>
        _ = @new_instance(class, Invocation { caller: :nobody, site, result: to })
      // The exhibit's own __new__ was given the instance in place of its class.
      :object(instance) => @add_instance(to, instance)
      else => {}
    }
    :make_super(class, to) => if value is :object(receiver) {
      @cells.add(to, :super(class, receiver))
    }
    :name_super(written_in, receiver, to) =>
      @cells.watch(receiver, :make_super(value.as_object()?.class else written_in, to))
    :return_to_library(entry) => if value is :paused(frame) {
      @library_actions.push_back(:resume(entry, frame))
    }
  }
}
