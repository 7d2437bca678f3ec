// Classes, their instances, and methods.
part of tracer

// The instances of a class that are made at one site. With no site, it's the class itself.
type Object { class: ClassId, site: SiteId? = none }

type Descriptor = static_method | class_method | getter | setter

// Does what Python does with a class's member when it's reached through an object.
fn Tracer.bind(edit self, member: Value, lookup: Lookup) {
  access = lookup.access
  :object(receiver) = lookup.owner else return @cells.add(access.cell, member)
  is_instance = receiver.site is not none
  match member {
    :descriptor(:setter, function) if is_instance => if lookup.is_assignment {
      @cells.watch(function, :call(Invocation { ..@as_invocation(access), receiver }))
    }
    :object(descriptor) if lookup.is_assignment => if is_instance {
      arguments = Arguments { positional: [@constant(lookup.owner), access.cell] }
      @call_own_method(descriptor, "__set__", Invocation { ..@as_invocation(access), arguments })
    }
    _ if lookup.is_assignment => {}
    :object(descriptor) => {
      @cells.add(access.cell, member)
      arguments = Arguments { positional: [@constant(lookup.owner), @constant(lookup.start())] }
      @call_own_method(descriptor, "__get__", Invocation { ..access.as_reading(), arguments })
    }
    :descriptor(:getter, function) if is_instance => {
      @cells.watch(function, :call(Invocation { ..access.as_reading(), receiver }))
    }
    :descriptor(:static_method, function) => @flow(function, access.cell)
    :descriptor(:class_method, function) =>
      @cells.add(access.cell, :method(function, Object { class: receiver.class }))
    :function(_) | :crossing(_, _, _) | :started(_, :function(_)) | :standard(:fill_fields(_))
      if is_instance => @cells.add(access.cell, :method(@constant(member), receiver))
    else => @cells.add(access.cell, member)
  }
}

// Calls a method that Python calls by itself, such as __init__.
fn Tracer.call_method(edit self, owner: Value, name: Str, invocation: Invocation) {
  cell = @cells.at(:method(owner, name))
  if @methods_sought.add(cell) {
    @get(owner, Access { caller: :nobody, site: invocation.site, name, cell })
  }

  @cells.watch(cell, :call(invocation))
}

// Returns an instance's method, if the exhibit defines it. A library's base isn't asked.
fn Tracer.own_method(edit self, object: Object, name: Str) -> Cell {
  cell = @cells.at(:own_method(object, name))
  if object.site is some(site) and @methods_sought.add(cell) {
    lookup = Lookup { owner: :object(object), access: Access { caller: :nobody, site, name, cell } }
    @cells.watch(@members_of(@constant(lookup.start()), name), :bind(lookup))
  }

  cell
}

fn Tracer.call_own_method(edit self, object: Object, name: Str, invocation: Invocation) {
  @cells.watch(@own_method(object, name), :call(invocation))
}

fn Tracer.new_instance(edit self, class: ClassId, invocation: Invocation) -> Object {
  instance = Object { class, site: invocation.site }
  @add_instance(invocation.result, instance)
  @add_instance(@constant(:object(instance)), instance)  // This is what its methods get as self.
  @adopt(class_value(class), instance)
  if @background.fits.classes.has(class) {
    @backlog.library_actions.push_back(:call_methods(instance))
  }

  instance
}

fn Tracer.add_instance(edit self, cell: Cell, instance: Object) {
  @cells.add(cell, :object(instance))
  @flow(@cells.at(:beside(instance)), cell)
}

// Does a built-in __new__.
fn Tracer.allocate(edit self, given: Value, site: SiteId, to: Cell) {
  match given {
    :object(Object { class, site: none }) =>
      _ = @new_instance(class, Invocation { caller: :nobody, site, result: to })
    // The exhibit's own __new__ was given the instance in place of its class.
    :object(instance) => @add_instance(to, instance)
    else => {}
  }
}

fn Tracer.construct(edit self, class: ClassId, invocation: Invocation) {
  instance = @new_instance(class, invocation)
  listing = stronger(@listing_of(@program.classes[class].name), invocation.listing)
  setup = Invocation { ..invocation, listing, result: @cells.at(:discarded) }
  _ = @cross_boundary(none, setup)
  @wait_at(invocation, @waits_for(@program.classes[class].name))
  @call_own_method(instance, "__new__", Invocation { ..invocation, listing })
  @call_method(:object(instance), "__init__", setup)
  @backlog.instances.push_back((instance, setup, invocation.result))
}

// Does the part of making an instance that needs all its ancestors to be known.
fn Tracer.finish_instance(edit self, instance: Object, setup: Invocation, result: Cell) {
  if @begin_record(instance, setup) { return }
  if @may_be_singleton(instance.class) { @flow(@cells.at(:instances(instance.class)), result) }

  // A class with no __init__ may get one from a library, so it's taken for a dataclass.
  if not @defines([class_value(instance.class)], "__init__") {
    @fill_fields(instance.class, instance, setup)
  }
}

// Whether calling a class may return an instance that was made somewhere else.
fn Tracer.may_be_singleton(edit self, class: ClassId) -> Bool {
  var metaclasses = List<Value>()
  for ancestor in @ancestors([class_value(class)]) {
    :object(base) = ancestor else continue
    metaclasses += @cells.values_in(@global(@program.classes[base.class].metaclass))
  }

  @defines([class_value(class)], "__new__") or @defines(metaclasses, "__call__")
}

// Traces a function that nothing was seen to call. A library may call it, and then the threads that
// it starts are real. A method gets every instance of its class, all in one frame, since a large
// base class may have hundreds of methods that its subclasses never use.
fn Tracer.trace_uncalled(edit self, closure: Closure) {
  frame = @enter(Frame { closure })
  if @program.functions[closure.function].kind is :method(class) {
    @pass(frame, :position(0), @cells.at(:instances(class)))
    @backlog.needing_instances.push_back(class)
  }
}

// A subclass's instance will do, unless a library calls the class's methods, or it may only be
// there because of a background line.
fn Tracer.ensure_instance(edit self, class: ClassId) {
  has_instance = if @background.fits.classes.has(class)
      or @background.fits.stood_in_for.has(class) {
    @instances_of(class).any(instance => instance.class == class)
  } else {
    not @cells.is_empty(@cells.at(:instances(class)))
  }

  if not has_instance { @make_stand_in(class) }
}

// Returns the instances that have been found of a class and of its subclasses.
fn Tracer.instances_of(edit self, class: ClassId) -> List<Object> {
  @cells.values_in(@cells.at(:instances(class))).filter_map(value => value.as_object())
}

fn Value.as_object(self) -> Object? {
  if self is :object(object) { object } else { none }
}

fn Tracer.from_nowhere(edit self, site: SiteId) -> Invocation {
  Invocation { caller: :nobody, site, result: @cells.at(:discarded) }
}
