// Classes, their instances, and methods.
part of tracer

// The instances of a class that are made at one site. With no site, it's the class itself.
type Object { class: ClassId, site: SiteId? = none }

type Descriptor = static_method | class_method | getter | setter

// Does what Python does with a class's member when it's reached through an object.
fn Tracer.bind(edit self, member: Value, lookup: Lookup) {
  access = lookup.access
  :object(receiver) = lookup.owner else return @cells.add(access.cell, member)
  is_instance = receiver.site is not none
  match member {
    :descriptor(:setter, function) => if is_instance and lookup.is_assignment {
      @cells.watch(function, :call(Invocation { ..@as_invocation(access), receiver }))
    }
    _ if lookup.is_assignment => {}
    :descriptor(:getter, function) if is_instance => {
      @cells.watch(function, :call(Invocation { ..access.as_reading(), receiver }))
    }
    :descriptor(:static_method, function) => @flow(function, access.cell)
    :descriptor(:class_method, function) =>
      @cells.add(access.cell, :method(function, Object { class: receiver.class }))
    :function(_) | :crossing(_, _, _) if is_instance =>
      @cells.add(access.cell, :method(@constant(member), receiver))
    else => @cells.add(access.cell, member)
  }
}

// Calls a method that Python calls by itself, such as __init__.
fn Tracer.call_method(edit self, owner: Value, name: Str, invocation: Invocation) {
  cell = @cells.at(:method(owner, name))
  if @methods_sought.add(cell) {
    @get(owner, Access { caller: :nobody, site: invocation.site, name, cell })
  }

  @cells.watch(cell, :call(invocation))
}

fn Tracer.new_instance(edit self, class: ClassId, invocation: Invocation) -> Object {
  instance = Object { class, site: invocation.site }
  @add_instance(invocation.result, instance)
  @add_instance(@constant(:object(instance)), instance)  // This is what its methods get as self.
  @adopt(class_value(class), instance)
  instance
}

fn Tracer.add_instance(edit self, cell: Cell, instance: Object) {
  @cells.add(cell, :object(instance))
  @flow(@cells.at(:beside(instance)), cell)
}

fn Tracer.construct(edit self, class: ClassId, invocation: Invocation) {
  instance = @new_instance(class, invocation)
  declaration = @stronger(@declaration_of(@program.classes[class].name), invocation.declaration)
  setup = Invocation { ..invocation, declaration, result: @cells.at(:discarded) }
  _ = @cross_boundary(none, setup)
  @call_method(:object(instance), "__init__", setup)
  @unchecked_instances.push_back((instance, setup))
}

// A class with no __init__ of its own is taken for a dataclass, unless it's a named tuple.
fn Tracer.fill_fields(edit self, instance: Object, invocation: Invocation) {
  if @begin_record(instance, invocation) { return }
  if @defines([class_value(instance.class)], "__init__") { return }

  var names = Set<Text>()
  for ancestor in reverse @ancestry([class_value(instance.class)]) {
    if ancestor is :object(base) { names.extend(@program.classes[base.class].fields.keys()) }
  }

  @deliver_all(invocation, :fields(instance, names.keys(), @cross_boundary(none, invocation)))
  if not @defines([class_value(instance.class)], "__post_init__") { return }
  @call_method(:object(instance), "__post_init__", Invocation {
    ..invocation,
    arguments: Arguments {},
  })
}

// Traces a function that nothing was seen to call. A library may call it, and then the threads that
// it starts are real. A method gets every instance of its class, all in one frame, since a large
// base class may have hundreds of methods that its subclasses never use.
fn Tracer.trace_uncalled(edit self, closure: Closure) {
  frame = @enter(Frame { closure })
  if @program.functions[closure.function].kind is :method(class) {
    @pass(frame, :position(0), @cells.at(:instances(class)))
    @needing_instances.push_back(class)
  }
}

fn Tracer.ensure_instance(edit self, class: ClassId) {
  instances = @cells.at(:instances(class))
  if @cells.is_empty(instances) {
    @construct(class, @from_nowhere(@program.classes[class].site))
  }
}

fn Tracer.from_nowhere(edit self, site: SiteId) -> Invocation {
  Invocation { caller: :nobody, site, result: @cells.at(:discarded) }
}
