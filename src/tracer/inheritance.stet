// Finding a member in a class's bases. A module inherits from its star imports in the same way.
//
// A search goes up through the bases, until it comes to a class that has several. From there it
// follows that class's order.
part of tracer

// A search for an attribute of `owner`, which is an object or a module.
type Lookup {
  owner: Value,
  access: Access,
  is_assignment: Bool = false,
  above: ClassId? = none,  // The class whose super() this is.
}

fn class_value(class: ClassId) -> Value { :object(Object { class }) }

// The class or the module where the search begins.
fn Lookup.start(self) -> Value {
  if @owner is :object(object) { class_value(object.class) } else { @owner }
}

fn Tracer.look_up(edit self, lookup: Lookup) { @look_in(@constant(lookup.start()), lookup) }

fn Tracer.make_super(edit self, receiver: Value, above: ClassId, to: Cell) {
  if receiver is :object(object) { @cells.add(to, :super(above, object)) }
}

// Does `super(Other, self)`. If Other isn't the exhibit's own, it's taken for a plain `super()`.
fn Tracer.name_super(edit self, other: Value, written_in: ClassId, receiver: Cell, to: Cell) {
  @cells.watch(receiver, :make_super(other.as_object()?.class else written_in, to))
}

fn Tracer.look_up_above(edit self, class: ClassId, lookup: Lookup) {
  if @survey.has_mixins and lookup.owner is :object(receiver) {
    @watch_orders(receiver.class, :look_up_next(class, lookup))
  } else {
    @look_in_bases(class, lookup)
  }
}

fn Tracer.look_in_bases(edit self, class: ClassId, lookup: Lookup) {
  @look_in(@global(@program.classes[class].namespace.bases), lookup)
}

fn Tracer.look_in(edit self, holders: Cell, lookup: Lookup) {
  @cells.watch(@members_of(holders, lookup.access.name), :bind(lookup))
  edit unchecked = if lookup.owner is :module(_) { @backlog.imports } else { @backlog.lookups }
  unchecked.push_back((holders, lookup))
}

// Returns the members with a name that some classes have or inherit. All lookups share this search.
fn Tracer.members_of(edit self, holders: Cell, name: Str) -> Cell {
  members = @cells.at(:members(holders, name))
  @cells.watch(holders, :inherit(name, members))
  members
}

fn Tracer.inherit(edit self, holder: Value, name: Str, to: Cell) {
  is_member = namespace_of(@program, holder)?.members.has(name) else return
  @flow(@field(holder, name), to)
  if is_member { return }

  if holder is :object(Object { class, .. }) and @program.classes[class].bases.size > 1 {
    @watch_orders(class, :inherit_in_order(class, name, to))
  } else if @pooled_bases(holder) is some(bases) {
    @flow(@members_of(bases, name), to)
  }
}

// Finds what a class with several bases inherits.
fn Tracer.inherit_in_order(edit self, order: Order, class: ClassId, name: Str, to: Cell) {
  members = if order is :exact(classes) {
    @first_member(classes[1..], name)
  } else {
    @members_of(@global(@program.classes[class].namespace.bases), name)
  }

  @flow(members, to)
}

// Does `super().name` in a method of `class`, for an object that has this order.
fn Tracer.look_up_next(edit self, order: Order, class: ClassId, lookup: Lookup) {
  name = lookup.access.name
  if order is :any(ancestors) {
    for ancestor in ancestors.filter(other => other is :object(own) and own.class != class) {
      @cells.watch(@field(ancestor, name), :bind(copy lookup))
    }
  }

  :exact(classes) = order else return @look_in_bases(class, lookup)
  at = classes.find(class_value(class)) else return @look_in_bases(class, lookup)
  later = classes[at + 1..]
  @cells.watch(@first_member(later, name), :bind(lookup))
  if later.any(next => @surely_defines(next, name)) {
    return @backlog.answered_lookups.push_back(lookup)
  }

  // A library's class is asked by way of the place where it's written, which gets its markers too.
  written = classes
    .flat_map(heir => @written_bases(heir))
    .filter(base => @classes_in(base).any(held => held is not :object(_) and later.has(held)))
  @look_outside(written, lookup)
}

fn Tracer.first_member(edit self, order: [Value], name: Str) -> Cell {
  last = order.find_where(class => @surely_defines(class, name)) else order.size - 1
  searched = order[..last + 1].filter_map(class => class.as_object()?.class)

  // Until a class defines the name, it may have been assigned from outside.
  found = @cells.at(:first_member(searched, name))
  for class in searched { @flow(@field(class_value(class), name), found) }
  found
}

fn Tracer.surely_defines(self, class: Value, name: Str) -> Bool {
  class is :object(own) and @program.classes[own.class].sure_members.has(name)
}

// A library's base may have any name, so it's only asked for those that the exhibit doesn't define,
// unless it comes before a mixin.
fn Tracer.check_lookup(edit self, holders: Cell, lookup: Lookup) {
  name = lookup.access.name
  if not lookup.is_assignment and @defines(@cells.values_in(holders), name) {
    if lookup.owner is :object(_) { @backlog.answered_lookups.push_back(lookup) }
    return
  }

  @look_outside([@constant(lookup.start())], lookup)
}

// Looks for a name that none of the exhibit's classes has, among the ancestors of those in some
// cells.
fn Tracer.look_outside(edit self, searched: [Cell], lookup: Lookup) {
  if lookup.owner is :object(object) { @fall_back(object, lookup) }

  // The assignment that led to a __setattr__ has already been checked against the list of calls.
  if lookup.access.name == "__setattr__" { return }
  for holders in searched {
    @cells.watch(@outside_bases(holders), :inherit_from_library(copy lookup))
  }
}

// Does what any object does with an assignment, or with a name that its classes don't define.
fn Tracer.fall_back(edit self, object: Object, lookup: Lookup) {
  (access, name) = (lookup.access, @cells.at(:nothing))
  if lookup.is_assignment {
    arguments = Arguments { positional: [name, access.cell] }
    @call_own_method(object, "__setattr__", Invocation { ..@as_invocation(access), arguments })
  } else if access.name.starts_with("__") {
    @get_from_standard(:inert, access)
  } else {
    @call_own_method(object, "__getattr__", access.as_reading())
  }
}

// Returns the ancestors of some classes that aren't the exhibit's own.
fn Tracer.outside_bases(edit self, holders: Cell) -> Cell {
  found = @cells.at(:outside_bases(holders))
  @cells.watch(holders, :find_outside_bases(found))
  found
}

fn Tracer.find_outside_bases(edit self, holder: Value, to: Cell) {
  if @pooled_bases(holder) is some(bases) { @flow(@outside_bases(bases), to) }
  if holder is :library(_)
      | :unknown
      | :listed(_, _)
      | :standard(:collect | :dict | :default_dict) {
    @cells.add(to, holder)
  }

  if holder is :standard(:namespace | :named_tuple | :make_tuple(_)) { @cells.add(to, holder) }
}

fn Tracer.inherit_from_library(edit self, base: Value, lookup: Lookup) {
  access = lookup.access
  match base {
    :listed(_, _) if access.name == "__init__" => @cells.add(access.cell, base)
    :listed(_, behind) => @cells.watch(@outside_bases(behind), :inherit_from_library(lookup))
    _ if lookup.is_assignment => @set_listed(base, access)
    _
      if lookup.owner is :object(instance)
        and @inherited_container(instance, base) is some(container) =>
          @get(:container(container), access)
    :library(_) | :unknown if is_enter(access.name) => @get_enter(base, access, lookup.owner)
    :library(_) | :unknown => @cells.add(access.cell, @library_attribute(base, access.name))
    :standard(record_class) => @inherit_from_record(record_class, lookup)
    else => {}
  }
}

// Records an instance with a class that it belongs to.
fn Tracer.adopt(edit self, ancestor: Value, instance: Object) {
  if ancestor is :object(Object { class, .. }) {
    @add_instance(@cells.at(:instances(class)), instance)
    @watch_bases(ancestor, :adopt(instance))
  }

  if @inherited_container(instance, ancestor) is some(container) {
    @cells.add(container.origin, :container(container))
  }

  if ancestor is :library(name) and @listing_of(name) is some(listing) {
    @start_if_thread(listing, instance)
  }

  if ancestor is :listed(listing, behind) {
    @cells.watch(behind, :adopt(instance))
    @start_if_thread(listing, instance)
  }
}

// If a library's base is declared to start a thread, the thread runs the instance's `run`.
fn Tracer.start_if_thread(edit self, base: Listing, instance: Object) {
  if base.role is not :thread { return }
  if @is_stand_in(instance) and @is_only_a_base(instance.class) { return }

  site = instance.site else panic("only an instance is adopted")
  @mark_applied(base)
  @call_method(:object(instance), "run", Invocation { ..@from_nowhere(site), caller: :new_thread })
}
