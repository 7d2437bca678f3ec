// Finding a member in a class's bases. A module inherits from its star imports in the same way.
//
// Each base is searched, and not just the first that has the name. That finds a little more than
// Python would, and so covers the mixins that reach each other by super().
part of tracer

// A search for an attribute of `owner`, which is an object or a module.
type Lookup { owner: Value, access: Access, is_assignment: Bool = false }

fn class_value(class: ClassId) -> Value { :object(Object { class }) }

// The class or the module where the search begins.
fn Lookup.start(self) -> Value {
  if @owner is :object(object) { class_value(object.class) } else { @owner }
}

fn Tracer.bases_of(edit self, holder: Value) -> Cell? {
  bases = try namespace_of(@program, holder)?.bases
  @global(bases)
}

fn Tracer.watch_bases(edit self, holder: Value, use: Use) {
  if @bases_of(holder) is some(bases) { @cells.watch(bases, use) }
}

fn Tracer.look_up(edit self, lookup: Lookup) {
  @inherit(lookup.start(), lookup)
  @unchecked_lookups.push_back((@constant(lookup.start()), lookup))
}

fn Tracer.look_up_above(edit self, class: ClassId, lookup: Lookup) {
  bases = @global(@program.classes[class].namespace.bases)
  @cells.watch(bases, :inherit(lookup))
  @unchecked_lookups.push_back((bases, lookup))
}

fn Tracer.inherit(edit self, holder: Value, lookup: Lookup) {
  is_member = namespace_of(@program, holder)?.members.has(lookup.access.name) else return
  @cells.watch(@field(holder, lookup.access.name), :bind(lookup))
  if not is_member { @watch_bases(holder, :inherit(lookup)) }
}

// A library's base may have any name, so it's only asked for those that the exhibit doesn't define.
fn Tracer.check_lookup(edit self, searched: Cell, lookup: Lookup) {
  if lookup.is_assignment or not @defines(@cells.values_in(searched), lookup.access.name) {
    @inherit_from_library(lookup.start(), lookup)
  }
}

fn Tracer.inherit_from_library(edit self, holder: Value, lookup: Lookup) {
  match holder {
    :library(_) | :unknown if lookup.is_assignment => @set_declared(holder, lookup.access)
    :library(_) | :unknown =>
      @cells.add(lookup.access.cell, @library_attribute(holder, lookup.access.name))
    :standard(:collect | :dict) if not lookup.is_assignment => {
      @get(:container(Container { origin: @constant(lookup.owner) }), lookup.access)
    }
    :declared(_, _) if lookup.access.name == "__init__" => @cells.add(lookup.access.cell, holder)
    :declared(_, behind) => @cells.watch(behind, :inherit_from_library(lookup))
    else => @watch_bases(holder, :inherit_from_library(lookup))
  }
}

// Returns some classes or modules, followed by all that they inherit from, nearest first.
fn Tracer.ancestry(edit self, holders: [Value]) -> List<Value> {
  var found = copy holders, done: Size = 0
  while done < found.size {
    if @bases_of(found[done]) is some(bases) {
      for base in @cells.values_in(bases) { found.push_unique(base) }
    }

    done += 1
  }

  found
}

fn Tracer.defines(edit self, holders: [Value], name: Str) -> Bool {
  @ancestry(holders).any(holder => {
    namespace_of(@program, holder) is some(names)
      and (names.members.has(name) or names.own_names.has(name))
  })
}

// Records an instance with a class that it belongs to. If that's a library's class that's declared
// to start a thread, the thread runs the instance's `run`.
fn Tracer.adopt(edit self, ancestor: Value, instance: Object) {
  site = instance.site else panic("only an instance is adopted")
  if ancestor is :object(Object { class, .. }) {
    @cells.add(@cells.at(:instances(class)), :object(instance))
    @watch_bases(ancestor, :adopt(instance))
  }

  declaration: DeclarationId? = match ancestor {
    :library(name) => @declaration_of(name)
    :declared(id, behind) => {
      @cells.watch(behind, :adopt(instance))
      id
    }
    else => none
  }

  if declaration is some(id) and @declarations[id].role is :thread {
    @applied_lines.add(@declarations[id].line)
    @call_method(:object(instance), "run", Invocation {
      ..@from_nowhere(site),
      caller: :new_thread,
    })
  }
}
