// Reading and assigning attributes.
part of tracer

// `cell` gets the value that's read, or has the one that's assigned.
type Access { caller: Caller, site: SiteId, name: Text, cell: Cell }

// Only the names that matter are kept, or a loop such as `node = node.next` would make names
// forever.
fn Tracer.library(self, name: Str) -> Value {
  if standard_modules.has(name) or @declarations.any(declaration => declaration.mentions(name)) {
    :library(name)
  } else if standard_named(name) is some(function) {
    :standard(function)
  } else {
    :unknown
  }
}

fn Tracer.get(edit self, owner: Value, access: Access) {
  match owner {
    :module(name) => {
      inner = if name.is_empty() { copy access.name } else { "{name}.{access.name}" }
      if @program.modules.has(inner) { @cells.add(access.cell, :module(inner)) }
    }
    :object(receiver) => @look_up(Lookup { receiver, access })
    :descriptor(_, _) => {
      @cells.add(
        access.cell,
        :standard(:describe(if access.name == "setter" { :setter } else { :getter })),
      )
    }
    :library(name) | :library_result(name) =>
      @cells.add(access.cell, @library("{name}.{access.name}"))
    :unknown => @cells.add(access.cell, :unknown)
    else => {}
  }

  // A class's own fields are its members, which the lookup has bound.
  if owner is not :object(Object { site: none, .. }) {
    @flow(@field(owner, access.name), access.cell)
  }
}

fn Tracer.set(edit self, owner: Value, access: Access) {
  match owner {
    :library(name) | :library_result(name) =>
      @assign_declared(@declaration_of("{name}.{access.name}="), access)
    :object(receiver) => @look_up(Lookup { receiver, access, is_assignment: true })
    else => {}
  }

  @flow(access.cell, @field(owner, access.name))
}

fn Tracer.as_invocation(edit self, assignment: Access) -> Invocation {
  Invocation {
    caller: assignment.caller,
    site: assignment.site,
    arguments: Arguments { positional: [assignment.cell] },
    result: @cells.at(:discarded),
  }
}

fn namespace_of(program: Program, owner: Value) -> read python.Namespace? {
  from program

  match owner {
    :module(name) => program.modules[name]
    :object(Object { class, site: none }) => program.classes[class].namespace
    else => none
  }
}

fn Tracer.field(edit self, owner: Value, name: Str) -> Cell {
  if namespace_of(@program, owner)?.members.get(name) is some(variable) { return @global(variable) }

  // Libraries' objects can't be told apart, so what's stored on one may be read from any.
  holder = if owner is :library(_) | :library_result(_) { Value.unknown } else { owner }
  @cells.at(:field(holder, name))
}
