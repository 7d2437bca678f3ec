// Reading and assigning attributes.
part of tracer

// `cell` gets the value that's read, or has the one that's assigned.
type Access {
  caller: Caller,
  site: SiteId,
  name: Text,
  cell: Cell,
  span: Span? = none,
  // The lines that fit the way that an assignment was written, if any do.
  listing: Listing? = none,
}

fn Access.of(caller: Caller, attribute: python.Attribute, cell: Cell) -> Access {
  Access { caller, site: attribute.site, name: attribute.name, cell }
}

fn Access.as_reading(self) -> Invocation {
  Invocation { caller: @caller, site: @site, result: @cell }
}

// Only the names that matter are kept, or a loop such as `node = node.next` would make names
// forever.
fn Tracer.library(self, name: Str) -> Value {
  if standard_modules.has(name)
      or leads_to_logging(name)
      or is_logging_call(name)
      or @is_listed(name) {
    :library(name)
  } else if @scouted_name(name) is some(kept) {
    :library(kept)
  } else if standard_named(name) is some(function) {
    :standard(function)
  } else {
    :unknown
  }
}

fn Tracer.is_listed(self, name: Str) -> Bool {
  @call_lines.any(declaration => declaration.mentions(name))
}

fn Tracer.names_library(self, name: Str) -> Bool {
  @is_listed(name) or @background.lines.any(line => line.mentions(name))
}

fn Tracer.library_attribute(self, owner: Value, attribute: Str) -> Value {
  match owner {
    :library(_) if attribute == "__init__" => owner
    :library(name) | :library_result(name) => @library("{name}.{attribute}")
    else => @attribute_of_unnamed(attribute)
  }
}

fn is_enter(attribute: Str) -> Bool { attribute is "__enter__" | "__aenter__" }

// Reads the __enter__ of a library's class or variable, to which any lines that fit still apply.
fn Tracer.get_enter(edit self, owner: Value, access: Access, entered: Value) {
  enter = Value.standard(:enter(@constant(entered)))
  if @library_attribute(owner, access.name) is :library(name)
      and @listing_of(name) is some(listing) {
    @cells.add(access.cell, :listed(listing, @constant(enter)))
  } else {
    @cells.add(access.cell, enter)
  }
}

// A line that fits a class fits the calls of its __init__ too.
fn Tracer.get_listed_initializer(edit self, listing: Listing, class: Cell, access: Access) {
  initializer = @cells.at(:initializer_of(class))
  @cells.add(access.cell, :listed(listing, initializer))
  @cells.watch(class, :get(Access { ..access, cell: initializer }))
}

fn Tracer.add_module(edit self, cell: Cell, name: Str) {
  @cells.add(cell, :module(name))
  if @program.aliases.get(name) is some(behind) { @cells.add(cell, :module(behind)) }
}

fn Tracer.get(edit self, owner: Value, access: Access) {
  match owner {
    :module(name) => {
      inner = if name.is_empty() { copy access.name } else { "{name}.{access.name}" }
      if @program.modules.has(inner) { @add_module(access.cell, inner) }
      @look_up(Lookup { owner, access })
    }
    :object(object) if access.name == "__class__" =>
      @cells.add(access.cell, class_value(object.class))
    :object(object) if @is_left_to_subclasses(object, access.name) =>
      @cells.add(access.cell, :absent)
    :object(_) => @look_up(Lookup { owner, access })
    :absent => return @cells.add(access.cell, owner)
    :started(_, _) if access.name == "__call__" => return @cells.add(access.cell, owner)
    :listed(listing, class) if access.name == "__init__" =>
      return @get_listed_initializer(listing, class, access)
    // Its methods, such as send, all resume it.
    :paused(_) | :started(_, _) => @cells.add(access.cell, owner)
    :repeater(_, _, _) if access.name is "__next__" | "send" => @cells.add(access.cell, owner)
    :super(class, receiver) =>
      @look_up_above(class, Lookup { owner: :object(receiver), access, above: class })
    :container(_) if access.name == "fromkeys" => @get_from_standard(:dict, access)
    :container(container) => @get_from_container(container, access)
    :record(record) => return @get_field(record, access)
    :standard(function) => @get_from_standard(function, access)
    :descriptor(kind, function) => match (kind, access.name[..]) {
      (:getter, "fget") | (:setter, "fset") | (_, "__func__") => @flow(function, access.cell)
      // These make a property that has the old one's parts too. `del` counts as reading.
      (_, "getter" | "setter" | "deleter") => {
        added: Descriptor = if access.name == "setter" { :setter } else { :getter }
        @cells.add(access.cell, :standard(:describe(added)))
        @cells.add(access.cell, :standard(:returns(@constant(owner))))
      }
      else => {}
    }
    // In Timer.__init__(self, 1, show), self isn't one of the class's arguments.
    :library(_) | :unknown if access.name == "__init__" =>
      @cells.add(access.cell, :partial(@constant(owner), Arguments {}, -1))
    :library(name)
      if access.name == "fromkeys"
        and standard_named(name) is some(:dict)
        and @listing_of("{name}.fromkeys") is none => @get_from_standard(:dict, access)
    :library_result(_) | :unknown if is_enter(access.name) =>
      @cells.add(access.cell, :standard(:enter(@constant(owner))))
    :library(_) if is_enter(access.name) => {
      method = @library_attribute(owner, access.name)
      @get_enter(
        owner,
        access,
        if method is :library(name) { :library_result(name) } else { :unknown },
      )
    }
    :library(_) | :library_result(_) | :unknown =>
      @cells.add(access.cell, @library_attribute(owner, access.name))
    else => {}
  }

  // The lookup has already found the fields of a class or a module.
  if namespace_of(@program, owner) is none { @flow(@field(owner, access.name), access.cell) }
}

fn Tracer.set(edit self, owner: Value, access: Access) {
  if owner is :record(record) { return @set_field(record, access) }
  if owner is :object(_) { @look_up(Lookup { owner, access, is_assignment: true }) }
  if owner is :object(Object { class, site: none }) {
    @background.assigned_members.get_or_insert(class, Set()).add(access.name)
  }

  @set_listed(owner, access)
  @flow(access.cell, @field(owner, access.name))
}

fn Tracer.set_listed(edit self, owner: Value, access: Access) {
  if owner is :library(name)
      | :library_result(name)
      | :container(Container { class: some(name), .. }) {
    listing = stronger(@listing_of("{name}.{access.name}="), access.listing)
    @assign_listed(Access { ..access, listing })
  }
}

fn Tracer.as_invocation(edit self, assignment: Access) -> Invocation {
  Invocation {
    caller: assignment.caller,
    site: assignment.site,
    arguments: Arguments { positional: [assignment.cell] },
    result: @cells.at(:discarded),
    listing: assignment.listing,
  }
}

fn namespace_of(program: Program, owner: Value) -> read python.Namespace? {
  from program

  match owner {
    :module(name) => program.modules[name]
    :object(Object { class, site: none }) => program.classes[class].namespace
    else => none
  }
}

fn Tracer.field(edit self, owner: Value, name: Str) -> Cell {
  if namespace_of(@program, owner)?.members.get(name) is some(variable) { return @global(variable) }

  // Libraries' objects can't be told apart, so what's stored on one may be read from any.
  holder = if owner is :library(_) | :library_result(_) { Value.unknown } else { owner }
  @cells.at(:field(holder, name))
}
