// The exhibit's own enums. Each member is an instance, which is made where it's assigned.
part of tracer

fn Tracer.is_enum(edit self, class: ClassId) -> Bool { @inherits_from(class, :enum) }

// Returns a class's __members__, which is empty unless it's an enum.
fn Tracer.enum_members(edit self, class: ClassId) -> Container {
  Container { origin: @field(class_value(class), "__members__"), is_dict: true }
}

// Does an assignment in a class's body. An enum makes a member of anything but a method.
fn Tracer.define_member(edit self, class: ClassId, assignment: Access, to: Cell) {
  values = @cells.values_in(assignment.cell)
  if not @is_enum(class) or values.any(value => @is_descriptor(value)) {
    return @flow(assignment.cell, to)
  }

  members = @new_container(@enum_members(class).origin, is_dict: true)
  @flow(to, @entry(members, :keyword(assignment.name)))
  is_alias = values.any(value => value is :object(other) and other.class == class)
  if is_alias { return @flow(assignment.cell, to) }

  arguments = if values.any(value => @is_tuple(value)) {
    Arguments { spread: [assignment.cell] }
  } else {
    Arguments { positional: [assignment.cell] }
  }

  @construct(class, Invocation { ..@as_invocation(assignment), arguments })
  member = Object { class, site: assignment.site }
  @add_instance(to, member)
  @flow(assignment.cell, @field(:object(member), "_value_"))
  @flow(@field(:object(member), "_value_"), @field(:object(member), "value"))

  // In `class Mode(tuple, Enum)`, a member has its value's items.
  if @inherits_from(class, :collect) { @flow(assignment.cell, to) }
}

fn Tracer.is_descriptor(edit self, value: Value) -> Bool {
  if value is :object(Object { class, site: some(_) }) {
    return @defines([class_value(class)], "__get__")
  }

  value is :function(_) | :descriptor(_, _) | :crossing(_, _, _)
}

fn Tracer.is_tuple(edit self, value: Value) -> Bool {
  match value {
    :record(record) => record.class is not none
    :container(container) => @cells.values_in(@cells.at(:entries(container)))
      .any(entry => entry is :entry(some(:position(_)), _))
    else => false
  }
}

// Does Mode["HOT"], a loop over Mode, or Sensor[float].
fn Tracer.get_class_item(edit self, class: ClassId, key: Selector?, to: Cell) {
  if not @is_enum(class) { @cells.add(to, class_value(class)) }
  name: Selector? = if key is some(:keyword(_)) { key } else { none }
  @each_entry(@enum_members(class), :read(name, to))
}
