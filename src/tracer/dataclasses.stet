// The __init__ that Python writes for a dataclass.
part of tracer

// Returns the fields that a class has or inherits, in the order that its __init__ has them.
fn Tracer.fields_of(edit self, class: ClassId) -> Map<Text, python.Field> {
  program = @program
  var fields = Map<Text, python.Field>()
  order = @combined_order(class)
  ancestors = if order.is_empty() { @ancestors([class_value(class)]) } else { order }
  for ancestor in reverse ancestors {
    :object(base) = ancestor else continue
    if program.classes[class].is_dataclass and not program.classes[base.class].is_dataclass {
      continue
    }

    for name, field in program.classes[base.class].fields { fields[name] = field }
  }

  fields
}

// Does dataclasses.field().
fn Tracer.make_default(edit self, invocation: Invocation) {
  for (name, cell) in invocation.arguments.named {
    if name == "default" { @flow(cell, invocation.result) }
    if name == "default_factory" { @call_back(cell, invocation, [], invocation.result) }
  }
}

fn Tracer.initialize_dataclass(edit self, class: ClassId, invocation: Invocation) {
  (instance, rest) = @split_receiver(invocation) else return
  @cells.watch(instance, :fill_fields(class, rest))
}

fn Tracer.fill_fields_later(edit self, receiver: Value, class: ClassId, invocation: Invocation) {
  if receiver is :object(instance) { @backlog.unfilled.push_back((class, instance, invocation)) }
}

// Runs the __init__ of `class`, which is the instance's own or one of its ancestors.
fn Tracer.fill_fields(edit self, class: ClassId, instance: Object, invocation: Invocation) {
  var positional = List<Text>(), named = List<Text>(), passed_on = List<Cell>()
  for name, field in @fields_of(class) {
    if field.passing is :not_passed { continue }
    cell = @field(:object(instance), name)
    @flow(@global(field.variable), cell)  // A default isn't bound as a method is.
    named.push(name)
    if field.is_init_var { passed_on.push(cell) }
    if field.passing is :positional {
      @flow(cell, @cells.at(:field_at(instance, positional.size)))
      positional.push(name)
    }
  }

  listing = @cross_boundary(none, invocation)
  @deliver_all(invocation, :fields(instance, positional, named, listing, invocation.site))
  @call_own_method(instance, "__post_init__", Invocation {
    ..@from_nowhere(invocation.site),
    caller: invocation.caller,
    arguments: Arguments { positional: passed_on },
  })
}
