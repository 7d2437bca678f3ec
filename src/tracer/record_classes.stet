// The exhibit's own classes that are based on a record. Wherever an instance goes, a record goes
// with it: the instance has the methods, and the record has the fields.
part of tracer

fn Tracer.attach_record(edit self, instance: Object, class: TupleClass?) -> Record {
  @new_record(Record { origin: @cells.at(:beside(instance)), class })
}

// Gives a new instance its record, if it has one, and returns whether that's a named tuple.
fn Tracer.begin_record(edit self, instance: Object, invocation: Invocation) -> Bool {
  ancestors = @ancestors([class_value(instance.class)])
  if ancestors.has(:standard(:namespace)) { _ = @attach_record(instance, none) }
  class = @tuple_class_of(instance.class, ancestors) else return false
  record = @attach_record(instance, class)
  if not @defines([class_value(instance.class)], "__new__") { @fill_record(record, invocation) }
  true
}

fn Tracer.tuple_class_of(edit self, subclass: ClassId, ancestors: [Value]) -> TupleClass? {
  program = @program
  for ancestor in ancestors {
    if ancestor is :standard(:make_tuple(base)) { return TupleClass { ..base, subclass } }

    // A class that's directly based on typing.NamedTuple annotates its fields.
    :object(Object { class, .. }) = ancestor else continue
    definition = program.classes[class]
    bases = @cells.values_in(@global(definition.namespace.bases))
    if not bases.has(:standard(:named_tuple)) { continue }
    defaults = Container { origin: @constant(ancestor), is_dict: true }
    for name, field in definition.fields {
      @flow(@global(field.variable), @entry(defaults, :keyword(name)))
    }

    return TupleClass { names: definition.fields.keys(), defaults, subclass }
  }

  none
}

fn Tracer.inherit_from_record(edit self, base: Standard, lookup: Lookup) {
  :object(owner) = lookup.owner else return
  access = lookup.access
  if base is :namespace and access.name == "__init__" and owner.site is not none {
    @cells.add(access.cell, :method(@constant(:standard(:initialize)), owner))
  } else if @tuple_class_of(owner.class, @ancestors([lookup.start()])) is some(class) {
    @get_from_standard(:make_tuple(class), access)
  } else {
    @get_from_standard(base, access)
  }
}

// Does a namespace's __init__ or a named tuple's __new__, for a subclass. Its own __new__ was given
// the instance in place of the class.
fn Tracer.initialize(edit self, invocation: Invocation) {
  (instance, rest) = @split_receiver(invocation) else return
  @cells.watch(instance, :fill_record(rest))
  @flow(instance, invocation.result)
}

fn Tracer.fill_if_record(edit self, receiver: Value, invocation: Invocation) {
  if receiver is :record(record) { @fill_record(record, invocation) }
}
