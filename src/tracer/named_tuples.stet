// Named tuples: records whose fields also have positions, and so are kept in a tuple as well.
part of tracer

// If the names aren't written out in the source, any position may be any name. `defaults` is a
// dict.
type TupleClass { names: List<Text>?, defaults: Container, subclass: ClassId? = none }

// A namespace has nothing in this.
fn Tracer.positions(edit self, record: Record) -> Container {
  Container { origin: @constant(:record(record)) }
}

// A span says more than a key does, but it needs the tuple's size.
fn Tracer.read_positions(edit self, record: Record, key: Selector?, span: Span?, to: Cell) {
  positions = @positions(record)
  (some(taken), some(size)) =
    (span, record.class?.names?.size) else return @each_entry(positions, :read(key, to))

  (start, stop) = (counted_forward(taken.start, size), counted_forward(taken.stop else size, size))
  for at in 0..size {
    if start <= at < stop { @each_entry(positions, :read(:position(at), to)) }
  }
}

fn counted_forward(index: Int, size: Size) -> Int {
  if index < 0 { index + size } else { index }
}

// Finds what a pattern such as `case Alarm(_, job)` takes from a named tuple or a dataclass.
fn Tracer.get_tuple_field(edit self, subject: Value, to: Cell, position: Size) {
  if subject is :record(record) {
    @read_positions(record, :position(position), none, to)
  } else if subject is :object(instance) {
    @flow(@cells.at(:field_at(instance, position)), to)
  }
}

fn Tracer.define_tuple_class(edit self, invocation: Invocation) {
  program = @program
  shape: read python.TupleShape? = program.tuple_shapes.get(invocation.site)
  defaults = Container { origin: invocation.result, is_dict: true }
  @cells.add(invocation.result, :standard(:make_tuple(TupleClass {
    names: shape?.names,
    defaults,
  })))

  given = invocation.named("defaults") else return
  if shape is some(known) and known.default_count is some(count) {
    for at, name in known.names.last_items(count) {
      @drain(given, invocation, @entry(defaults, :keyword(name)), :position(at))
    }
  } else {
    @drain(given, invocation, @entry(defaults))
  }
}

fn Tracer.new_tuple(edit self, class: TupleClass, invocation: Invocation) -> Record {
  subclass = class.subclass else return @new_record(Record { origin: invocation.result, class })
  @attach_record(@new_instance(subclass, invocation), class)
}

// The fields that a call doesn't give come from the dict `others`.
fn Tracer.fill_tuple(edit self, record: Record, invocation: Invocation, others: Container) {
  @deliver_all(invocation, :record(record))
  names = record.class?.names else return @put_field(record, none, @items(others))
  given = invocation.passed().map(((selector, _)) => selector)
  for at, name in names {
    if given.has(:position(at)) or given.has(:keyword(name)) { continue }
    @put_field(record, :position(at), @entry(others, :keyword(name)))
    @put_field(record, :position(at), @entry(others))
  }
}

// Does a named tuple's _make.
fn Tracer.make_from_row(edit self, class: TupleClass, invocation: Invocation) {
  record = @new_tuple(class, invocation)
  row = invocation.argument(0) else return
  keys: List<Selector?> = match class.names {
    some(names) => List.filled_by(names.size, at => Selector.position(at))
    none => [none]
  }

  for key in keys {
    @drain(row, invocation, @entry(@fields(record), class.name_for(key)), key)
    @drain(row, invocation, @entry(@positions(record), key), key)
  }
}

// These two give a field's key in a record's dict and in its tuple, if they're known.
fn TupleClass.name_for(self, field: Selector?) -> Selector? {
  some(:position(at)) = field else return field
  :keyword(try @names?.get(at))
}

fn TupleClass.position_for(self, field: Selector?) -> Selector? {
  some(:keyword(name)) = field else return field
  :position(try @names?.find(name))
}

fn Tracer.tuple_method(edit self, record: Record, name: Str) -> Value? {
  class = try record.class
  match name {
    "_replace" => :standard(:replace(class, @fields(record)))
    "_asdict" => :container_method(@fields(record), :duplicate)
    "_make" => :standard(:make_from_row(class))
    "__class__" => :standard(:make_tuple(class))
    else => none
  }
}
