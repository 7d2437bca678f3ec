// Plain records: a SimpleNamespace, or a named tuple. A record keeps its fields in a dict.
part of tracer

type Record {
  origin: Cell,               // A record is known by the cell that it was first put in.
  class: TupleClass? = none,  // A namespace has none.
  is_view: Bool = false,      // This is a copy for a listed function's own body.
}

fn Tracer.fields(edit self, record: Record) -> Container {
  Container { origin: @constant(:record(record)), is_dict: true }
}

fn Tracer.new_record(edit self, record: Record) -> Record {
  @cells.add(record.origin, :record(record))
  record
}

fn Tracer.fill_record(edit self, record: Record, invocation: Invocation) {
  if record.class is some(class) { return @fill_tuple(record, invocation, class.defaults) }
  @deliver_all(invocation, :record(record))
  if invocation.argument(0) is some(mapping) {
    @cells.watch(mapping, :fill_dict(@fields(record), invocation.caller, invocation.site))
  }
}

fn Tracer.put_field(edit self, record: Record, selector: Selector?, cell: Cell) {
  if record.class is some(class) {
    @flow(cell, @entry(@fields(record), class.name_for(selector)))
    @flow(cell, @entry(@positions(record), class.position_for(selector)))
  } else if selector is not some(:position(_)) {
    @flow(cell, @entry(@fields(record), selector))
  }
}

fn Tracer.set_field(edit self, record: Record, access: Access) {
  if record.class is not none { return }  // A tuple can't be changed.
  @put_field(Record { ..record, is_view: false }, :keyword(access.name), access.cell)
}

fn Tracer.get_field(edit self, record: Record, access: Access) {
  if access.name == "__dict__" { return @cells.add(access.cell, :container(@fields(record))) }
  if @tuple_method(record, access.name) is some(method) { return @cells.add(access.cell, method) }
  @each_entry(@fields(record), :read(:keyword(access.name), access.cell))
}

// Does vars().
fn Tracer.get_fields(edit self, owner: Value, to: Cell) {
  if owner is :record(record) { @cells.add(to, :container(@fields(record))) }
}
