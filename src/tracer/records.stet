// Plain records, such as a SimpleNamespace. A record keeps its fields in a dict.
part of tracer

// A record is known by the cell that it was first put in. If it hides work, it's the view of that
// record that a declared function's own body gets.
type Record { origin: Cell, hides_work: Bool = false }

fn Tracer.fields(edit self, record: Record) -> Container {
  Container { origin: @constant(:record(record)), is_dict: true }
}

fn Tracer.new_record(edit self, record: Record) -> Record {
  @cells.add(record.origin, :record(record))
  record
}

fn Tracer.fill_record(edit self, record: Record, invocation: Invocation) {
  @deliver_all(invocation, :record(record))
  if invocation.argument(0) is some(mapping) {
    @cells.watch(mapping, :fill_dict(@fields(record), invocation.caller, invocation.site))
  }
}

fn Tracer.put_field(edit self, record: Record, selector: Selector?, cell: Cell) {
  if selector is some(:position(_)) { return }
  @flow(cell, @entry(@fields(Record { ..record, hides_work: false }), selector))
}

fn Tracer.get_field(edit self, record: Record, access: Access) {
  if access.name == "__dict__" { return @cells.add(access.cell, :container(@fields(record))) }
  @each_entry(@fields(record), :read(:keyword(access.name), access.cell))
}

fn Tracer.record_without_work(edit self, record: Record) -> Record {
  view = Record { ..record, hides_work: true }
  if not record.hides_work {
    @each_entry(@fields(record), :copy_without_work(@fields(view)))
  }

  view
}
