// The scout's trace, which is only used to find the bases that `background` lines name.
//
// It differs from the real trace in the three ways below, which all keep the name of a library's
// class. The real trace mustn't keep those, or the lines would change the exhibit's own calls.
part of tracer

fn Tracer.trace_as_scout(edit self) {
  @background.is_scout = true
  @trace_all()
}

// Returns as much of a library's name as the lines need. For `*.Reader.on_line`, that's its end.
fn Tracer.scouted_name(self, name: Str) -> Text? {
  if not @background.is_scout { return none }
  if @background.lines.any(line => line.mentions(name)) { return name }
  endings = @background.lines.filter_map(line => line.mentioned_ending(name))
  endings.max_by(ending => ending.size)
}

// `*.Reader.on_line` has to fit the base `serial.Reader`, though no line has kept serial's name.
fn Tracer.attribute_of_unnamed(self, attribute: Str) -> Value {
  if @background.is_scout { @library(".{attribute}") } else { :unknown }
}

// Whether `name[int]` is taken for the class itself, and not for an item. The real trace only does
// that for standard classes, but a line has to fit a base that's written as `serial.Reader[int]`.
fn Tracer.may_be_generic(self, name: Str) -> Bool {
  @background.is_scout or standard_named(name) is not none
}
