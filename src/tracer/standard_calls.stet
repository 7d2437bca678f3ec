// What a call of each of standard.stet's functions does.
part of tracer

// `listed_as` is the name of a container's class, if a line spells it out.
fn Tracer.call_standard(
  edit self,
  function: Standard,
  invocation: Invocation,
  listed_as: Str? = none,
) {
  if not function.takes_listing() { return @do_standard(function, invocation, listed_as) }

  // This starts the thread, makes the handoff or records the screen update, if a line fits.
  is_moved = @cross_boundary(listed_as, invocation) is not none

  // A call whose work has moved doesn't store or run it too. But `with` still gets its object, and
  // a container is still made, for other calls to fill.
  if not is_moved or function is :enter(_) {
    @do_standard(function, invocation, listed_as)
  } else if function.makes_container() {
    _ = @new_container(invocation.result, is_dict: function is not :collect, class: listed_as)
  }
}

// Whether the lines that fit a call are applied at once. The first two neither call their arguments
// nor draw, so `*.clear` doesn't reserve a list's. A dataclass applies its lines as it fills its
// fields.
fn Standard.takes_listing(self) -> Bool { self is not :inert | :bytes | :fill_fields(_) }

fn Tracer.do_standard(edit self, function: Standard, invocation: Invocation, listed_as: Str?) {
  // Work stays with its caller, as `call` claims. Saying so here too keeps that proof quick.
  claim before Cells<Location, Value, Use>.watch(_, _, next) {
    may_follow(invocation.caller, next)
      or (function is :map | :filter and next.caller() is :drawer(_))
  }

  // This loops over what's spread, as the caller does whatever the function is.
  positional = @positional(invocation)
  result = invocation.result
  match function {
    :partial => @make_partial(invocation)
    :describe(kind) => @describe(kind, invocation.argument(0), result)
    :property => @make_property(invocation)
    :dataclass_field => @make_default(invocation)
    :collect => @fill(@new_container(result, class: listed_as), invocation)
    :chain | :endless | :iter => @make_iterator(function, invocation, positional)
    :bytes => for cell in positional { @drain(cell, invocation, @cells.at(:discarded)) }
    :dict => @fill(@new_container(result, is_dict: true, class: listed_as), invocation)
    :default_dict => @make_default_dict(invocation, listed_as)
    :from_keys => @make_from_keys(invocation)
    :flatten => @flatten(invocation)
    :sum => @sum(invocation)
    :method_of_first(name) =>
      @cells.watch(@argument(invocation, 0) else return, :operate(name, invocation.without_first()))
    :same(position) => @flow(@argument(invocation, position) else return, result)
    :wraps => @cells.add(result, :standard(:same(0)))
    :reference => @make_reference(invocation)
    :returns(cell) => @flow(cell, result)
    :namespace => @fill_record(@new_record(Record { origin: result }), invocation)
    :vars => @cells.watch(invocation.argument(0) else return, :get_fields(result))
    :named_tuple => @define_tuple_class(invocation)
    :make_tuple(class) => @fill_record(@new_tuple(class, invocation), invocation)
    :replace(class, fields) => @fill_tuple(@new_tuple(class, invocation), invocation, fields)
    :make_from_row(class) => @make_from_row(class, invocation)
    :allocate =>
      @cells.watch(@argument(invocation, 0) else return, :allocate(invocation.site, result))
    :initialize => @initialize(invocation)
    :fill_fields(class) => @initialize_dataclass(class, invocation)
    :pick | :extreme => @pick(invocation, positional, is_extreme: function is :extreme)
    :enumerate | :zip => @zip(invocation, is_counted: function is :enumerate)
    :map | :filter => @map_or_filter(invocation, is_filter: function is :filter)
    :enter(object) => @flow(invocation.argument(0) else object, result)
    :sleep => @mark_blocking(invocation.caller)
    :opaque => @cells.add(result, :unknown)
    :enum | :inert => {}
  }
}

// Calls a function that was passed to `carrier`, such as a sort key.
fn Tracer.call_back(
  edit self,
  function: Cell?,
  carrier: Invocation,
  positional: [Cell],
  result: Cell,
) {
  invocation = Invocation {
    caller: carrier.caller,
    site: carrier.site,
    arguments: Arguments { positional },
    result,
  }

  if function is some(cell) { @cells.watch(cell, :call(invocation)) }
}

fn Tracer.make_partial(edit self, invocation: Invocation) {
  target = @argument(invocation, 0) else return
  @cells.add(invocation.result, :partial(target, invocation.arguments, invocation.shift - 1))
}

// A frame collects what all its calls pass, so the two sets of arguments can go in separate calls.
fn Tracer.call_partial(
  edit self,
  target: Cell,
  arguments: Arguments,
  shift: Int,
  invocation: Invocation,
) {
  @call_or_guess(target, Invocation { ..invocation, arguments, shift })

  // After a spread, the later arguments' positions aren't known.
  if not arguments.spread.is_empty() {
    unplaced = @new_container(@cells.at(:unplaced(invocation.site, invocation.result)))
    for cell in @positional(invocation) { @flow(cell, @entry(unplaced)) }
    rest = Arguments { named: invocation.arguments.named, spread: [unplaced.origin] }
    @call_or_guess(target, Invocation { ..invocation, arguments: rest, shift: 0 })
    return @call_or_guess(target, Invocation {
      ..invocation,
      arguments: Arguments { spread: invocation.arguments.spread },  // These may have keywords.
      shift: 0,
    })
  }

  // Without the bound, `f = partial(f, x)` would push the later arguments along forever.
  later = min(invocation.shift + shift + arguments.positional.size, @survey.most_arguments)
  @call_or_guess(target, Invocation { ..invocation, shift: later })
}

fn Tracer.describe(edit self, kind: Descriptor, function: Cell?, result: Cell) {
  if function is some(cell) { @cells.add(result, :descriptor(kind, cell)) }
}

fn Tracer.make_property(edit self, invocation: Invocation) {
  @describe(:getter, invocation.argument(0) else invocation.named("fget"), invocation.result)
  @describe(:setter, invocation.argument(1) else invocation.named("fset"), invocation.result)
}

fn Tracer.make_reference(edit self, invocation: Invocation) {
  @cells.add(invocation.result, :standard(:returns(@argument(invocation, 0) else return)))
  @call_back(invocation.argument(1), invocation, [], @cells.at(:discarded))
}

fn Tracer.make_iterator(edit self, function: Standard, invocation: Invocation, sources: [Cell]) {
  if function is not :chain { @mark_blocking(invocation.caller) }
  items = @entry(@new_container(invocation.result))
  if function is :iter and invocation.argument(1) is not none {
    @cells.add(invocation.result, :repeater(invocation.argument(0) else return, items, none))
  } else {
    for cell in sources { @wrap(cell, invocation, items) }
  }
}

fn Tracer.make_default_dict(edit self, invocation: Invocation, listed_as: Str?) {
  dict = @new_container(invocation.result, is_dict: true, class: listed_as)
  @call_back(@argument(invocation, 0), invocation, [], @entry(dict))
  @fill(dict, invocation.without_first())
}

fn Tracer.make_from_keys(edit self, invocation: Invocation) {
  dict = @new_container(invocation.result, is_dict: true)
  keys = invocation.named("iterable") else @argument(invocation, 0) else return
  @drain(keys, invocation, @keys(dict))
  @flow(@argument(invocation, 1) else return, @entry(dict))
}

fn Tracer.flatten(edit self, invocation: Invocation) {
  rows = @cells.at(:rows_for(invocation.result))
  @wrap(@argument(invocation, 0) else return, invocation, rows)
  @wrap(rows, invocation, @entry(@new_container(invocation.result)))
}

fn Tracer.sum(edit self, invocation: Invocation) {
  rows = @cells.at(:rows_for(invocation.result))
  @cells.watch(rows, :copy_container(invocation.result, none))
  @drain(@argument(invocation, 0) else return, invocation, rows)
  @flow(@argument(invocation, 1) else return, invocation.result)
}

fn Tracer.pick(edit self, invocation: Invocation, positional: [Cell], is_extreme: Bool) {
  result = invocation.result
  choices = Container { origin: result }
  @fill(choices, invocation)
  @flow(@items(choices), result)
  if invocation.named("default") is some(fallback) { @flow(fallback, result) }
  @flow(@argument(invocation, 1) else return, result)
  if is_extreme {
    for cell in positional { @flow(cell, @entry(choices)) }
  }
}

// enumerate() is a zip whose tuples begin with a count.
fn Tracer.zip(edit self, invocation: Invocation, is_counted: Bool) {
  tuple = @list_of_tuples(invocation.result)
  for (selector, cell) in invocation.passed() {
    :position(position) = selector else continue
    @wrap(cell, invocation, @entry(tuple, :position(position + Int(is_counted))))
  }

  if (invocation.named("iterable") else @spread_items(invocation, none)) is some(rows) {
    @wrap(rows, invocation, @entry(tuple))
  }
}
