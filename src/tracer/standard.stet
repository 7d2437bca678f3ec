// The functions of Python's standard library that move values about in a way that matters here.
part of tracer

type Standard =
  | partial
  | describe(Descriptor)
  | property
  | dataclass_field
  | collect  // It makes a container of its arguments' items.
  | chain    // The same, but it's an iterator.
  | endless  // The same again, and a loop over it may never end.
  | iter     // It's endless, or with a sentinel it makes a repeater.
  | bytes    // It uses up an iterator, and is otherwise inert.
  | dict
  | default_dict
  | namespace
  | vars
  | named_tuple
  | make_tuple(TupleClass)  // The class that namedtuple() returns.
  | make_from_row(TupleClass)
  | initialize
  | replace(TupleClass, fields: Container)
  | pick  // It returns one of its argument's items.
  | enumerate
  | zip
  | sleep
  | enter(Text)  // The __enter__ of a library's object, which is taken to return that object.
  | map
  | filter
  | opaque  // It returns a library's object, and doesn't call its arguments.
  | inert   // It returns nothing of interest, and doesn't call its arguments.

table standard_named(name: Str) -> Standard? {
  "functools.partial"                      => :partial
  "functools.wraps" or "functools.update_wrapper" or "builtins.open" => :opaque
  "builtins.staticmethod"                  => :describe(:static_method)
  "builtins.classmethod"                   => :describe(:class_method)
  "builtins.property" or "functools.cached_property" => :property
  "builtins.list" or "builtins.tuple" or "builtins.set" or "builtins.frozenset" => :collect
  "builtins.sorted" or "builtins.reversed" => :collect
  "builtins.sum" or "builtins.any" or "builtins.all" => :collect
  "queue.Queue" or "queue.SimpleQueue" or "asyncio.Queue" => :collect
  "queue.LifoQueue" or "queue.PriorityQueue" or "collections.deque" => :collect
  "weakref.WeakSet"                        => :collect
  "itertools.chain"                        => :chain
  "itertools.cycle"                        => :endless
  "builtins.iter"                          => :iter
  "builtins.bytes" or "builtins.bytearray" => :bytes
  "builtins.dict" or "collections.OrderedDict" => :dict
  "collections.defaultdict"                => :default_dict
  "types.SimpleNamespace"                  => :namespace
  "collections.namedtuple" or "typing.NamedTuple" => :named_tuple
  "builtins.vars"                          => :vars
  "builtins.next" or "builtins.min" or "builtins.max" or "random.choice" => :pick
  "builtins.enumerate"                     => :enumerate
  "dataclasses.field"                      => :dataclass_field
  "time.sleep"                             => :sleep
  "builtins.zip"                           => :zip
  "builtins.map"                           => :map
  "builtins.filter"                        => :filter
  _                                        => if name.starts_with("builtins.") { :inert } else { none }
}

const standard_modules: List<Text> = [
  "asyncio", "builtins", "collections", "dataclasses", "functools", "itertools", "queue", "random",
  "time", "types", "typing", "weakref",
]

// An import only leads to one of those functions if its module is among these.
pub proof fn standard_modules_are_complete(name: Str) {
  claim if standard_named(name) is not none {
    standard_modules.any(module => name.starts_with(module.bytes + "."))
  }
}

fn Tracer.call_standard(edit self, function: Standard, invocation: Invocation) {
  if function is not :inert | :bytes and @cross_boundary(none, invocation) is not none { return }
  exhaust = Use.run_repeater(invocation.caller, invocation.site)
  (positional, result) = (@positional(invocation), invocation.result)
  match function {
    :partial => {
      target = @argument(invocation, 0) else return
      @cells.add(result, :partial(target, invocation.arguments, invocation.shift - 1))
    }
    :describe(kind) => @describe(kind, invocation.argument(0), result)
    :property => {
      @describe(:getter, invocation.argument(0), result)
      @describe(:setter, invocation.argument(1), result)
    }
    :dataclass_field => for (name, cell) in invocation.arguments.named {
      if name == "default" { @flow(cell, result) }
      if name == "default_factory" { @call_back(cell, invocation, [], result) }
    }
    :collect => @fill(@new_container(result), invocation)
    :chain | :endless | :iter => {
      if function is not :chain { @mark_blocking(invocation.caller) }
      items = @entry(@new_container(result))
      if function is :iter and invocation.argument(1) is not none {
        @cells.add(result, :repeater(invocation.argument(0) else return, items))
      } else {
        for cell in positional { @wrap(cell, invocation, items) }
      }
    }
    :bytes => for (_, cell) in invocation.passed() { @cells.watch(cell, exhaust) }
    :dict => @fill(@new_container(result, is_dict: true), invocation)
    :default_dict => {
      entry = @entry(@new_container(result, is_dict: true))
      @call_back(invocation.argument(0), invocation, [], entry)
    }
    :namespace => @fill_record(@new_record(Record { origin: result }), invocation)
    :vars => @cells.watch(invocation.argument(0) else return, :get_fields(result))
    :named_tuple => @define_tuple_class(invocation)
    :make_tuple(class) => @fill_record(@new_tuple(class, invocation), invocation)
    :replace(class, fields) => @fill_tuple(@new_tuple(class, invocation), invocation, fields)
    :make_from_row(class) => @make_from_row(class, invocation)
    :initialize => @initialize(invocation)
    :pick => {
      choices = Container { origin: result }
      @fill(choices, invocation)
      @flow(@items(choices), result)
    }
    :enumerate | :zip => {
      tuple = @list_of_tuples(result)
      for (selector, cell) in invocation.passed() {
        :position(position) = selector else continue
        @wrap(cell, invocation, @entry(tuple, :position(position + Int(function is :enumerate))))
      }

      if @spread_items(invocation, none) is some(rows) { @wrap(rows, invocation, @entry(tuple)) }
    }
    :map | :filter => {
      (items, output) = (@cells.at(:iterator_for(result)), @entry(@new_container(result)))
      if invocation.argument(1) is some(input) { @wrap(input, invocation, items) }
      if function is :filter { @flow(items, output) }
      @call_back(invocation.argument(0), invocation, [items], output)
    }
    :enter(name) => @cells.add(result, :library_result(name))
    :sleep => @mark_blocking(invocation.caller)
    :opaque => @cells.add(result, :unknown)
    :inert => {}
  }
}

// Calls a function that was passed to `carrier`, such as a sort key.
fn Tracer.call_back(
  edit self,
  function: Cell?,
  carrier: Invocation,
  positional: [Cell],
  result: Cell,
) {
  invocation = Invocation {
    caller: carrier.caller,
    site: carrier.site,
    arguments: Arguments { positional },
    result,
  }

  if function is some(cell) { @cells.watch(cell, :call(invocation)) }
}

fn Tracer.describe(edit self, kind: Descriptor, function: Cell?, result: Cell) {
  if function is some(cell) { @cells.add(result, :descriptor(kind, cell)) }
}

// A frame collects what all its calls pass, so the two sets of arguments can go in separate calls.
fn Tracer.call_partial(
  edit self,
  target: Cell,
  arguments: Arguments,
  shift: Int,
  invocation: Invocation,
) {
  @call_or_guess(target, Invocation { ..invocation, arguments, shift })

  // After a spread, the later arguments' positions aren't known.
  if not arguments.spread.is_empty() {
    unplaced = @new_container(@cells.at(:unplaced(invocation.site, invocation.result)))
    for cell in @positional(invocation) { @flow(cell, @entry(unplaced)) }
    spread = Arguments { spread: [unplaced.origin] }
    @call_or_guess(target, Invocation { ..invocation, arguments: spread, shift: 0 })
  }

  // Without the bound, `f = partial(f, x)` would push the later arguments along forever.
  later = min(invocation.shift + shift + arguments.positional.size, @survey.most_arguments)
  @call_or_guess(target, Invocation { ..invocation, shift: later })
}
