// The functions of Python's standard library that move values about in a way that matters here.
part of tracer

type Standard =
  | partial
  | describe(Descriptor)
  | property
  | dataclass_field
  | collect  // It makes a container of its arguments' items.
  | chain    // The same, but it's an iterator.
  | endless  // The same again, and a loop over it may never end.
  | iter     // It's endless, or with a sentinel it makes a repeater.
  | bytes    // It uses up an iterator, and is otherwise inert.
  | dict
  | default_dict
  | from_keys
  | flatten                // It chains the items of its argument's items.
  | sum                    // The same, but at once.
  | method_of_first(Text)  // It acts as that method of its first argument.
  | same(position: Size)   // It returns that argument, or something that stands for it.
  | wraps
  | reference  // It returns a function that returns its argument.
  | returns(Cell)
  | enum
  | namespace
  | vars
  | named_tuple
  | make_tuple(TupleClass)  // The class that namedtuple() returns.
  | make_from_row(TupleClass)
  | allocate  // A built-in __new__.
  | initialize
  | fill_fields(ClassId)
  | replace(TupleClass, fields: Container)
  | pick     // It returns one of its argument's items, or the next argument.
  | extreme  // The same, or one of several arguments.
  | enumerate
  | zip
  | sleep
  | enter(Cell)  // A library's __enter__. It returns that object, unless it's passed its self.
  | map
  | filter
  | opaque  // It returns a library's object, and doesn't call its arguments.
  | inert   // It returns nothing of interest, and doesn't call its arguments.

table builtin_named(name: Str) -> Standard {
  "open"                                    => :opaque
  "staticmethod"                            => :describe(:static_method)
  "classmethod"                             => :describe(:class_method)
  "property"                                => :property
  "list" or "tuple" or "set" or "frozenset" => :collect
  "sorted" or "reversed"                    => :collect
  "any" or "all"                            => :collect
  "sum"                                     => :sum
  "iter"                                    => :iter
  "bytes" or "bytearray"                    => :bytes
  "dict"                                    => :dict
  "vars"                                    => :vars
  "next"                                    => :pick
  "min" or "max"                            => :extreme
  "enumerate"                               => :enumerate
  "zip"                                     => :zip
  "map"                                     => :map
  "filter"                                  => :filter
  _                                         => :inert
}

table standard_named(name: Str) -> Standard? {
  "collections.OrderedDict"                 => :dict
  "collections.defaultdict"                 => :default_dict
  "collections.namedtuple" or "typing.NamedTuple" => :named_tuple
  "dataclasses.field"                       => :dataclass_field
  "enum.Enum" or "enum.IntEnum" or "enum.StrEnum" or "enum.ReprEnum" => :enum
  "enum.Flag" or "enum.IntFlag"             => :enum
  "enum.property" or "functools.cached_property" => :property
  "functools.partial" or "types.MethodType" => :partial
  "functools.update_wrapper" or "functools.cache" or "copy.copy" or "copy.deepcopy" => :same(0)
  "functools.wraps"                         => :wraps
  "heapq.heapify" or "random.shuffle"       => :inert
  "heapq.heappop"                           => :method_of_first("pop")
  "heapq.heappush" or "bisect.insort"       => :method_of_first("append")
  "itertools.chain" or "itertools.islice"   => :chain
  "itertools.cycle"                         => :endless
  "itertools.zip_longest"                   => :zip
  "queue.LifoQueue" or "queue.PriorityQueue" or "collections.deque" => :collect
  "queue.Queue" or "queue.SimpleQueue" or "asyncio.Queue" => :collect
  "random.choice"                           => :pick
  "time.sleep"                              => :sleep
  "types.SimpleNamespace"                   => :namespace
  "typing.cast"                             => :same(1)
  "weakref.WeakKeyDictionary" or "weakref.WeakValueDictionary" => :dict
  "weakref.WeakSet"                         => :collect
  "weakref.proxy"                           => :same(0)
  "weakref.ref" or "weakref.WeakMethod"     => :reference
  _                                         => if name.strip_prefix("builtins.") is some(rest) { builtin_named(rest) } else { none }
}

const standard_modules: List<Text> = [
  "asyncio", "bisect", "builtins", "collections", "copy", "dataclasses", "enum", "functools",
  "heapq", "itertools", "queue", "random", "time", "types", "typing", "weakref",
]

// An import only leads to one of those functions if its module is among these.
pub proof fn standard_modules_are_complete(name: Str) {
  claim if standard_named(name) is not none {
    standard_modules.any(module => name.starts_with(module.bytes + "."))
  }
}

fn leads_to_logging(name: Str) -> Bool { name is "logging" | "logging.getLogger" }

// These only write out what they're given. They keep their names, so that the list can fit them.
fn is_logging_call(name: Str) -> Bool {
  (owner, some(method)) = name.cut_last('.') else return false
  leads_to_logging(owner)
    and method is "debug" | "info" | "warning" | "error" | "exception" | "critical" | "log"
}

// `listed_as` is the name of a container's class, if a line spells it out.
fn Tracer.call_standard(
  edit self,
  function: Standard,
  invocation: Invocation,
  listed_as: Str? = none,
) {
  // A declared dataclass still fills the fields that aren't work, and `with` gets its object.
  if function is not :inert | :bytes | :fill_fields(_)
      and @cross_boundary(listed_as, invocation) is not none
      and function is not :enter(_) {
    if function.makes_container() {
      _ = @new_container(invocation.result, is_dict: function is not :collect, class: listed_as)
    }

    return
  }

  (positional, result) = (@positional(invocation), invocation.result)
  match function {
    :partial => {
      target = @argument(invocation, 0) else return
      @cells.add(result, :partial(target, invocation.arguments, invocation.shift - 1))
    }
    :describe(kind) => @describe(kind, invocation.argument(0), result)
    :property => {
      @describe(:getter, invocation.argument(0) else invocation.named("fget"), result)
      @describe(:setter, invocation.argument(1) else invocation.named("fset"), result)
    }
    :dataclass_field => for (name, cell) in invocation.arguments.named {
      if name == "default" { @flow(cell, result) }
      if name == "default_factory" { @call_back(cell, invocation, [], result) }
    }
    :collect => @fill(@new_container(result, class: listed_as), invocation)
    :chain | :endless | :iter => {
      if function is not :chain { @mark_blocking(invocation.caller) }
      items = @entry(@new_container(result))
      if function is :iter and invocation.argument(1) is not none {
        @cells.add(result, :repeater(invocation.argument(0) else return, items, none))
      } else {
        for cell in positional { @wrap(cell, invocation, items) }
      }
    }
    :bytes => for cell in positional { @drain(cell, invocation, @cells.at(:discarded)) }
    :dict => @fill(@new_container(result, is_dict: true, class: listed_as), invocation)
    :default_dict => {
      dict = @new_container(result, is_dict: true, class: listed_as)
      @call_back(@argument(invocation, 0), invocation, [], @entry(dict))
      @fill(dict, invocation.without_first())
    }
    :from_keys => {
      dict = @new_container(result, is_dict: true)
      keys = invocation.named("iterable") else @argument(invocation, 0) else return
      @drain(keys, invocation, @keys(dict))
      @flow(@argument(invocation, 1) else return, @entry(dict))
    }
    :flatten => {
      rows = @cells.at(:rows_for(result))
      @wrap(@argument(invocation, 0) else return, invocation, rows)
      @wrap(rows, invocation, @entry(@new_container(result)))
    }
    :sum => {
      rows = @cells.at(:rows_for(result))
      @cells.watch(rows, :copy_container(result, none))
      @drain(@argument(invocation, 0) else return, invocation, rows)
      @flow(@argument(invocation, 1) else return, result)
    }
    :method_of_first(name) =>
      @cells.watch(@argument(invocation, 0) else return, :operate(name, invocation.without_first()))
    :same(position) => @flow(@argument(invocation, position) else return, result)
    :wraps => @cells.add(result, :standard(:same(0)))
    :reference => {
      @cells.add(result, :standard(:returns(@argument(invocation, 0) else return)))
      @call_back(invocation.argument(1), invocation, [], @cells.at(:discarded))
    }
    :returns(cell) => @flow(cell, result)
    :namespace => @fill_record(@new_record(Record { origin: result }), invocation)
    :vars => @cells.watch(invocation.argument(0) else return, :get_fields(result))
    :named_tuple => @define_tuple_class(invocation)
    :make_tuple(class) => @fill_record(@new_tuple(class, invocation), invocation)
    :replace(class, fields) => @fill_tuple(@new_tuple(class, invocation), invocation, fields)
    :make_from_row(class) => @make_from_row(class, invocation)
    :allocate =>
      @cells.watch(@argument(invocation, 0) else return, :allocate(invocation.site, result))
    :initialize => @initialize(invocation)
    :fill_fields(class) => {
      (instance, rest) = @split_receiver(invocation) else return
      @cells.watch(instance, :fill_fields(class, rest))
    }
    :pick | :extreme => {
      choices = Container { origin: result }
      @fill(choices, invocation)
      @flow(@items(choices), result)
      if invocation.named("default") is some(fallback) { @flow(fallback, result) }
      @flow(@argument(invocation, 1) else return, result)
      if function is :extreme {
        for cell in positional { @flow(cell, @entry(choices)) }
      }
    }
    :enumerate | :zip => {
      tuple = @list_of_tuples(result)
      for (selector, cell) in invocation.passed() {
        :position(position) = selector else continue
        @wrap(cell, invocation, @entry(tuple, :position(position + Int(function is :enumerate))))
      }

      if (invocation.named("iterable") else @spread_items(invocation, none)) is some(rows) {
        @wrap(rows, invocation, @entry(tuple))
      }
    }
    :map | :filter => @map_or_filter(invocation, is_filter: function is :filter)
    :enter(object) => @flow(invocation.argument(0) else object, result)
    :sleep => @mark_blocking(invocation.caller)
    :opaque => @cells.add(result, :unknown)
    :enum | :inert => {}
  }
}

fn Standard.makes_container(self) -> Bool { self is :collect | :dict | :default_dict }

fn Tracer.get_from_standard(edit self, owner: Standard, access: Access) {
  method: Standard = match (owner, access.name[..]) {
    (:namespace, "__init__") | (:make_tuple(_), "__new__") => :initialize
    (:make_tuple(tuple), "_make") => :make_from_row(tuple)
    (_, "__new__") => :allocate
    (_, "__setattr__") => :inert
    (:dict, "fromkeys") => :from_keys
    (:chain, "from_iterable") => :flatten
    else => return
  }

  @cells.add(access.cell, :standard(method))
}

// Calls a function that was passed to `carrier`, such as a sort key.
fn Tracer.call_back(
  edit self,
  function: Cell?,
  carrier: Invocation,
  positional: [Cell],
  result: Cell,
) {
  invocation = Invocation {
    caller: carrier.caller,
    site: carrier.site,
    arguments: Arguments { positional },
    result,
  }

  if function is some(cell) { @cells.watch(cell, :call(invocation)) }
}

fn Tracer.describe(edit self, kind: Descriptor, function: Cell?, result: Cell) {
  if function is some(cell) { @cells.add(result, :descriptor(kind, cell)) }
}

// A frame collects what all its calls pass, so the two sets of arguments can go in separate calls.
fn Tracer.call_partial(
  edit self,
  target: Cell,
  arguments: Arguments,
  shift: Int,
  invocation: Invocation,
) {
  @call_or_guess(target, Invocation { ..invocation, arguments, shift })

  // After a spread, the later arguments' positions aren't known.
  if not arguments.spread.is_empty() {
    unplaced = @new_container(@cells.at(:unplaced(invocation.site, invocation.result)))
    for cell in @positional(invocation) { @flow(cell, @entry(unplaced)) }
    rest = Arguments { named: invocation.arguments.named, spread: [unplaced.origin] }
    @call_or_guess(target, Invocation { ..invocation, arguments: rest, shift: 0 })
    return @call_or_guess(target, Invocation {
      ..invocation,
      arguments: Arguments { spread: invocation.arguments.spread },  // These may have keywords.
      shift: 0,
    })
  }

  // Without the bound, `f = partial(f, x)` would push the later arguments along forever.
  later = min(invocation.shift + shift + arguments.positional.size, @survey.most_arguments)
  @call_or_guess(target, Invocation { ..invocation, shift: later })
}
