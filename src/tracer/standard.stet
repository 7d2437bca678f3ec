// The functions of Python's standard library that move values about in a way that matters here.
part of tracer

type Standard =
  | partial
  | describe(Descriptor)
  | property
  | dataclass_field
  | collect  // It makes a container of its arguments' items.
  | chain    // The same, but it's an iterator.
  | endless  // The same again, and a loop over it may never end.
  | iter     // It's endless, or with a sentinel it makes a repeater.
  | bytes    // It uses up an iterator, and is otherwise inert.
  | dict
  | default_dict
  | from_keys
  | flatten                // It chains the items of its argument's items.
  | sum                    // The same, but at once.
  | method_of_first(Text)  // It acts as that method of its first argument.
  | same(position: Size)   // It returns that argument, or something that stands for it.
  | wraps
  | reference  // It returns a function that returns its argument.
  | returns(Cell)
  | enum
  | namespace
  | vars
  | named_tuple
  | make_tuple(TupleClass)  // The class that namedtuple() returns.
  | make_from_row(TupleClass)
  | allocate  // A built-in __new__.
  | initialize
  | fill_fields(ClassId)
  | replace(TupleClass, fields: Container)
  | pick     // It returns one of its argument's items, or the next argument.
  | extreme  // The same, or one of several arguments.
  | enumerate
  | zip
  | sleep
  | enter(Cell)  // A library's __enter__. It returns that object, unless it's passed its self.
  | map
  | filter
  | opaque  // It returns a library's object, and doesn't call its arguments.
  | inert   // It returns nothing of interest, and doesn't call its arguments.

table builtin_named(name: Str) -> Standard {
  "open"                                    => :opaque
  "staticmethod"                            => :describe(:static_method)
  "classmethod"                             => :describe(:class_method)
  "property"                                => :property
  "list" or "tuple" or "set" or "frozenset" => :collect
  "sorted" or "reversed"                    => :collect
  "any" or "all"                            => :collect
  "sum"                                     => :sum
  "iter"                                    => :iter
  "bytes" or "bytearray"                    => :bytes
  "dict"                                    => :dict
  "vars"                                    => :vars
  "next"                                    => :pick
  "min" or "max"                            => :extreme
  "enumerate"                               => :enumerate
  "zip"                                     => :zip
  "map"                                     => :map
  "filter"                                  => :filter
  _                                         => :inert
}

table standard_named(name: Str) -> Standard? {
  "collections.OrderedDict"                 => :dict
  "collections.defaultdict"                 => :default_dict
  "collections.namedtuple" or "typing.NamedTuple" => :named_tuple
  "dataclasses.field"                       => :dataclass_field
  "enum.Enum" or "enum.IntEnum" or "enum.StrEnum" or "enum.ReprEnum" => :enum
  "enum.Flag" or "enum.IntFlag"             => :enum
  "enum.property" or "functools.cached_property" => :property
  "functools.partial" or "types.MethodType" => :partial
  "functools.update_wrapper" or "functools.cache" or "copy.copy" or "copy.deepcopy" => :same(0)
  "functools.wraps"                         => :wraps
  "heapq.heapify" or "random.shuffle"       => :inert
  "heapq.heappop"                           => :method_of_first("pop")
  "heapq.heappush" or "bisect.insort"       => :method_of_first("append")
  "itertools.chain" or "itertools.islice"   => :chain
  "itertools.cycle"                         => :endless
  "itertools.zip_longest"                   => :zip
  "queue.LifoQueue" or "queue.PriorityQueue" or "collections.deque" => :collect
  "queue.Queue" or "queue.SimpleQueue" or "asyncio.Queue" => :collect
  "random.choice"                           => :pick
  "time.sleep"                              => :sleep
  "types.SimpleNamespace"                   => :namespace
  "typing.cast"                             => :same(1)
  "weakref.WeakKeyDictionary" or "weakref.WeakValueDictionary" => :dict
  "weakref.WeakSet"                         => :collect
  "weakref.proxy"                           => :same(0)
  "weakref.ref" or "weakref.WeakMethod"     => :reference
  _                                         => if name.strip_prefix("builtins.") is some(rest) { builtin_named(rest) } else { none }
}

const standard_modules: List<Text> = [
  "asyncio", "bisect", "builtins", "collections", "copy", "dataclasses", "enum", "functools",
  "heapq", "itertools", "queue", "random", "time", "types", "typing", "weakref",
]

// An import only leads to one of those functions if its module is among these.
pub proof fn standard_modules_are_complete(name: Str) {
  claim if standard_named(name) is not none {
    standard_modules.any(module => name.starts_with(module.bytes + "."))
  }
}

fn leads_to_logging(name: Str) -> Bool { name is "logging" | "logging.getLogger" }

// These only write out what they're given. They keep their names, so that the list can fit them.
fn is_logging_call(name: Str) -> Bool {
  (owner, some(method)) = name.cut_last('.') else return false
  leads_to_logging(owner)
    and method is "debug" | "info" | "warning" | "error" | "exception" | "critical" | "log"
}

fn Standard.makes_container(self) -> Bool { self is :collect | :dict | :default_dict }

fn Tracer.get_from_standard(edit self, owner: Standard, access: Access) {
  method: Standard = match (owner, access.name[..]) {
    (:namespace, "__init__") | (:make_tuple(_), "__new__") => :initialize
    (:make_tuple(tuple), "_make") => :make_from_row(tuple)
    (_, "__new__") => :allocate
    (_, "__setattr__") => :inert
    (:dict, "fromkeys") => :from_keys
    (:chain, "from_iterable") => :flatten
    else => return
  }

  @cells.add(access.cell, :standard(method))
}
