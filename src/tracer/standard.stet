// The functions of Python's standard library that move values about in a way that matters here.
part of tracer

type Standard =
  | partial
  | describe(Descriptor)
  | property
  | opaque  // It returns a library's object, and doesn't call its arguments.
  | inert   // It returns nothing of interest, and doesn't call its arguments.

table standard_named(name: Str) -> Standard? {
  "functools.partial"     => :partial
  "functools.wraps" or "functools.update_wrapper" or "builtins.open" => :opaque
  "builtins.staticmethod" => :describe(:static_method)
  "builtins.classmethod"  => :describe(:class_method)
  "builtins.property" or "functools.cached_property" => :property
  _                       => if name.starts_with("builtins.") { :inert } else { none }
}

const standard_modules: List<Text> = ["functools"]

fn Tracer.call_standard(edit self, function: Standard, invocation: Invocation) {
  match function {
    :partial => {
      target = invocation.argument(0) else return
      @cells.add(invocation.result, :partial(target, invocation.arguments, invocation.shift - 1))
    }
    :describe(kind) => @describe(kind, invocation.argument(0), invocation.result)
    :property => {
      @describe(:getter, invocation.argument(0), invocation.result)
      @describe(:setter, invocation.argument(1), invocation.result)
    }
    :opaque => @cells.add(invocation.result, :unknown)
    :inert => {}
  }
}

fn Tracer.describe(edit self, kind: Descriptor, function: Cell?, result: Cell) {
  if function is some(cell) { @cells.add(result, :descriptor(kind, cell)) }
}

// A frame collects what all its calls pass, so the two sets of arguments can go in separate calls.
fn Tracer.call_partial(
  edit self,
  target: Cell,
  arguments: Arguments,
  shift: Int,
  invocation: Invocation,
) {
  @call_or_guess(target, Invocation { ..invocation, arguments, shift })

  // Without the bound, `f = partial(f, x)` would push the later arguments along forever.
  later = min(invocation.shift + shift + arguments.positional.size, @survey.most_arguments)
  @call_or_guess(target, Invocation { ..invocation, shift: later })
}
