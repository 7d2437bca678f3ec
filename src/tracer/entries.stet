// The functions that a library calls from its own thread, as `background` lines declare.
part of tracer

// What the background lines fit, and the numbers of those that fit anything.
type Fits { functions: Set<FunctionId> = Set(), lines: Set<Int> = Set() }

fn Fits.of(program: Program, lines: [Declaration]) -> Fits {
  var fits = Fits {}
  for line in lines {
    for id, function in program.functions {
      if function.kind is :top_level or not line.matches(function.name) { continue }
      fits.functions.add(id)
      fits.lines.add(line.line)
    }
  }

  fits
}

fn Tracer.call_from_library(edit self, callee: Cell, site: SiteId) {
  @cells.watch(callee, :call(Invocation { ..@from_nowhere(site), caller: :library_thread }))
}

// Fills the parameters that aren't bound. Each object has a position, or a wrapper that passes its
// *args on could give one to a method as its self.
fn Tracer.pass_unknown_objects(edit self, frame: FrameId, invocation: Invocation) {
  (program, unknown) = (@program, @constant(:unknown))
  bound =
    Int(invocation.receiver is not none) + invocation.shift + invocation.arguments.positional.size
  for position in 0..@survey.most_arguments {
    if position >= bound { @pass(frame, :position(position), unknown) }
  }

  for parameter in program.functions[@frames.items[frame].closure.function].parameters {
    if parameter.position is none { @flow(unknown, @variable(frame, parameter.variable)) }
  }
}

// The library resumes a generator or a coroutine that its entry returns, as a wrapper does. The
// route goes through the entry's call that made it.
fn Tracer.resume_result(edit self, entry: FrameId, paused: FrameId) {
  (program, function) = (@program, @frames.items[entry].closure.function)
  var site = program.functions[function].site
  for step in program.functions[function].steps {
    :call(result, _, _, written) = step else continue
    if @cells.values_in(@variable(entry, result)).has(:paused(paused)) { site = written }
  }

  @obstacles.unsuitable.add(site)  // The library needs its result, even if it's a lambda's body.
  @run(paused, Invocation { ..@from_nowhere(site), caller: :code(:body(function, entry)) })
}
