// The functions that a library calls from its own thread, as `background` lines declare.
part of tracer

type Background {
  lines: [Declaration],
  fits: Fits = Fits {},
  is_scout: Bool = false,
  assigned_members: Map<ClassId, Set<Text>> = Map(),  // As in `Remote.do_POST = reset`.
  reserved_entries: Set<Text> = Set(),                // The entries that are main-only.
}

type LibraryAction =
  | call_function(FunctionId, holder: Cell)
  | get_instance(ClassId)
  | call_methods(Object)
  | resume(entry: FrameId, paused: FrameId)

fn Tracer.act_for_library(edit self, action: LibraryAction) {
  match action {
    :call_function(function, holder) =>
      @call_from_library(holder, @program.functions[function].site)
    // A stand-in lacks the exhibit's arguments, so it's the last resort for a class that's made.
    :get_instance(class) if @background.fits.classes[class].is_made =>
      @backlog.needing_instances.push_back(class)
    :get_instance(class) => @ensure_instance(class)
    :call_methods(instance) => @call_entry_methods(instance)
    :resume(entry, paused) => @resume_result(entry, paused)
  }
}

// Only the class is searched, so a callback that's assigned to the instance isn't called.
fn Tracer.call_entry_methods(edit self, instance: Object) {
  (site, fitted) = (@program.classes[instance.class].site, @background.fits.classes[instance.class])
  for name in fitted.methods {
    cell = @cells.at(:entry_method(instance, name))
    access = Access { caller: :library_thread, site, name, cell }
    @cells.watch(
      @members_of(@constant(class_value(instance.class)), name),
      :bind(Lookup { owner: :object(instance), access }),
    )
    @call_from_library(cell, site)
  }
}

fn Tracer.call_from_library(edit self, callee: Cell, site: SiteId) {
  @cells.watch(callee, :call(Invocation { ..@from_nowhere(site), caller: :library_thread }))
}

// Fills the parameters that aren't bound. Each object has a position, or a wrapper that passes its
// *args on could give one to a method as its self.
fn Tracer.pass_unknown_objects(edit self, frame: FrameId, invocation: Invocation) {
  (program, unknown) = (@program, @constant(:unknown))
  bound =
    Int(invocation.receiver is not none) + invocation.shift + invocation.arguments.positional.size
  for position in 0..@survey.most_arguments {
    if position >= bound { @pass(frame, :position(position), unknown) }
  }

  for parameter in program.functions[@frames.items[frame].closure.function].parameters {
    if parameter.position is none { @flow(unknown, @variable(frame, parameter.variable)) }
  }
}

fn Tracer.return_to_library(edit self, returned: Value, entry: FrameId) {
  if returned is :paused(frame) { @backlog.library_actions.push_back(:resume(entry, frame)) }
}

// The library resumes a generator or a coroutine that its entry returns, as a wrapper does. The
// route goes through the entry's call that made it.
fn Tracer.resume_result(edit self, entry: FrameId, paused: FrameId) {
  (program, function) = (@program, @frames.items[entry].closure.function)
  var site = program.functions[function].site
  for step in program.functions[function].steps {
    :call(result, _, _, written) = step else continue
    if @cells.values_in(@variable(entry, result)).has(:paused(paused)) { site = written }
  }

  @obstacles.unsuitable.add(site)  // The library needs its result, even if it's a lambda's body.
  @run(paused, Invocation { ..@from_nowhere(site), caller: :code(:body(function, entry)) })
}
