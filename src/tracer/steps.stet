// Taking a function's steps, which set up the values, flows and uses of one frame's cells.
part of tracer

fn Tracer.begin(edit self, frame: FrameId) {
  (program, function) = (@program, @frames.items[frame].closure.function)
  caller = Caller.code(:body(function, frame))
  steps = program.functions[function].steps
  for at, step in steps {
    @take_step(frame, caller, step)
    :repeat_for_items(made, first_step) = step else continue
    lazy = @begin_lazy(:body(function, frame), @variable(frame, made), is_expression: true)
    for repeated in steps[first_step..at] { @take_step(frame, :drawer(lazy), repeated) }
  }
}

fn Tracer.take_step(edit self, frame: FrameId, caller: Caller, step: Step) {
  claim before Tracer.link(_, linked, _, _) { linked == caller }
  claim before Cells<Location, Value, Use>.watch(_, _, next) { may_follow(caller, next) }

  match step {
    :assign(to, source) => @flow(@variable(frame, source), @variable(frame, to))
    :define(to, function) => {
      closure = Closure { function, outer: frame }
      @backlog.defined.push_back(closure)
      @cells.add(@variable(frame, to), :function(closure))
      if @background.fits.functions.has(function) {
        holder = @variable(frame, @program.functions[function].variable else to)
        @backlog.library_actions.push_back(:call_function(function, holder))
      }
    }
    :define_class(to, class) => {
      @cells.add(@variable(frame, to), class_value(class))
      if @background.fits.classes.has(class) {
        @backlog.library_actions.push_back(:get_instance(class))
      }

      if @background.fits.stood_in_for.has(class) { @backlog.needing_instances.push_back(class) }
    }
    :define_initializer(to, class) =>
      @cells.add(@variable(frame, to), :standard(:fill_fields(class)))
    :define_member(to, class, name, source, site) => {
      assignment = Access { caller, site, name, cell: @variable(frame, source) }
      @backlog.assignments.push_back((class, assignment, @variable(frame, to)))
    }
    :load_super(to, class, receiver) => {
      @cells.watch(@variable(frame, receiver), :make_super(class, @variable(frame, to)))
    }
    :load_named_super(to, class, receiver, named) => {
      use = Use.name_super(class, @variable(frame, receiver), @variable(frame, to))
      @cells.watch(@variable(frame, named), use)
    }
    :load_module(to, name) => @add_module(@variable(frame, to), name)
    :load_library(to, name) => @cells.add(@variable(frame, to), @library(name))
    :load_neighbor(to, name, library) => if @names_library(library) {
      @cells.add(@variable(frame, to), :library(library))
    } else {
      @add_module(@variable(frame, to), name)
    }
    :inherit(to, bases, name) =>
      @flow(@members_of(@variable(frame, bases), name), @variable(frame, to))
    :get_attribute(to, attribute) => {
      cell = @behind_pattern(@variable(frame, to), attribute.spelling)
      @cells.watch(@variable(frame, attribute.owner), :get(Access.of(caller, attribute, cell)))
    }
    :set_attribute(attribute, source) => {
      listing = @listing_of_spelling("{attribute.spelling}=")
      access = Access { ..Access.of(caller, attribute, @variable(frame, source)), listing }
      @assign_listed(access)
      @cells.watch(@variable(frame, attribute.owner), :set(access))
    }
    :make_container(to, is_dict) => _ = @new_container(@variable(frame, to), is_dict)
    :add_entry(container, key, key_source, source) => {
      use = Use.add_entry(key, @variable(frame, key_source), @variable(frame, source))
      @cells.watch(@variable(frame, container), use)
    }
    :copy_container(to, source, span) =>
      @cells.watch(@variable(frame, source), :copy_container(@variable(frame, to), span))
    :get_tuple_field(to, source, position) =>
      @cells.watch(@variable(frame, source), :get_tuple_field(@variable(frame, to), position))
    :get_item(to, method, key, span) => {
      access = Access { ..Access.of(caller, method, @variable(frame, to)), span }
      @cells.watch(@variable(frame, method.owner), :get_item(access, key))
    }
    :set_item(method, key, key_source, source) => {
      listing = @listing_of_spelling(method.spelling)
      access = Access { ..Access.of(caller, method, @variable(frame, source)), listing }
      @assign_listed(access)
      @cells.watch(
        @variable(frame, method.owner),
        :set_item(access, key, @variable(frame, key_source)),
      )
    }
    :iterate(to, method, position, span) => {
      access = Access { ..Access.of(caller, method, @variable(frame, to)), span }
      @cells.watch(@variable(frame, method.owner), :iterate(access, position))
    }
    :wait_for(to, method) => {
      @cells.watch(
        @variable(frame, method.owner),
        :wait_for(Access.of(caller, method, @variable(frame, to))),
      )
    }
    :operate(to, method, operand) => {
      reading = Access.of(caller, method, @variable(frame, to)).as_reading()
      arguments = Arguments { positional: [@variable(frame, operand)] }
      @cells.watch(
        @variable(frame, method.owner),
        :operate(method.name, Invocation { ..reading, arguments }),
      )
    }
    :repeat_for_items(_, _) => {}  // `begin` takes those steps again.
    :call(to, callee, passed, site) => {
      invocation = Invocation {
        caller,
        site,
        arguments: @arguments(frame, passed),
        result: @variable(frame, to),
      }

      @call_or_guess(@variable(frame, callee), invocation)
    }
  }
}
