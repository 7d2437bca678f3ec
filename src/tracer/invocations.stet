// Calling a value.
part of tracer

type Caller = code(Node) | new_thread | library_thread | drawer(Lazy) | nobody

type Invocation {
  caller: Caller,
  site: SiteId,
  receiver: Object? = none,
  arguments: Arguments = Arguments {},
  // This is added to each argument's position. One that ends up below 0 isn't passed.
  shift: Int = 0,
  result: Cell,
  // The lines that fit the way that the callee was written, if any do.
  listing: Listing? = none,
  // The exhibit's own function that's called, once that's known.
  callee: FrameId? = none,
  // The callee is `:started` work. If it's a generator, it stays on its thread when it's resumed.
  is_started: Bool = false,
}

fn Tracer.link(edit self, caller: Caller, site: SiteId, to: Node) {
  claim every call: Call {
    @calls.has(call)
      == ((old @calls).has(call)
        or (call.to == to and match caller {
          :code(node) => call.site == site and call.from == node
          :library_thread if to.function() is some(entry) => starts_entry(@program, call, entry)
          :new_thread | :library_thread =>
            call.site == site and call.from == :start(Thread { site, entry: to.function() })
          :drawer(_) | :nobody => false
        }))
  }

  place = if caller is :library_thread and to.function() is some(entry) {
    @program.functions[entry].site
  } else {
    site
  }

  from: Node = match caller {
    :code(node) => node
    :new_thread | :library_thread => :start(Thread { site: place, entry: to.function() })
    :drawer(lazy) => return @leave_to_drawers(lazy, site, to)
    :nobody => return
  }

  @calls.add(Call { from, site: place, to })
}

// However a library comes to call a function, it's on one thread, which starts at that function.
spec fn starts_entry(program: Program, call: Call, entry: FunctionId) -> Bool {
  program.functions.get(entry)?.site == call.site
    and call.from == :start(Thread { site: call.site, entry })
}

// Records that the caller may wait, so that no call that leads to it is suggested for a handoff.
fn Tracer.mark_blocking(edit self, caller: Caller) {
  if caller is :code(:body(function, _)) { @obstacles.blocking.add(function) }

  // Who draws from a map or a generator expression may not be known yet. Each drawer calls all
  // that's in `lazy.calls`, so a sleep there brings each one back here as the caller.
  if caller is :drawer(lazy) { @cells.add(lazy.calls, :standard(:sleep)) }
}

// Calls what's in a cell. If nothing ever arrives there, it's taken for a library's function.
fn Tracer.call_or_guess(edit self, callee: Cell, invocation: Invocation) {
  @cells.watch(callee, :call(invocation))
  @backlog.calls.push_back((callee, invocation))
}

fn Tracer.call(edit self, callee: Value, invocation: Invocation) {
  claim if callee is :function(closure) { Tracer.call_function(_, closure, invocation) called }
  claim before Tracer.link(_, linked, _, _) { linked == invocation.caller }
  claim before Cells<Location, Value, Use>.watch(_, _, next) {
    may_follow(invocation.caller, next)
      or (callee is :crossing(runner, _, _) and next.caller() == runner)
      or (callee is :started(_, _) and next.caller() is :new_thread)
      or (callee is :standard(:map | :filter) and next.caller() is :drawer(_))
  }

  match callee {
    :function(closure) => @call_function(closure, invocation)
    :paused(frame) => @run(frame, invocation)
    :repeater(function, items, writer) => {
      @mark_drawing(invocation, writer)
      @call_back(function, invocation, [], items)
    }
    // The writer is linked already.
    :call_per_item(writer, own_site, to) => if invocation.caller != :code(writer) {
      @link(invocation.caller, own_site else invocation.site, to)
    }
    :method(function, receiver) =>
      @cells.watch(function, :call(Invocation { ..invocation, receiver }))
    :object(Object { class, site: none }) => {
      @construct(class, invocation)
      @flow(@items(@enum_members(class)), invocation.result)
    }
    :object(_) => @call_method(callee, "__call__", invocation)
    :listed(listing, cell) => {
      @call_or_guess(cell, Invocation {
        ..invocation,
        listing: stronger(listing, invocation.listing),
      })
    }
    :crossing(caller, site, work) =>
      @cells.watch(work, :call(Invocation { ..invocation, caller, site }))
    :partial(target, arguments, shift) => @call_partial(target, arguments, shift, invocation)
    :started(site, work) => @call_started(site, work, invocation)
    :container_method(_, _) | :standard(:initialize)
      if invocation.listing is some(listing) and listing.role is :thread =>
        @store_started(callee, listing, invocation)
    :container_method(container, method) => @call_container_method(container, method, invocation)
    :standard(:enum) => @call_outside(none, invocation, :unknown)
    :standard(function) => @call_standard(function, invocation)
    :library(name) => @call_library(name, invocation)
    :library_result(_) | :unknown => @call_outside(none, invocation, :unknown)
    :withheld => _ = @cross_boundary(none, invocation)
    :absent => {
      _ = @cross_boundary(none, invocation)
      @cells.add(invocation.result, callee)
    }
    :module(_) | :super(_, _) | :descriptor(_, _) | :container(_) | :entry(_, _) => {}
    :record(_) | :order(_) | :marker(_) => {}
  }
}

fn Tracer.call_function(edit self, closure: Closure, invocation: Invocation) {
  claim if not @program.functions[closure.function].is_lazy {
    any Tracer.link(_, caller, site, to) returned _ {
      caller == invocation.caller
        and site == invocation.site
        and to is :body(function, _)
        and function == closure.function
    }
  }

  claim before Tracer.deliver_all(_, _, recipient) {
    if is_handed_off(old @call_lines, (old @program).functions[closure.function].name, invocation) {
      recipient is :work(_, listing) | :parameters(_, listing, _) and is_handoff(listing)
    }
  }

  program = @program
  function = program.functions[closure.function]
  takes_callback =
    function.parameters.any(parameter => @survey.called_variables.has(parameter.variable))
  is_entry = invocation.caller is :library_thread
  var listing = stronger(@listing_of(function.name), invocation.listing)
  starts_thread = listing?.role is some(:thread)
  has_own_frame =
    takes_callback or starts_thread or is_entry or @background.fits.decorations.has(invocation.site)
  site: SiteId? = if has_own_frame { invocation.site } else { none }
  frame = @enter(Frame { closure, receiver: invocation.receiver, site })
  if invocation.receiver is some(receiver) {
    @pass(frame, :position(0), @constant(:object(receiver)))
  }

  if @apply_waits(invocation, @waits_for(function.name)) {
    @obstacles.blocking.add(closure.function)
  }

  // From here on, the listing only matters if it moves the work.
  if listing is not none {
    listing = @cross_boundary(function.name, Invocation { ..invocation, callee: frame })
  }

  @deliver_all(invocation, :parameters(frame, listing, invocation.site))
  if is_entry { @pass_unknown_objects(frame, invocation) }
  if is_entry and not function.is_lazy {
    @cells.watch(@variable(frame, function.returned), :return_to_library(frame))
  }

  // Whoever is given a lazy function as work runs it too.
  if function.is_lazy and invocation.result != @cells.at(:discarded) {
    paused = Value.paused(frame)
    @cells.add(
      invocation.result,
      if invocation.is_started { :started(invocation.site, paused) } else { paused },
    )
  } else if listing is not none and program.sites[invocation.site].purpose is :make_decorator {
    // The declaration goes for the decorator that it returns too.
    @run(frame, Invocation { ..invocation, result: @cells.at(:behind_listing(invocation.result)) })
  } else {
    @run(frame, invocation)
  }
}

fn Tracer.run(edit self, frame: FrameId, invocation: Invocation) {
  function = @frames.items[frame].closure.function
  @link(invocation.caller, invocation.site, :body(function, frame))
  @flow(@variable(frame, @program.functions[function].returned), invocation.result)
}

// Calls the method behind an operator, if the owner is known to have it.
fn Tracer.operate(edit self, owner: Value, name: Str, invocation: Invocation) {
  if owner is :object(object) {
    @call_own_method(object, name, invocation)
  } else if owner is :container(container) and container_method(name) is some(method) {
    @call_container_method(container, method, invocation)
  }
}

// Anything but a coroutine stands for its own result, as what an asyncio queue's `get` returns
// does.
fn Tracer.wait_for(edit self, awaited: Value, access: Access) {
  if awaited is :paused(frame) {
    @run(frame, access.as_reading())
  } else if awaited is :started(site, work) {
    @call_started(site, work, access.as_reading())
  } else {
    @cells.add(access.cell, awaited)
  }
}
