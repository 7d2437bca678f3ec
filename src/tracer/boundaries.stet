// What the declarations mean: a call that starts a thread, hands work off or updates the screen.
part of tracer

// A declared assignment acts as a call whose one argument is the assigned value.
fn Tracer.assign_listed(edit self, access: Access) {
  if access.listing is none { return }
  _ = @cross_boundary(none, @as_invocation(access))
}

// Who runs the work that's given to `carrier`, which is a call with that listing or with none.
fn Tracer.runner(self, carrier: Invocation, listing: Listing?) -> Caller {
  role = listing?.role else return carrier.caller
  match role {
    :handoff => :code(:main)
    :thread => :new_thread
    :main_only | :background | :waits => carrier.caller
  }
}

// Whether a handoff is declared for a call, by the callee's name or by the way that it's written.
spec fn is_handed_off(lines: [Declaration], name: Str?, invocation: Invocation) -> Bool {
  is_handoff(invocation.listing)
    or name is some(known)
      and any declaration in lines { declaration.role is :handoff and declaration.matches(known) }
}

// Whether any work that the use runs, now or once an argument is spread, runs on the main thread.
spec fn Use.runs_work_on_main(self) -> Bool {
  match self {
    :call(run) => run.caller is :code(:main)
    :spread(:work(_, listing), _) => is_handoff(listing)
    else => true
  }
}

// Does what's declared of a call. If its work goes to another thread, this returns its listing.
fn Tracer.cross_boundary(edit self, name: Str?, invocation: Invocation) -> Listing? {
  // A listed call is never ignored: it either passes its work on, or is linked to the screen.
  claim if invocation.listing is not none
      or (name is some(known)
        and any declaration in old @call_lines { declaration.matches(known) }) {
    (result is not none and Tracer.deliver_all(_, invocation, :work(invocation, result)) called)
      or Tracer.link(_, invocation.caller, invocation.site, :screen) called
  }

  claim if is_handed_off(old @call_lines, name, invocation) {
    is_handoff(result) and Tracer.deliver_all(_, invocation, :work(invocation, result)) called
  }

  claim before Cells<Location, Value, Use>.watch(_, _, use) {
    if is_handed_off(old @call_lines, name, invocation) { use.runs_work_on_main() }
  }

  claim before Cells<Location, Value, Use>.add(_, _, value) {
    if is_handed_off(old @call_lines, name, invocation) and value is :crossing(runner, _, _) {
      runner is :code(:main)
    }
  }

  claim before Tracer.link(_, linked, _, _) { linked == invocation.caller }
  claim before Cells<Location, Value, Use>.watch(_, _, next) { may_follow(invocation.caller, next) }

  by_name = if name is some(known) { @listing_of(known) } else { none }
  listing = try stronger(by_name, invocation.listing)
  @mark_applied(listing)
  if listing.role is :main_only {
    if invocation.caller is :library_thread {
      for id in listing.ids {
        @background.reserved_entries.add(name else @call_lines[id].pattern)
      }
    }

    @link(invocation.caller, invocation.site, :screen)
    return none
  }

  purpose = @program.sites[invocation.site].purpose
  if purpose is :make_decorator { _ = @behind_listing(listing, invocation.result) }

  if purpose is :decorate and invocation.argument(0) is some(function) {
    runner = @runner(invocation, listing)
    @cells.add(invocation.result, :crossing(runner, invocation.site, function))
    @run_work(runner, invocation, :position(0), function)
  }

  @deliver_all(invocation, :work(invocation, listing))
  listing
}

// Calls code that can't be seen. Unless it's declared or only logs, it runs its callbacks on the
// caller's thread.
fn Tracer.call_outside(edit self, name: Str?, invocation: Invocation, returned: Value? = none) {
  // A library's handoff gives its work to the main thread, and to no other.
  claim if is_handed_off(old @call_lines, name, invocation) {
    Tracer.link never called
      and any Tracer.deliver_all(_, call, recipient) returned _ {
        call == invocation and recipient is :work(_, listing) and is_handoff(listing)
      }
  }

  claim before Cells<Location, Value, Use>.watch(_, _, use) {
    if is_handed_off(old @call_lines, name, invocation) { use.runs_work_on_main() }
  }

  @obstacles.unsuitable.add(invocation.site)  // It may never return, as in asyncio.run(serve()).
  is_moved = @cross_boundary(name, invocation) is not none
  purpose = @program.sites[invocation.site].purpose
  if purpose is :decorate {
    // A library's decorator is taken to leave the function as it is.
    if not is_moved and invocation.argument(0) is some(function) {
      @flow(function, invocation.result)
    }

    return
  }

  if is_moved and purpose is :make_decorator { return }
  if returned is some(value) { @cells.add(invocation.result, value) }
  if is_moved { return }

  if name is some(known) and is_logging_call(known) {
    _ = @spread_items(invocation, none)  // The caller still loops over what it spreads.
  } else {
    @deliver_all(invocation, :work(invocation, none))
  }
}
