// The work of the exhibit's own thread start, as that function's body sees it.
//
// The body gets a `:started` value, which it can store, pass on and call with any arguments.
// Whoever calls that, the work runs on the thread that begins at the listed call.
part of tracer

// Returns what `without_work` does, along with the work, as it's started at `site`.
fn Tracer.with_work_started(edit self, argument: Cell, site: SiteId) -> Cell {
  given = @cells.at(:with_work_started(argument, site))
  @flow(@without_work(argument), given)
  @cells.watch(argument, :find_work_to_start(site, given))
  given
}

// Most containers and objects have no work, and so need no copy for each site.
fn Tracer.find_work_to_start(edit self, value: Value, site: SiteId, to: Cell) {
  @cells.watch(@work_in(@constant(value), with_keys: true), :add_started(value, site, to))
}

// `found` is something that can be run in `work`, or is `work` itself.
fn Tracer.add_started(edit self, found: Value, work: Value, site: SiteId, to: Cell) {
  if found is :unknown { return }  // That isn't withheld, so the body already has it.

  match work {
    // If one listed function passes its work on to another, that's still one thread.
    :started(_, _) => @cells.add(to, work)
    :container(container) => if not container.hides_work {
      view = Container { ..container, origin: @cells.at(:started_in(work, site)), hides_work: true }
      @each_entry(container, :copy_started(view, site))
      @flow(@with_work_started(@keys(container), site), @keys(view))
      @cells.add(to, :container(view))
    }
    :record(record) => if not record.hides_work {
      view = Record { ..record, origin: @cells.at(:started_in(work, site)), hides_work: true }
      @each_entry(@fields(record), :copy_started(@fields(view), site))
      @each_entry(@positions(record), :copy_started(@positions(view), site))
      @cells.add(to, :record(view))
    }
    else => @cells.add(to, :started(site, work))
  }
}

fn Tracer.call_started(edit self, site: SiteId, work: Value, invocation: Invocation) {
  // The `:withheld` beside the work applies any lines that fit this call, at the call's own place.
  listing: Listing? = if invocation.listing?.role is some(:handoff) {
    invocation.listing
  } else {
    none
  }

  run = Invocation { ..invocation, caller: :new_thread, site, listing, is_started: true }
  @cells.watch(@constant(work), :call(run))
}

// A thread line such as `*.put` may fit a call that only stores the work, for other code to call.
fn Tracer.store_started(edit self, callee: Value, listing: Listing, invocation: Invocation) {
  _ = @cross_boundary(none, invocation)

  site = invocation.site
  var arguments = Arguments {
    spread: invocation.arguments.spread.map(cell => @with_work_started(cell, site)),
  }

  for (selector, cell) in invocation.passed() {
    is_work = @holds_work(listing, invocation, selector)
    stored = if is_work { @with_work_started(cell, site) } else { cell }
    match selector {
      :position(_) => arguments.positional.push(stored)
      :keyword(name) => arguments.named.push((name, stored))
    }
  }

  storing = Invocation { ..invocation, arguments, shift: max(invocation.shift, 0), listing: none }
  @cells.watch(@constant(callee), :call(storing))
}
