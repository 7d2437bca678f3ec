// What the body of the exhibit's own handoff or thread start gets for an argument that holds work.
//
// It never gets the work itself, so however it's written, the work only runs where the list says.
// It gets `:withheld` instead, which runs nothing. A thread start's body gets a `:started` value
// beside that, which it can store, pass on and call with any arguments. Whoever calls it, the work
// runs on the thread that begins at the listed call.
//
// For a container or a record, the body gets a view: a copy in which the work has one of those
// forms.
part of tracer

type WorkForm = withheld | started(SiteId)

fn Tracer.given_to_body(edit self, argument: Cell, listing: Listing?, site: SiteId) -> Cell {
  @with_work_as(argument, if listing?.role is some(:thread) { :started(site) } else { :withheld })
}

fn Tracer.with_work_as(edit self, argument: Cell, form: WorkForm) -> Cell {
  match form {
    :withheld => @without_work(argument)
    :started(site) => @with_work_started(argument, site)
  }
}

// Returns an argument's values, with `:withheld` in place of the work.
fn Tracer.without_work(edit self, argument: Cell) -> Cell {
  rest = @cells.at(:without_work(argument))
  @cells.watch(argument, :copy_unless_work(rest))
  rest
}

// An object is work if it has a __call__, which can't be told until its bases are known.
fn Tracer.copy_unless_work(edit self, value: Value, to: Cell) {
  @backlog.arguments.push_back((to, value))
}

fn Tracer.add_unless_work(edit self, cell: Cell, value: Value) {
  claim before Cells<Location, Value, Use>.add(_, _, added) {
    (if value.is_callback() { added is :withheld })
      and if value is :container(_) { added is :container(view) and view.is_view }
  }

  // A library's object, such as a widget, isn't kept from the body, and nor is what may hold one.
  claim if value is :library_result(_) | :unknown {
    Cells<Location, Value, Use>.add(_, cell, value) called
  }

  claim if value is :container(_) | :record(_) {
    any Cells<Location, Value, Use>.add(_, to, added) returned _ {
      to == cell and added is :container(_) | :record(_)
    }
  }

  if value is :container(container) {
    return @cells.add(cell, :container(@container_view(container, :withheld)))
  }

  if value is :record(record) { @cells.add(cell, :record(@record_view(record, :withheld))) }

  // If the cell were left empty, a call of it would be taken for a library's, and run its
  // arguments.
  @cells.add(cell, if @is_work(value) { :withheld } else { value })
}

// Returns what `without_work` does, along with the work, as it's started at `site`.
fn Tracer.with_work_started(edit self, argument: Cell, site: SiteId) -> Cell {
  given = @cells.at(:with_work_started(argument, site))
  @flow(@without_work(argument), given)
  @cells.watch(argument, :find_work_to_start(site, given))
  given
}

// Most containers and objects have no work, and so need no copy for each site.
fn Tracer.find_work_to_start(edit self, value: Value, site: SiteId, to: Cell) {
  @cells.watch(@work_in(@constant(value), with_keys: true), :add_started(value, site, to))
}

// `found` is something that can be run in `work`, or is `work` itself.
fn Tracer.add_started(edit self, found: Value, work: Value, site: SiteId, to: Cell) {
  if found is :unknown { return }  // That isn't withheld, so the body already has it.

  // If one listed function passes its work on to another, that's still one thread. So started work
  // stays as it is, and so does a view, which `without_work` passes on.
  match work {
    :started(_, _) => @cells.add(to, work)
    :container(container) => if not container.is_view {
      @cells.add(to, :container(@container_view(container, :started(site))))
    }
    :record(record) => if not record.is_view {
      @cells.add(to, :record(@record_view(record, :started(site))))
    }
    else => @cells.add(to, :started(site, work))
  }
}

fn Tracer.container_view(edit self, container: Container, form: WorkForm) -> Container {
  claim result.is_view

  if container.is_view { return container }
  var view = Container { ..container, is_view: true }
  if form is :started(site) {
    view.origin = @cells.at(:started_in(:container(container), site))
  }

  @each_entry(container, :copy_to_view(view, form))
  @flow(@with_work_as(@keys(container), form), @keys(view))

  // What the body adds, its caller can take out. Every body has this view, so it's only done here.
  if form is :withheld {
    @each_entry(view, :copy_into(container))
    @flow(@keys(view), @keys(container))
  }

  view
}

fn Tracer.record_view(edit self, record: Record, form: WorkForm) -> Record {
  if record.is_view { return record }
  var view = Record { ..record, is_view: true }
  if form is :started(site) { view.origin = @cells.at(:started_in(:record(record), site)) }
  @each_entry(@fields(record), :copy_to_view(@fields(view), form))
  @each_entry(@positions(record), :copy_to_view(@positions(view), form))
  view
}

fn Tracer.call_started(edit self, site: SiteId, work: Value, invocation: Invocation) {
  // The `:withheld` beside the work applies any lines that fit this call, at the call's own place.
  listing: Listing? = if invocation.listing?.role is some(:handoff) {
    invocation.listing
  } else {
    none
  }

  run = Invocation { ..invocation, caller: :new_thread, site, listing, is_started: true }
  @cells.watch(@constant(work), :call(run))
}

// A thread line such as `*.put` may fit a call that only stores the work, for other code to call.
fn Tracer.store_started(edit self, callee: Value, listing: Listing, invocation: Invocation) {
  _ = @cross_boundary(none, invocation)

  site = invocation.site
  var arguments = Arguments {
    spread: invocation.arguments.spread.map(cell => @with_work_started(cell, site)),
  }

  for (selector, cell) in invocation.passed() {
    is_work = @holds_work(listing, invocation, selector)
    stored = if is_work { @with_work_started(cell, site) } else { cell }
    match selector {
      :position(_) => arguments.positional.push(stored)
      :keyword(name) => arguments.named.push((name, stored))
    }
  }

  storing = Invocation { ..invocation, arguments, shift: max(invocation.shift, 0), listing: none }
  @cells.watch(@constant(callee), :call(storing))
}
