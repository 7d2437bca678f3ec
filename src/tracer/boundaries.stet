// What the declarations mean: a call that starts a thread, hands work off or updates the screen.
part of tracer

// The lines that apply to a call. They're all those of the strongest role that fit it.
type Listing { role: declarations.Role, ids: List<DeclarationId> }

fn Listing.selects(self, lines: [Declaration], argument: Selector?) -> Bool {
  @ids.any(id => lines[id].selects(argument))
}

fn Listing.selects_either(
  self,
  lines: [Declaration],
  argument: Selector?,
  spellings: [Selector],
) -> Bool {
  @ids.any(id => lines[id].selects_either(argument, spellings))
}

spec fn is_handoff(listing: Listing?) -> Bool { listing is some(known) and known.role is :handoff }

spec fn has_line(listing: Listing?, id: Int) -> Bool {
  listing is some(known) and any other in known.ids { other == id }
}

fn Tracer.listing_of(self, name: Str) -> Listing? {
  // A handoff that fits is never passed over, whatever else fits and wherever it's listed.
  claim is_handoff(result)
    == any declaration in @call_lines { declaration.role is :handoff and declaration.matches(name) }

  claim (result is not none) == any declaration in @call_lines { declaration.matches(name) }

  @strongest_where(declaration => declaration.matches(name))
}

// How something is written only counts for a `*.` pattern. A local variable that happens to have a
// module's name doesn't make a handoff.
fn Tracer.listing_of_spelling(self, spelling: Str) -> Listing? {
  claim is_handoff(result) == any declaration in @call_lines {
    declaration.role is :handoff and declaration.fits_any_object() and declaration.matches(spelling)
  }

  @strongest_where(declaration => declaration.fits_any_object() and declaration.matches(spelling))
}

fn Tracer.strongest_where(self, fits: fn(Declaration) -> Bool) -> Listing? {
  claim is_handoff(result)
    == any declaration in @call_lines { declaration.role is :handoff and fits(declaration) }

  claim (result is not none) == any declaration in @call_lines { fits(declaration) }

  // A line that fits is only left out for one of a stronger role, wherever either is listed.
  claim every id, declaration in @call_lines {
    has_line(result, id)
      == (fits(declaration) and every other in @call_lines {
        if fits(other) { Int(declaration.role) <= Int(other.role) }
      })
  }

  var found: Listing? = none
  for id, declaration in @call_lines {
    invariant every at, done in @call_lines {
      has_line(found, at) == (at < id and fits(done) and found?.role == done.role)
    }

    invariant every done in @call_lines[..id] {
      if fits(done) { found is some(best) and Int(best.role) <= Int(done.role) }
    }

    invariant if found is some(best) {
      any done in @call_lines[..id] { fits(done) and done.role == best.role }
    }

    if fits(declaration) {
      found = stronger(found, Listing { role: declaration.role, ids: [id] })
    }
  }

  found
}

// If the two have the same role, the result has the lines of both.
fn stronger(first: Listing?, second: Listing?) -> Listing? {
  claim is_handoff(result) == (is_handoff(first) or is_handoff(second))
  claim (result is none) == (first is none and second is none)

  (some(a), some(b)) = (first, second) else return first else second
  if a.role == b.role {
    return Listing { role: a.role, ids: Set.of(a.ids + b.ids).keys().sorted() }
  }

  if Int(a.role) < Int(b.role) { a } else { b }
}

// Returns the cell that an attribute should be read into. If a `*.` pattern fits how it's written,
// `to` gets a value that carries the declaration to wherever it's called.
fn Tracer.behind_pattern(edit self, to: Cell, spelling: Str) -> Cell {
  listing = @listing_of_spelling(spelling) else return to
  @behind_listing(listing, to)
}

fn Tracer.behind_listing(edit self, listing: Listing, to: Cell) -> Cell {
  behind = @cells.at(:behind_listing(to))
  @cells.add(to, :listed(listing, behind))
  behind
}

// A declared assignment acts as a call whose one argument is the assigned value.
fn Tracer.assign_listed(edit self, access: Access) {
  if access.listing is none { return }
  _ = @cross_boundary(none, @as_invocation(access))
}

fn Tracer.holds_work(self, listing: Listing, carrier: Invocation, argument: Selector?) -> Bool {
  claim if listing.selects(@call_lines, argument) { result }

  if carrier.callee is some(frame) { return @is_work_parameter(listing, frame, argument) }
  passed = carrier.passed().map(((selector, _)) => selector)
  listing.selects(@call_lines, argument)
    or (argument is some(selector)
      and listing.ids.any(id => @call_lines[id].may_mean(selector, passed)))
}

// The list may name a parameter of the exhibit's own function in one way, and a call in the other.
fn Tracer.is_work_parameter(self, listing: Listing, frame: FrameId, argument: Selector?) -> Bool {
  claim if listing.selects(@call_lines, argument) { result }

  function = @program.functions[@frames.items[frame].closure.function]
  is_bound = @frames.items[frame].receiver is not none
  filled = function.parameters.first_where(parameter => {
    parameter_spellings(parameter, skips_self: is_bound).any(spelling => argument == spelling)
  }) else return listing.selects(@call_lines, argument)

  listed = parameter_spellings(filled, skips_self: is_bound or function.kind is :method(_))
  listing.selects_either(@call_lines, argument, listed)
}

fn parameter_spellings(parameter: python.Parameter, skips_self: Bool) -> List<Selector> {
  position = parameter.position else return spellings_of(parameter.keyword, none)
  spellings_of(parameter.keyword, Size.of(position - Int(skips_self)))
}

// Who runs the work that's given to `carrier`, which is a call with that listing or with none.
fn Tracer.runner(self, carrier: Invocation, listing: Listing?) -> Caller {
  role = listing?.role else return carrier.caller
  match role {
    :handoff => :code(:main)
    :thread => :new_thread
    :main_only | :background | :waits => carrier.caller
  }
}

// Whether a handoff is declared for a call, by the callee's name or by the way that it's written.
spec fn is_handed_off(lines: [Declaration], name: Str?, invocation: Invocation) -> Bool {
  is_handoff(invocation.listing)
    or name is some(known)
      and any declaration in lines { declaration.role is :handoff and declaration.matches(known) }
}

// Whether any work that the use runs, now or once an argument is spread, runs on the main thread.
spec fn Use.runs_work_on_main(self) -> Bool {
  match self {
    :call(run) => run.caller is :code(:main)
    :spread(:work(_, listing), _) => is_handoff(listing)
    else => true
  }
}

// Does what's declared of a call. If its work goes to another thread, this returns its listing.
fn Tracer.cross_boundary(edit self, name: Str?, invocation: Invocation) -> Listing? {
  // A listed call is never ignored: it either passes its work on, or is linked to the screen.
  claim if invocation.listing is not none
      or (name is some(known)
        and any declaration in old @call_lines { declaration.matches(known) }) {
    (result is not none and Tracer.deliver_all(_, invocation, :work(invocation, result)) called)
      or Tracer.link(_, invocation.caller, invocation.site, :screen) called
  }

  claim if is_handed_off(old @call_lines, name, invocation) {
    is_handoff(result) and Tracer.deliver_all(_, invocation, :work(invocation, result)) called
  }

  claim before Cells<Location, Value, Use>.watch(_, _, use) {
    if is_handed_off(old @call_lines, name, invocation) { use.runs_work_on_main() }
  }

  claim before Cells<Location, Value, Use>.add(_, _, value) {
    if is_handed_off(old @call_lines, name, invocation) and value is :crossing(runner, _, _) {
      runner is :code(:main)
    }
  }

  claim before Tracer.link(_, linked, _, _) { linked == invocation.caller }
  claim before Cells<Location, Value, Use>.watch(_, _, next) { may_follow(invocation.caller, next) }

  by_name = if name is some(known) { @listing_of(known) } else { none }
  listing = try stronger(by_name, invocation.listing)
  @mark_applied(listing)
  if listing.role is :main_only {
    if invocation.caller is :library_thread {
      for id in listing.ids {
        @background.reserved_entries.add(name else @call_lines[id].pattern)
      }
    }

    @link(invocation.caller, invocation.site, :screen)
    return none
  }

  purpose = @program.sites[invocation.site].purpose
  if purpose is :make_decorator { _ = @behind_listing(listing, invocation.result) }

  if purpose is :decorate and invocation.argument(0) is some(function) {
    runner = @runner(invocation, listing)
    @cells.add(invocation.result, :crossing(runner, invocation.site, function))
    @run_work(runner, invocation, :position(0), function)
  }

  @deliver_all(invocation, :work(invocation, listing))
  listing
}

fn Tracer.mark_applied(edit self, listing: Listing) {
  for id in listing.ids { @applied_lines.add(@call_lines[id].line) }
}

// Calls code that can't be seen. Unless it's declared or only logs, it runs its callbacks on the
// caller's thread.
fn Tracer.call_outside(edit self, name: Str?, invocation: Invocation, returned: Value? = none) {
  // A library's handoff gives its work to the main thread, and to no other.
  claim if is_handed_off(old @call_lines, name, invocation) {
    Tracer.link never called
      and any Tracer.deliver_all(_, call, recipient) returned _ {
        call == invocation and recipient is :work(_, listing) and is_handoff(listing)
      }
  }

  claim before Cells<Location, Value, Use>.watch(_, _, use) {
    if is_handed_off(old @call_lines, name, invocation) { use.runs_work_on_main() }
  }

  @obstacles.unsuitable.add(invocation.site)  // It may never return, as in asyncio.run(serve()).
  is_moved = @cross_boundary(name, invocation) is not none
  purpose = @program.sites[invocation.site].purpose
  if purpose is :decorate {
    // A library's decorator is taken to leave the function as it is.
    if not is_moved and invocation.argument(0) is some(function) {
      @flow(function, invocation.result)
    }

    return
  }

  if is_moved and purpose is :make_decorator { return }
  if returned is some(value) { @cells.add(invocation.result, value) }
  if is_moved { return }

  if name is some(known) and is_logging_call(known) {
    _ = @spread_items(invocation, none)  // The caller still loops over what it spreads.
  } else {
    @deliver_all(invocation, :work(invocation, none))
  }
}

// Has `runner` call one argument of `carrier` with the arguments after it, as `after(0, show, 5)`
// does, or with those in `args` and `kwargs`, as a Thread does.
fn Tracer.run_work(
  edit self,
  runner: Caller,
  carrier: Invocation,
  selector: Selector?,
  argument: Cell,
) {
  work = @work_in(argument, with_keys: runner is :code(:main) | :new_thread)
  run = Invocation { ..@from_nowhere(carrier.site), caller: runner }
  if selector is some(:position(position)) {
    @cells.watch(work, :call(Invocation {
      ..run,
      arguments: carrier.arguments,
      shift: carrier.shift - position - 1,
    }))
  }

  named = carrier.arguments.named.filter(
    ((name, _)) => selector != :keyword(name) and not declarations.is_for_arguments(name)
  )

  // Timer(1, show, [5]) packs them too, and can't be told from submit(show, [5]).
  after: Size? = if runner is :new_thread and selector is some(:position(position)) {
    position
  } else {
    none
  }

  arguments = Arguments { named, spread: @packed_arguments(carrier, after) }
  @cells.watch(work, :call(Invocation { ..run, arguments }))
}

// Returns a call's `args` and `kwargs`, and any positional arguments that come after a position.
fn Tracer.packed_arguments(edit self, carrier: Invocation, after: Size?) -> List<Cell> {
  var packed = List<Cell>()
  for (selector, cell) in carrier.passed() {
    if is_packed(selector, after) { packed.push(cell) }
  }

  if carrier.arguments.spread.is_empty() { return packed }
  forwarded = @cells.at(:packed_for(carrier.site, carrier.result))
  for cell in carrier.arguments.spread {
    @cells.watch(
      cell,
      :spread(:packed(after, forwarded), carrier.arguments.positional.size + carrier.shift),
    )
  }

  packed + [forwarded]
}

fn is_packed(argument: Selector, after: Size?) -> Bool {
  match argument {
    :keyword(name) => declarations.is_for_arguments(name)
    :position(position) => after is some(last) and position > last
  }
}

// Returns what can be run in a cell, or in its containers at any depth, as in post([a, b]).
// A dict's keys only count for a declared call.
fn Tracer.work_in(edit self, cell: Cell, with_keys: Bool) -> Cell {
  work = @cells.at(:work_in(cell, with_keys))
  @cells.watch(cell, :gather_work(work, with_keys))
  work
}

// The values that run the exhibit's code, apart from a class or an object that can be called.
spec fn Value.is_callback(self) -> Bool {
  self is :function(_)
    | :method(_, _)
    | :partial(_, _, _)
    | :paused(_)
    | :crossing(_, _, _)
    | :started(_, _)
}

fn Tracer.gather_work(edit self, value: Value, to: Cell, with_keys: Bool) {
  claim if value.is_callback() { Cells<Location, Value, Use>.add(_, to, value) called }

  if value is :container(container) {
    @flow(@work_in(@items(container), with_keys), to)
    if with_keys { @flow(@work_in(@keys(container), with_keys), to) }
  } else if value is :record(record) {
    @flow(@work_in(@items(@fields(record)), with_keys), to)
  } else if value is :object(object) and object.site is not none {
    @flow(@own_method(object, "__call__"), to)
  } else if value is :unknown or @is_work(value) {
    @cells.add(to, value)
  }
}

// A declared function's own body doesn't get the work itself, so however it's written, the work
// only runs where it's declared to.
fn Tracer.without_work(edit self, argument: Cell) -> Cell {
  rest = @cells.at(:without_work(argument))
  @cells.watch(argument, :copy_unless_work(rest))
  rest
}

// An object is work if it has a __call__, which can't be told until its bases are known.
fn Tracer.copy_unless_work(edit self, value: Value, to: Cell) {
  @backlog.arguments.push_back((to, value))
}

fn Tracer.add_unless_work(edit self, cell: Cell, value: Value) {
  claim before Cells<Location, Value, Use>.add(_, _, added) {
    (if value.is_callback() { added is :withheld })
      and if value is :container(_) { added is :container(view) and view.hides_work }
  }

  // A library's object, such as a widget, isn't kept from the body, and nor is what may hold one.
  claim if value is :library_result(_) | :unknown {
    Cells<Location, Value, Use>.add(_, cell, value) called
  }

  claim if value is :container(_) | :record(_) {
    any Cells<Location, Value, Use>.add(_, to, added) returned _ {
      to == cell and added is :container(_) | :record(_)
    }
  }

  if value is :container(container) {
    return @cells.add(cell, :container(@container_without_work(container)))
  }

  if value is :record(record) { @cells.add(cell, :record(@record_without_work(record))) }

  // If the cell were left empty, a call of it would be taken for a library's, and run its
  // arguments.
  @cells.add(cell, if @is_work(value) { :withheld } else { value })
}

fn Tracer.is_work(edit self, value: Value) -> Bool {
  match value {
    :function(_) | :paused(_) | :method(_, _) | :partial(_, _, _) | :crossing(_, _, _) => true
    :library(_) | :listed(_, _) | :container(_) | :container_method(_, _) => true
    :repeater(_, _, _) | :call_per_item(_, _, _) | :record(_) | :started(_, _) => true
    :object(Object { class, site }) => site is none or @defines([class_value(class)], "__call__")
    :module(_) | :super(_, _) | :descriptor(_, _) | :entry(_, _) | :order(_) | :marker(_) => false
    :standard(_) | :library_result(_) | :unknown | :withheld | :absent => false
  }
}
