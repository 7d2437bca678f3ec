// Passing a call's arguments on, including those that are spread with * or **.
part of tracer

type Arguments {
  positional: List<Cell> = [],
  named: List<(Text, Cell)> = [],
  // The containers in these are spread. The items of a sequence come after `positional`.
  spread: List<Cell> = [],
}

// What gets a call's arguments. It only has a listing if that moves the call's work to another
// thread.
type Recipient =
  | parameters(FrameId, listing: Listing?, SiteId)
  | fields(Object, positional: List<Text>, named: List<Text>, listing: Listing?, SiteId)
  | record(Record)
  | items(Container)
  | packed(after: Size?, to: Cell)
  | work(carrier: Invocation, listing: Listing?)

fn Tracer.arguments(edit self, frame: FrameId, passed: python.Arguments) -> Arguments {
  Arguments {
    positional: passed.positional.map(variable => @variable(frame, variable)),
    named: passed.named.map(((name, variable)) => (copy name, @variable(frame, variable))),
    spread: passed.spread.map(variable => @variable(frame, variable)),
  }
}

fn Invocation.argument(self, position: Size) -> Cell? {
  @arguments.positional.get(position - @shift)
}

fn Invocation.named(self, keyword: Str) -> Cell? {
  (_, cell) = try @arguments.named.first_where(((name, _)) => name == keyword)
  cell
}

fn Invocation.without_first(self) -> Invocation { Invocation { ..self, shift: @shift - 1 } }

// Returns a method's self, whether it's bound or passed first, and the rest of its call.
fn Tracer.split_receiver(edit self, invocation: Invocation) -> (Cell, Invocation)? {
  if invocation.receiver is some(receiver) { return (@constant(:object(receiver)), invocation) }
  (try invocation.argument(0), invocation.without_first())
}

// Returns what may be at a position, even if it's spread there.
fn Tracer.argument(edit self, invocation: Invocation, position: Size) -> Cell? {
  if invocation.argument(position) is some(cell) { return cell }
  index = try Size.of(position - invocation.shift - invocation.arguments.positional.size)
  @spread_items(invocation, :position(index))
}

// Returns the positional arguments. All those that are spread share the last cell.
fn Tracer.positional(edit self, invocation: Invocation) -> List<Cell> {
  var cells = List<Cell>()
  for (selector, cell) in invocation.passed() {
    if selector is :position(_) { cells.push(cell) }
  }

  if @spread_items(invocation, none) is some(items) { cells.push(items) }
  cells
}

fn Tracer.spread_items(edit self, invocation: Invocation, position: Selector?) -> Cell? {
  if invocation.arguments.spread.is_empty() { return none }
  items = @cells.at(:spread_from(invocation.arguments.spread, position))
  for cell in invocation.arguments.spread { @drain(cell, invocation, items, position) }
  items
}

// Returns the arguments that aren't spread, as the callee sees them.
fn Invocation.passed(self) -> List<(Selector, Cell)> {
  var passed = List<(Selector, Cell)>()
  for index, cell in @arguments.positional {
    if Size.of(index + @shift) is some(position) { passed.push((:position(position), cell)) }
  }

  for (name, cell) in @arguments.named { passed.push((:keyword(name), cell)) }

  passed
}

fn Tracer.deliver_all(edit self, invocation: Invocation, recipient: Recipient) {
  claim every (selector, cell) in invocation.passed() {
    Tracer.deliver(_, recipient, selector, cell) called
  }

  for (selector, cell) in invocation.passed() { @deliver(recipient, selector, cell) }

  use = Use.spread(recipient, invocation.arguments.positional.size + invocation.shift)
  for cell in invocation.arguments.spread {
    @cells.watch(cell, use)
    @cells.watch(cell, :unroll(invocation.as_loop(@cells.at(:unrolled(cell)))))
    @cells.watch(@cells.at(:unrolled(cell)), use)
  }
}

fn Tracer.spread(edit self, packed: Value, recipient: Recipient, shift: Int) {
  if packed is :container(container) {
    @each_entry(container, :deliver(recipient, shift))
  } else if packed is :record(record) {
    @each_entry(@positions(record), :deliver(recipient, shift))
  }
}

// Makes a list of the items of a generator or of an object, so that they can be spread.
fn Tracer.unroll(edit self, source: Value, access: Access) {
  if source is :paused(_) | :repeater(_, _, _) | :started(_, _) | :object(_) {
    @iterate(source, Access { ..access, cell: @entry(@new_container(access.cell)) }, none)
  }
}

fn Tracer.deliver_entry(edit self, recipient: Recipient, shift: Int, key: Selector?, cell: Cell) {
  some(:position(index)) = key else return @deliver(recipient, key, cell)
  if Size.of(index + shift) is some(position) { @deliver(recipient, :position(position), cell) }
}

// An argument has no selector if it was spread from an entry with no key. It may then be any of
// them.
fn Tracer.deliver(edit self, recipient: Recipient, selector: Selector?, cell: Cell) {
  // What can be run in a handoff's argument is called from the main thread, and from no other.
  claim if recipient is :work(_, some(listing))
      and listing.role is :handoff
      and listing.selects(@call_lines, selector) {
    any Cells<Location, Value, Use>.watch(_, watched, use) returned _ {
      use is :call(_) and Tracer.work_in(_, cell, _) returned watched
    }
  }

  claim before Cells<Location, Value, Use>.watch(_, _, use) {
    if recipient is :work(_, listing) and is_handoff(listing) { use.runs_work_on_main() }
  }

  // If the handoff is the exhibit's own function, its body only gets the rest of that argument. A
  // thread start's gets the work as well, tied to the listed call.
  claim before Tracer.pass(_, _, _, passed) {
    if recipient is :parameters(_, some(listing), site)
        and listing.selects(old @call_lines, selector) {
      if listing.role is :thread {
        Tracer.with_work_started(_, cell, site) returned passed
      } else {
        Tracer.without_work(_, cell) returned passed
      }
    }
  }

  match recipient {
    :parameters(frame, listing, site) => {
      has_receiver = @frames.items[frame].receiver is not none
      parameter: Selector? = match selector {
        some(:position(position)) if has_receiver => :position(position + 1)
        else => selector
      }

      is_work = listing is some(known) and @is_work_parameter(known, frame, selector)
      @pass(frame, parameter, if is_work { @given_to_body(cell, listing, site) } else { cell })
    }
    :fields(instance, positional, named, listing, site) => for name in named {
      spellings = spellings_of(name, positional.find(name))
      if not spellings.any(spelling => keys_may_match(selector, spelling)) { continue }
      is_work = listing is some(known) and known.selects_either(@call_lines, selector, spellings)
      @flow(
        if is_work { @given_to_body(cell, listing, site) } else { cell },
        @field(:object(instance), name),
      )
    }
    :record(record) => @put_field(record, selector, cell)
    :items(container) => @flow(cell, @entry(container))
    :packed(after, to) => if selector is not some(known) or is_packed(known, after) {
      @flow(cell, to)
    }
    :work(carrier, listing) => {
      if listing is some(known) and not @holds_work(known, carrier, selector) { return }
      @run_work(@runner(carrier, listing), carrier, selector, cell)
    }
  }
}

// The ways that a call can pass one parameter.
fn spellings_of(keyword: Str?, position: Size?) -> List<Selector> {
  var spellings = List<Selector>()
  if keyword is some(name) { spellings.push(:keyword(name)) }
  if position is some(at) { spellings.push(:position(at)) }
  spellings
}

fn Tracer.pass(edit self, frame: FrameId, selector: Selector?, cell: Cell) {
  (program, has_receiver) = (@program, @frames.items[frame].receiver is not none)
  function = program.functions[@frames.items[frame].closure.function]
  var is_taken = false
  for parameter in function.parameters {
    fits = match selector {
      some(:position(position)) => parameter.position == position
      some(:keyword(name)) => parameter.keyword == name
      none => not (has_receiver and parameter.position == 0)
    }

    if not fits { continue }
    @flow(cell, @variable(frame, parameter.variable))
    is_taken = selector is not none
  }

  if is_taken { return }
  if function.more_named is some(variable) and selector is not some(:position(_)) {
    @flow(cell, @entry(@new_container(@variable(frame, variable), is_dict: true), selector))
  }

  if function.more_positional is some(variable) and selector is not some(:keyword(_)) {
    // Without the bound, `def f(*more): f(1, *more)` would make positions forever.
    key: Selector? = match selector {
      some(:position(position)) if position <= @survey.most_arguments => {
        :position(position - function.parameters.count(parameter => parameter.position is not none))
      }
      else => none
    }

    @flow(cell, @entry(@new_container(@variable(frame, variable)), key))
  }
}
