// Lists, tuples, sets, dicts and queues.
part of tracer

// A container is known by the cell that it was first put in.
type Container {
  origin: Cell,
  is_dict: Bool = false,
  class: Text? = none,  // Its class's name, such as queue.Queue, if a line spells that out.
  // It has the items of an instance of the exhibit's own subclass, and goes wherever that does.
  is_inherited: Bool = false,
  // This is a copy for a listed function's own body.
  is_view: Bool = false,
}

// An entry's key is only kept if it's a tuple's position or a literal string. An entry with no key
// may be found under any, and a search with no key finds every entry.
fn keys_may_match(a: Selector?, b: Selector?) -> Bool { a is none or b is none or a == b }

fn Tracer.new_container(
  edit self,
  origin: Cell,
  is_dict: Bool = false,
  class: Str? = none,
) -> Container {
  container = Container { origin, is_dict, class }
  @cells.add(origin, :container(container))
  container
}

// Returns an instance's items, if `base` is a container's class.
fn Tracer.inherited_container(edit self, instance: Object, base: Value) -> Container? {
  class: Str? = if base is :library(name) { name } else { none }
  kind = if base is :standard(known) { known } else { try standard_named(try class) }
  if not kind.makes_container() { return none }

  Container {
    origin: @cells.at(:beside(instance)),
    is_dict: kind is not :collect,
    class,
    is_inherited: true,
  }
}

// Returns the cell for what's stored under a key.
fn Tracer.entry(edit self, container: Container, key: Selector? = none) -> Cell {
  cell = @cells.at(:entry(container, key))
  @cells.add(@cells.at(:entries(container)), :entry(key, cell))
  cell
}

fn Tracer.keys(edit self, container: Container) -> Cell { @cells.at(:keys(container)) }

fn Tracer.add_entry(edit self, owner: Value, key: Selector?, key_cell: Cell, cell: Cell) {
  :container(container) = owner else return
  @flow(key_cell, @keys(container))
  @flow(cell, @entry(container, key))
}

// What to do with each entry of a container.
type EntryUse =
  | read(key: Selector?, to: Cell)
  | copy_into(Container)
  | copy_to_view(Container, WorkForm)
  | deliver(Recipient, shift: Int)

fn Tracer.each_entry(edit self, container: Container, use: EntryUse) {
  @cells.watch(@cells.at(:entries(container)), :entry(use))
}

fn Tracer.items(edit self, container: Container) -> Cell {
  items = @cells.at(:items(container))
  @each_entry(container, :read(none, items))
  items
}

fn Tracer.use_entry(edit self, use: EntryUse, entry: Value) {
  :entry(key, cell) = entry else panic("a container's entries are all entries")
  match use {
    :read(wanted, to) => if keys_may_match(key, wanted) { @flow(cell, to) }
    :deliver(recipient, shift) => @deliver_entry(recipient, shift, key, cell)
    :copy_into(other) => @flow(cell, @entry(other, key))
    :copy_to_view(view, form) => @flow(@with_work_as(cell, form), @entry(view, key))
  }
}

fn Tracer.merge(edit self, source: Container, into: Container) {
  // Joining and slicing move a tuple's items, so their positions are dropped.
  if not source.is_dict { return @flow(@items(source), @entry(into)) }

  @each_entry(source, :copy_into(into))
  @flow(@keys(source), @keys(into))
}

fn Tracer.copy_container(edit self, source: Value, to: Cell, span: Span?) {
  if source is :container(container) {
    @merge(container, @new_container(to, container.is_dict))
  } else if source is :record(record) {
    @read_positions(record, none, span, @entry(@new_container(to)))
  }
}

fn Tracer.get_item(edit self, owner: Value, access: Access, key: Selector?) {
  match owner {
    :container(container) if key is none => @flow(@items(container), access.cell)
    :container(container) => @each_entry(container, :read(key, access.cell))
    :record(record) => @read_positions(record, key, access.span, access.cell)
    :object(Object { class, site: none }) =>
      @backlog.class_items.push_back((class, key, access.cell))
    :standard(_) => @cells.add(access.cell, owner)
    :library(name) if @may_be_generic(name) => @cells.add(access.cell, owner)
    :object(_) => @call_method(owner, "__getitem__", access.as_reading())
    :library(_) | :library_result(_) | :unknown => @cells.add(access.cell, :unknown)
    :withheld | :absent => @cells.add(access.cell, owner)
    else => {}
  }
}

fn Tracer.set_item(edit self, owner: Value, access: Access, key: Selector?, key_cell: Cell) {
  if owner is :container(container) and @listed_member(container, "__setitem__") is none {
    @add_entry(owner, key, key_cell, access.cell)
  } else {
    arguments = Arguments { positional: [key_cell, access.cell] }
    @call_method(owner, "__setitem__", Invocation { ..@as_invocation(access), arguments })
  }
}

// Finds what a loop over `owner` gets, or just the item that's unpacked at a position.
fn Tracer.iterate(edit self, owner: Value, access: Access, position: Selector?) {
  is_stream = @program.sites[access.site].purpose is :repeat or access.caller is :drawer(_)
  if is_stream and @may_be_endless(owner) { @mark_blocking(access.caller) }

  match owner {
    :container(container) if container.is_dict => @flow(@keys(container), access.cell)
    :paused(frame) => @run(frame, access.as_reading())
    :repeater(_, _, _) | :started(_, _) => @call(owner, access.as_reading())
    :object(Object { site: some(_), .. }) => {
      iterator = @cells.at(:iterator_for(access.cell))
      awaited = @cells.at(:awaited_for(access.cell))
      for (name, result) in [
        ("__iter__", iterator),
        ("__aiter__", iterator),
        ("__next__", access.cell),
        ("__anext__", awaited),
      ] {
        // The writer of a map or a generator expression has already asked for the iterator.
        if access.name == "__next__" and result == iterator { continue }
        @call_method(owner, name, Invocation { ..access.as_reading(), result })
      }

      @cells.watch(awaited, :wait_for(access))
      @cells.watch(iterator, :iterate(access, position))
    }
    else => @get_item(owner, access, position)
  }
}

// A loop such as `for line in port` may never end. What the display returns isn't a sensor's
// stream.
fn Tracer.may_be_endless(self, value: Value) -> Bool {
  match value {
    :library_result(name) => not (@listing_of(name) is some(listing) and listing.role is :main_only)
    :library(_) | :unknown => true
    else => false
  }
}

// Loops over one of a call's arguments, and puts the items in `to`.
fn Tracer.drain(
  edit self,
  argument: Cell,
  invocation: Invocation,
  to: Cell,
  position: Selector? = none,
) {
  @cells.watch(argument, :iterate(invocation.as_loop(to), position))
}

// The same, for a call such as enumerate(), which leaves a repeater to whoever loops over its
// result.
fn Tracer.wrap(edit self, argument: Cell, invocation: Invocation, to: Cell) {
  @cells.watch(argument, :wrap(invocation.as_loop(to), invocation.result))
}

fn Tracer.wrap_source(edit self, source: Value, access: Access, wrapper: Cell) {
  if source is :repeater(_, _, _) { return @cells.add(wrapper, source) }
  @iterate(source, access, none)
}

fn Invocation.as_loop(self, items: Cell) -> Access {
  Access { caller: @caller, site: @site, name: "__iter__", cell: items }
}

// Makes `result` a list of tuples, and returns the one that stands for them all.
fn Tracer.list_of_tuples(edit self, result: Cell) -> Container {
  @new_container(@entry(@new_container(result)))
}

type ContainerMethod =
  | add
  | extend
  | fetch
  | set_default
  | duplicate
  | combine
  | keys
  | values
  | items
  | pop_item

table container_method(name: Str) -> ContainerMethod? {
  "append" or "appendleft" or "add" or "insert" or "put" or "put_nowait" => :add
  "extend" or "extendleft" or "update" or "sort" => :extend
  "__init__" or "__iadd__" or "__ior__" or "symmetric_difference_update" => :extend
  "get" or "get_nowait" or "pop" or "popleft" or "__getitem__" or "__next__" => :fetch
  "setdefault" or "__setitem__"     => :set_default
  "union" or "symmetric_difference" => :combine
  "popitem"                         => :pop_item
  "copy" or "difference" or "intersection" or "__iter__" => :duplicate
  "keys"                            => :keys
  "values"                          => :values
  "items"                           => :items
  _                                 => none
}

fn Tracer.call_container_method(
  edit self,
  container: Container,
  method: ContainerMethod,
  invocation: Invocation,
) {
  result = invocation.result

  // A queue's `put` may be a handoff, but a dict's `update` isn't a widget's, whatever fits its
  // name.
  if invocation.listing is some(listing) and listing.role is not :main_only {
    _ = @cross_boundary(none, invocation)
    return
  }

  match method {
    :add => @deliver_all(invocation, :items(container))
    :extend => @fill(container, invocation)
    :fetch | :set_default => {
      @flow(@items(container), result)
      if method is :set_default {
        @flow(@argument(invocation, 0) else return, @keys(container))
      }

      fallback = @argument(invocation, 1) else return
      @flow(fallback, if method is :set_default { @entry(container) } else { result })
    }
    :duplicate | :combine => {
      made = @new_container(result, container.is_dict)
      @merge(container, made)
      if method is :combine { @fill(made, invocation) }
    }
    :keys => @flow(@keys(container), @entry(@new_container(result)))
    :values => @flow(@items(container), @entry(@new_container(result)))
    :items | :pop_item => {
      pair = if method is :items { @list_of_tuples(result) } else { @new_container(result) }
      @flow(@keys(container), @entry(pair, :position(0)))
      @flow(@items(container), @entry(pair, :position(1)))
    }
  }
}

// Adds the items of a call's arguments to a container, as list() and dict() do.
fn Tracer.fill(edit self, container: Container, invocation: Invocation) {
  for (name, cell) in invocation.arguments.named {
    if container.is_dict {
      @flow(cell, @entry(container, :keyword(name)))
    } else if name == "iterable" {
      @drain(cell, invocation, @entry(container))
    } else if name == "key" {
      @call_back(cell, invocation, [@items(container)], @cells.at(:discarded))
    }
  }

  if container.is_dict {
    for cell in @positional(invocation) + invocation.arguments.spread {
      @cells.watch(cell, :fill_dict(container, invocation.caller, invocation.site))
    }
  } else {
    for cell in @positional(invocation) { @drain(cell, invocation, @entry(container)) }
  }
}

// A dict is filled from another dict, or from pairs.
fn Tracer.fill_dict(edit self, source: Value, dict: Container, caller: Caller, site: SiteId) {
  if source is :container(other) and other.is_dict { return @merge(other, dict) }
  invocation = Invocation { ..@from_nowhere(site), caller }
  pairs = @cells.at(:pairs_for(dict))
  @drain(@constant(source), invocation, pairs)
  @drain(pairs, invocation, @keys(dict), :position(0))
  @drain(pairs, invocation, @entry(dict), :position(1))
}
