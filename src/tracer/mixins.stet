// A library's class that comes before one of the exhibit's, as in `class Panel(Label, Saved)`.
//
// Whether it has a method that the mixin defines can't be seen. It's taken to, if the list says so.
part of tracer

// Asks the libraries that Python would search before it found the exhibit's own member.
fn Tracer.ask_earlier_libraries(edit self, lookup: Lookup) {
  if @ancestry([lookup.start()]).all(class => @written_bases(class).size < 2) { return }
  if not @wait_lines.is_empty() { @mixin_lookups.push(lookup) }
  for base in @bases_before_mixin(lookup) {
    if @is_listed_member(base, lookup.access.name) { @inherit_from_library(base, lookup) }
  }
}

// The same for the waits lines, once each base has its markers.
fn Tracer.mark_earlier_libraries(edit self, lookup: Lookup) {
  name = lookup.access.name
  for base in @bases_before_mixin(lookup) {
    for line in @wait_lines.filter(line => line.has_exact_end()) {
      fits = (base is :marker(:name(class)) and line.matches("{class}.{name}"))
        or (name == "__init__" and base == :marker(:wait(line.line)))
      if fits { @cells.add(lookup.access.cell, :marker(:wait(line.line))) }
    }
  }
}

fn Tracer.bases_before_mixin(edit self, lookup: Lookup) -> List<Value> {
  var known = Map<Value, List<Value>>()
  order = @search_order(lookup.start(), edit known)
  skipped = order.find_where(class => class == lookup.above.map(class_value))
  searched = if skipped is some(last) { order[last + 1..] } else { order[..] }
  (program, name) = (@program, lookup.access.name)
  mixin = searched.find_where(class => namespace_of(program, class)?.members.has(name) == true)
    else return []
  searched[..mixin]
}

fn Tracer.is_listed_member(self, base: Value, name: Str) -> Bool {
  if base is :declared(listing, _) {
    return name == "__init__" and listing.ids.any(id => @declarations[id].has_exact_end())
  }

  class = if base is :library(known) { known[..] } else { "" }  // Only `*.` fits one with no name.
  @declarations.any(line => {
    line.has_exact_end()
      and (line.matches("{class}.{name}") or (name == "__init__" and line.matches(class)))
  })
}

fn Tracer.written_bases(edit self, class: Value) -> List<Cell> {
  program = @program
  match class {
    :object(own) => program.classes[own.class].bases.map(base => @global(base))
    :declared(_, behind) => [behind]
    else => []
  }
}

// Returns a class's __mro__, as far as it can be seen.
fn Tracer.search_order(
  edit self,
  class: Value,
  edit known: Map<Value, List<Value>>,
) -> List<Value> {
  if known.get(class) is some(order) { return order }
  known[class] = []  // After `class Panel(Panel)`, a class is among its own bases.

  // If a base may be one of several classes, a library's is put first, so that it isn't hidden.
  bases = @written_bases(class)
    .flat_map(cell => @cells.values_in(cell).sorted_by(base => base is :object(_)))
    .filter(base => base != class)
  orders = bases.map(base => @search_order(base, edit known))
  order: List<Value> = [class] + merge_orders(orders + [bases])
  known[class] = order
  order
}

// This is Python's C3 merge. If the orders disagree, the first one wins.
fn merge_orders(take orders: List<List<Value>>) -> List<Value> {
  var merged = List<Value>()
  loop {
    orders.retain(order => not order.is_empty())
    if orders.is_empty() { return merged }

    ready = orders.find_where(order => {
      not orders.any(other => other[1..].any(later => is_same_class(later, order[0])))
    })

    next = orders[ready else 0].remove(0)
    for edit order in orders { order.retain(class => not is_same_class(class, next)) }
    merged.push(next)
  }
}

fn is_same_class(a: Value, b: Value) -> Bool {
  if (a, b) is (:declared(first, _), :declared(second, _)) { return first == second }
  a == b and a is not :unknown | :standard(_)  // Each of these stands for many classes.
}
