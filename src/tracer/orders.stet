// The order in which Python searches a class and its ancestors: its __mro__.
//
// That depends on what each base turns out to be. So it's worked out when no more values are on
// their way, and again if a base gets another. A search follows every order that the class may
// have.
part of tracer

// Each base that may be one of several classes multiplies the orders. Past this many ways to
// choose, every ancestor is searched, which finds a little more than Python would.
const max_choices = 8

type Order =
  | exact(List<Value>)
  | plain  // No ancestor has two bases, so a search can just go up through them.
  | any(ancestors: List<Value>)

fn Value.as_order(self) -> read Order {
  :order(order) = self else panic("a class's orders are all orders")
  order
}

// Each class's bases, as they're written.
type Family = Map<Value, List<Value>>

fn Tracer.watch_orders(edit self, class: ClassId, use: Use) {
  @cells.watch(@constant(class_value(class)), :reorder(class))
  @cells.watch(@cells.at(:orders(class)), use)
}

fn Tracer.reorder(edit self, class: ClassId, new_ancestor: Value) {
  @backlog.unordered.add(class)
  _ = @mixin_orders.swap_remove(class)
  @watch_bases(new_ancestor, :reorder(class))
}

fn Tracer.add_orders(edit self, class: ClassId) {
  for order in @possible_orders(class_value(class)) {
    @cells.add(@cells.at(:orders(class)), :order(order))
  }
}

fn Tracer.possible_orders(edit self, class: Value) -> List<Order> {
  ancestors =
    graph.reachable([class], heir => @written_bases(heir).flat_map(base => @classes_in(base)))
  if ancestors.all(heir => @written_bases(heir).size < 2) { return [:plain] }

  var families: List<Family> = [Family()], library_count = 0
  for heir in ancestors {
    for base in @written_bases(heir) {
      choices = @classes_in(base).filter(choice => choice != heir)
      if choices.is_empty() { continue }
      if families.size * choices.size > max_choices {
        return [:any(ancestors.keys().filter(ancestor => ancestor != class))]
      }

      if choices.any(is_library_class) { library_count += 1 }
      if choices.size > 1 {
        families = families.flat_map(family => List.filled(choices.size, family))
      }

      for at in 0..families.size {
        families[at].get_or_insert(heir, []).push(choices[at % choices.size])
      }
    }
  }

  var orders = families.map(family => Order.exact(order_in(family, class)))
  if library_count > 1 {
    orders += families.map(family => Order.exact(order_in(family, class, are_libraries_kin: true)))
  }

  orders
}

// Returns what a written base may be.
fn Tracer.classes_in(self, base: Cell) -> List<Value> {
  graph
    .reachable(@cells.values_in(base), value => match value {
      :declared(_, behind) => @cells.values_in(behind)
      :started(_, work) => [work]
      else => []
    })
    .keys()
    .filter(value => value is not :declared(_, _) | :started(_, _))
}

fn is_library_class(class: Value) -> Bool {
  class is :library(_) | :unknown | :standard(_) and class is not :standard(:inert)
}

// Finds what a class with several bases inherits.
fn Tracer.inherit_in_order(edit self, order: Order, class: ClassId, name: Str, to: Cell) {
  members = if order is :exact(classes) {
    @first_member(classes[1..], name)
  } else {
    @members_of(@global(@program.classes[class].namespace.bases), name)
  }

  @flow(members, to)
}

// Does `super().name` in a method of `class`, for an object that has this order.
fn Tracer.look_up_next(edit self, order: Order, class: ClassId, lookup: Lookup) {
  name = lookup.access.name
  if order is :any(ancestors) {
    for ancestor in ancestors.filter(other => other is :object(own) and own.class != class) {
      @cells.watch(@field(ancestor, name), :bind(copy lookup))
    }
  }

  :exact(classes) = order else return @look_in_bases(class, lookup)
  at = classes.find(class_value(class)) else return @look_in_bases(class, lookup)
  later = classes[at + 1..]
  @cells.watch(@first_member(later, name), :bind(lookup))
  if later.any(next => @surely_defines(next, name)) {
    return @backlog.answered_lookups.push_back(lookup)
  }

  // A library's class is asked by way of the place where it's written, which gets its markers too.
  written = classes
    .flat_map(heir => @written_bases(heir))
    .filter(base => @classes_in(base).any(held => held is not :object(_) and later.has(held)))
  @look_outside(written, lookup)
}

fn Tracer.first_member(edit self, order: [Value], name: Str) -> Cell {
  last = order.find_where(class => @surely_defines(class, name)) else order.size - 1
  searched = order[..last + 1].filter_map(class => class.as_object()?.class)

  // Until a class defines the name, it may have been assigned from outside.
  found = @cells.at(:first_member(searched, name))
  for class in searched { @flow(@field(class_value(class), name), found) }
  found
}

fn Tracer.surely_defines(self, class: Value, name: Str) -> Bool {
  class is :object(own) and @program.classes[own.class].sure_members.has(name)
}

// Returns one order, which has all that each base may be. A library's class is put first among
// those, so that it isn't hidden. It's empty unless an ancestor has several bases.
fn Tracer.mixin_order(edit self, class: Value) -> List<Value> {
  :object(own) = class else return []
  if not @survey.has_mixins { return [] }
  if @mixin_orders.get(own.class) is some(order) { return order }

  var family = Family(), has_mixin = false
  for heir in @lineage(class) {
    bases = @written_bases(heir)
    if bases.size > 1 { has_mixin = true }
    family[heir] = bases
      .flat_map(cell => @cells.values_in(cell).sorted_by(base => base is :object(_)))
      .filter(base => base != heir)
  }

  order: List<Value> = if has_mixin { order_in(family, class) } else { [] }
  @mixin_orders[own.class] = order
  @cells.watch(@constant(class), :reorder(own.class))
  order
}

// The libraries' own bases can't be seen. If they're kin, they share one, which holds back whatever
// is written after them.
fn order_in(family: Family, class: Value, are_libraries_kin: Bool = false) -> List<Value> {
  var known = Map<Value, List<Value>>()
  linearize(family, class, are_libraries_kin, edit known)
}

fn linearize(
  family: Family,
  class: Value,
  are_libraries_kin: Bool,
  edit known: Map<Value, List<Value>>,
) -> List<Value> {
  if known.get(class) is some(order) { return order }
  bases = family.get(class) else return [class]
  known[class] = []  // After `class Panel(Panel)`, a class is among its own ancestors.

  orders = bases.map(base => linearize(family, base, are_libraries_kin, edit known))

  // Classes that can't be told apart are only kept once in a row, or each diamond would double
  // them.
  var order: List<Value> = [class], row_start = 1
  for next in merge_orders(orders + [bases], are_libraries_kin) {
    if not order[row_start..].has(next) { order.push(next) }
    if next is :object(_) { row_start = order.size }
  }

  known[class] = order
  order
}

// This is Python's C3 merge. If the orders disagree, the first one wins.
fn merge_orders(take orders: List<List<Value>>, are_libraries_kin: Bool) -> List<Value> {
  var merged = List<Value>()
  loop {
    orders.retain(order => not order.is_empty())
    if orders.size <= 1 { return merged + (orders.pop() else []) }

    var ready: Size? = none
    for at, order in orders {
      if orders.any(other => other[1..].any(later => is_same_class(later, order[0]))) { continue }
      ready = at
      is_held_back = are_libraries_kin
        and is_library_class(order[0])
        and order.size > 1
        and orders[at + 1..].any(other => other[1..].any(is_library_class))
      if not is_held_back { break }
    }

    next = orders[ready else 0].remove(0)
    for edit order in orders { order.retain(class => not is_same_class(class, next)) }
    merged.push(next)
  }
}

fn is_same_class(a: Value, b: Value) -> Bool {
  if (a, b) is (:declared(first, _), :declared(second, _)) { return first == second }
  a == b and a is not :unknown | :standard(_)  // Each of these stands for many classes.
}
