// The order in which Python searches a class and its ancestors: its __mro__.
//
// That depends on what each base turns out to be. So it's worked out when no more values are on
// their way, and again if a base gets another. A base may be one of several classes, so there are
// two ways to ask. A search for a member uses `watch_orders`, and follows every order that the
// class may have. Code that needs one answer at once, as for a dataclass's fields, uses
// `combined_order`.
part of tracer

// Each base that may be one of several classes multiplies the orders. Past this many ways to
// choose, every ancestor is searched, which finds a little more than Python would.
const max_choices = 8

type Order =
  | exact(List<Value>)
  | plain  // No ancestor has two bases, so a search can just go up through them.
  | any(ancestors: List<Value>)

fn Value.as_order(self) -> read Order {
  :order(order) = self else panic("a class's orders are all orders")
  order
}

// Each class's bases, as they're written.
type Family = Map<Value, List<Value>>

fn Tracer.watch_orders(edit self, class: ClassId, use: Use) {
  @watch_ancestors(class)
  @cells.watch(@cells.at(:orders(class)), use)
}

// Returns one order, which has all that each base may be. A library's class is put first among
// those, so that it isn't hidden. It's empty unless an ancestor has several bases.
fn Tracer.combined_order(edit self, class: ClassId) -> List<Value> {
  if not @survey.has_mixins { return [] }

  // Every lookup that finds a member asks for this, so it's kept.
  if @combined_orders.get(class) is some(order) { return order }

  ancestors = @ancestors([class_value(class)], :written)
  var order = List<Value>()
  if @has_mixin(ancestors) {
    var family = Family()
    for heir in ancestors {
      family[heir] = @written_bases(heir)
        .flat_map(cell => @cells.values_in(cell).sorted_by(base => base is :object(_)))
        .filter(base => base != heir)
    }

    order = order_in(family, class_value(class))
  }

  @combined_orders[class] = order
  @watch_ancestors(class)
  order
}

fn Tracer.has_mixin(edit self, classes: [Value]) -> Bool {
  classes.any(heir => @written_bases(heir).size > 1)
}

// Has both kinds of order worked out again whenever the class gets a new ancestor.
fn Tracer.watch_ancestors(edit self, class: ClassId) {
  @cells.watch(@constant(class_value(class)), :reorder(class))
}

fn Tracer.reorder(edit self, class: ClassId, new_ancestor: Value) {
  @backlog.unordered.add(class)
  _ = @combined_orders.swap_remove(class)
  @watch_bases(new_ancestor, :reorder(class))
}

fn Tracer.add_orders(edit self, class: ClassId) {
  for order in @possible_orders(class_value(class)) {
    @cells.add(@cells.at(:orders(class)), :order(order))
  }
}

fn Tracer.possible_orders(edit self, class: Value) -> List<Order> {
  ancestors = @ancestors([class], :unwrapped)
  if not @has_mixin(ancestors) { return [:plain] }

  var families: List<Family> = [Family()], library_count = 0
  for heir in ancestors {
    for base in @written_bases(heir) {
      choices = @classes_in(base).filter(choice => choice != heir)
      if choices.is_empty() { continue }
      if families.size * choices.size > max_choices {
        return [:any(ancestors.filter(ancestor => ancestor != class))]
      }

      if choices.any(is_library_class) { library_count += 1 }
      if choices.size > 1 {
        families = families.flat_map(family => List.filled(choices.size, family))
      }

      for at in 0..families.size {
        families[at].get_or_insert(heir, []).push(choices[at % choices.size])
      }
    }
  }

  var orders = families.map(family => Order.exact(order_in(family, class)))
  if library_count > 1 {
    orders += families.map(family => Order.exact(order_in(family, class, are_libraries_kin: true)))
  }

  orders
}

fn is_library_class(class: Value) -> Bool {
  class is :library(_) | :unknown | :standard(_) and class is not :standard(:inert)
}

// The libraries' own bases can't be seen. If they're kin, they share one, which holds back whatever
// is written after them.
fn order_in(family: Family, class: Value, are_libraries_kin: Bool = false) -> List<Value> {
  var known = Map<Value, List<Value>>()
  linearize(family, class, are_libraries_kin, edit known)
}

fn linearize(
  family: Family,
  class: Value,
  are_libraries_kin: Bool,
  edit known: Map<Value, List<Value>>,
) -> List<Value> {
  if known.get(class) is some(order) { return order }
  bases = family.get(class) else return [class]
  known[class] = []  // After `class Panel(Panel)`, a class is among its own ancestors.

  orders = bases.map(base => linearize(family, base, are_libraries_kin, edit known))

  // Classes that can't be told apart are only kept once in a row, or each diamond would double
  // them.
  var order: List<Value> = [class], row_start = 1
  for next in merge_orders(orders + [bases], are_libraries_kin) {
    if not order[row_start..].has(next) { order.push(next) }
    if next is :object(_) { row_start = order.size }
  }

  known[class] = order
  order
}

// This is Python's C3 merge. If the orders disagree, the first one wins.
fn merge_orders(take orders: List<List<Value>>, are_libraries_kin: Bool) -> List<Value> {
  var merged = List<Value>()
  loop {
    orders.retain(order => not order.is_empty())
    if orders.size <= 1 { return merged + (orders.pop() else []) }

    var ready: Size? = none
    for at, order in orders {
      if orders.any(other => other[1..].any(later => is_same_class(later, order[0]))) { continue }
      ready = at
      is_held_back = are_libraries_kin
        and is_library_class(order[0])
        and order.size > 1
        and orders[at + 1..].any(other => other[1..].any(is_library_class))
      if not is_held_back { break }
    }

    next = orders[ready else 0].remove(0)
    for edit order in orders { order.retain(class => not is_same_class(class, next)) }
    merged.push(next)
  }
}

fn is_same_class(a: Value, b: Value) -> Bool {
  if (a, b) is (:listed(first, _), :listed(second, _)) { return first == second }
  a == b and a is not :unknown | :standard(_)  // Each of these stands for many classes.
}
