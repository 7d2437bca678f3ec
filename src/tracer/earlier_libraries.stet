// A library's class that comes before one of the exhibit's, as in `class Panel(Label, Saved)`.
//
// Whether it has a method that the mixin defines can't be seen. It's taken to, if the list says so.
part of tracer

// Asks the libraries that Python would search before it found the exhibit's own member.
fn Tracer.ask_earlier_libraries(edit self, lookup: Lookup) {
  if @order_searched(lookup).is_empty() { return }
  if not @waits.lines.is_empty() { @waits.mixin_lookups.push(lookup) }
  for base in @bases_before_mixin(lookup) {
    if @is_listed_member(base, lookup.access.name) { @inherit_from_library(base, lookup) }
  }
}

// The same for the waits lines, once each base has its markers.
fn Tracer.mark_earlier_libraries(edit self, lookup: Lookup) {
  name = lookup.access.name
  for base in @bases_before_mixin(lookup) {
    for line in @waits.lines.filter(line => line.has_exact_end()) {
      fits = (base is :marker(:name(class)) and line.matches("{class}.{name}"))
        or (name == "__init__" and base == :marker(:wait(line.line)))
      if fits { @cells.add(lookup.access.cell, :marker(:wait(line.line))) }
    }
  }
}

fn Tracer.order_searched(edit self, lookup: Lookup) -> List<Value> {
  if lookup.owner is :object(owner) { @combined_order(owner.class) } else { [] }
}

fn Tracer.bases_before_mixin(edit self, lookup: Lookup) -> List<Value> {
  order = @order_searched(lookup)
  skipped = order.find_where(class => class == lookup.above.map(class_value))
  searched = if skipped is some(last) { order[last + 1..] } else { order[..] }
  (program, name) = (@program, lookup.access.name)
  mixin = searched.find_where(class => namespace_of(program, class)?.members.has(name) == true)
    else return []
  searched[..mixin].filter(class => class is not :object(_))
}

fn Tracer.is_listed_member(self, base: Value, name: Str) -> Bool {
  if base is :listed(listing, _) {
    return name == "__init__" and listing.ids.any(id => @call_lines[id].has_exact_end())
  }

  class = if base is :library(known) { known[..] } else { "" }  // Only `*.` fits one with no name.
  @call_lines.any(line => {
    line.has_exact_end()
      and (line.matches("{class}.{name}") or (name == "__init__" and line.matches(class)))
  })
}
