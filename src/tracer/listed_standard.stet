// The standard library's containers and functions, where a line of the list spells out their names.
//
// They keep those names, so that the lines can fit their calls. Any other call does what it always
// does.
part of tracer

fn Tracer.call_library(edit self, name: Str, invocation: Invocation) {
  match standard_named(name) {
    some(class) if class.makes_container() => @call_standard(class, invocation, name)
    some(function) if @listing_of(name) is none => {
      @cells.watch(@constant(:standard(function)), :call(invocation))

      // A call of what these make would be taken for a library's, and run its arguments.
      if function is :partial | :named_tuple | :wraps { return }
      @cells.add(invocation.result, :library_result(name))
    }
    else => @call_outside(name, invocation, :library_result(name))
  }
}

fn Tracer.get_from_container(edit self, container: Container, access: Access) {
  method = container_method(access.name)
  usual: Value = if method is some(known) {
    :container_method(container, known)
  } else {
    :standard(:inert)
  }

  name = @listed_member(container, access.name) else return @cells.add(access.cell, usual)
  if method is none { return @cells.add(access.cell, :library(name)) }

  if @listing_of(name) is some(listing) {
    @cells.add(access.cell, :library(name))

    // Work that's passed on isn't stored, but what other calls stored still comes out.
    if listing.role is :main_only or method is not some(:add | :extend | :set_default) {
      @cells.add(access.cell, usual)
    }
  } else {
    // The line is about what this call returns.
    @cells.add(access.cell, :standard(:returns(@constant(:library_result(name)))))
    @cells.add(access.cell, usual)
  }
}

// Returns the full name of a container's attribute, if a line spells it out.
fn Tracer.listed_member(self, container: Container, attribute: Str) -> Text? {
  :library(name) = @library_attribute(:library(try container.class), attribute) else return none
  name
}
