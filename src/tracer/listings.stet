// Finding the thread, handoff and main-only lines that apply to a call.
part of tracer

// The lines that apply to a call. They're all those of the strongest role that fit it.
type Listing { role: declarations.Role, ids: List<DeclarationId> }

fn Listing.selects(self, lines: [Declaration], argument: Selector?) -> Bool {
  @ids.any(id => lines[id].selects(argument))
}

fn Listing.selects_either(
  self,
  lines: [Declaration],
  argument: Selector?,
  spellings: [Selector],
) -> Bool {
  @ids.any(id => lines[id].selects_either(argument, spellings))
}

spec fn is_handoff(listing: Listing?) -> Bool { listing is some(known) and known.role is :handoff }

spec fn has_line(listing: Listing?, id: Int) -> Bool {
  listing is some(known) and any other in known.ids { other == id }
}

fn Tracer.listing_of(self, name: Str) -> Listing? {
  // A handoff that fits is never passed over, whatever else fits and wherever it's listed.
  claim is_handoff(result)
    == any declaration in @call_lines { declaration.role is :handoff and declaration.matches(name) }

  claim (result is not none) == any declaration in @call_lines { declaration.matches(name) }

  @strongest_where(declaration => declaration.matches(name))
}

// How something is written only counts for a `*.` pattern. A local variable that happens to have a
// module's name doesn't make a handoff.
fn Tracer.listing_of_spelling(self, spelling: Str) -> Listing? {
  claim is_handoff(result) == any declaration in @call_lines {
    declaration.role is :handoff and declaration.fits_any_object() and declaration.matches(spelling)
  }

  @strongest_where(declaration => declaration.fits_any_object() and declaration.matches(spelling))
}

fn Tracer.strongest_where(self, fits: fn(Declaration) -> Bool) -> Listing? {
  claim is_handoff(result)
    == any declaration in @call_lines { declaration.role is :handoff and fits(declaration) }

  claim (result is not none) == any declaration in @call_lines { fits(declaration) }

  // A line that fits is only left out for one of a stronger role, wherever either is listed.
  claim every id, declaration in @call_lines {
    has_line(result, id)
      == (fits(declaration) and every other in @call_lines {
        if fits(other) { Int(declaration.role) <= Int(other.role) }
      })
  }

  var found: Listing? = none
  for id, declaration in @call_lines {
    invariant every at, done in @call_lines {
      has_line(found, at) == (at < id and fits(done) and found?.role == done.role)
    }

    invariant every done in @call_lines[..id] {
      if fits(done) { found is some(best) and Int(best.role) <= Int(done.role) }
    }

    invariant if found is some(best) {
      any done in @call_lines[..id] { fits(done) and done.role == best.role }
    }

    if fits(declaration) {
      found = stronger(found, Listing { role: declaration.role, ids: [id] })
    }
  }

  found
}

// If the two have the same role, the result has the lines of both.
fn stronger(first: Listing?, second: Listing?) -> Listing? {
  claim is_handoff(result) == (is_handoff(first) or is_handoff(second))
  claim (result is none) == (first is none and second is none)

  (some(a), some(b)) = (first, second) else return first else second
  if a.role == b.role {
    return Listing { role: a.role, ids: Set.of(a.ids + b.ids).keys().sorted() }
  }

  if Int(a.role) < Int(b.role) { a } else { b }
}

// Returns the cell that an attribute should be read into. If a `*.` pattern fits how it's written,
// `to` gets a value that carries the declaration to wherever it's called.
fn Tracer.behind_pattern(edit self, to: Cell, spelling: Str) -> Cell {
  listing = @listing_of_spelling(spelling) else return to
  @behind_listing(listing, to)
}

fn Tracer.behind_listing(edit self, listing: Listing, to: Cell) -> Cell {
  behind = @cells.at(:behind_listing(to))
  @cells.add(to, :listed(listing, behind))
  behind
}

fn Tracer.mark_applied(edit self, listing: Listing) {
  for id in listing.ids { @applied_lines.add(@call_lines[id].line) }
}
