// Decides what the report says, and in what order. report.stet then puts each entry into words.
import ./calls { Call, CallGraph, FunctionId, SiteId, Thread }
import ./declarations { Declaration }
import ./findings { Label, Violation }
import ./handoffs
import ./python { Program }
import ./tracer { Trace }
import ./violations

pub table Section | title: Str {
  functions       | "Functions and their threads"
  violations      | "Violations"
  handoffs        | "Hand these to the main thread"
  unreached       | "Screen updates that no known thread runs"
  unused          | "Declarations that were never applied"
}

pub type Entry =
  | heading(Section)
  | function(FunctionId, List<Label>)
  | violation(Violation)
  | handoff(SiteId)
  | unreached(SiteId)
  | unused(Declaration)
  | gap
  | summary(violation_count: Size, handoff_count: Size)

// Each function is listed, with the label of every thread that can run it and of no other.
pub spec fn lists_labels(entries: [Entry], program: Program, graph: CallGraph) -> Bool {
  is_complete = every id, function in program.functions {
    function.kind is :top_level
      or any entry in entries { entry is :function(listed, _) and listed == id }
  }

  is_complete and every entry in entries {
    if entry is :function(id, carried) { findings.are_labels_of(graph, id, carried) }
  }
}

// Each screen update is listed for every background thread that can make it, with a real route.
pub spec fn lists_violations(entries: [Entry], graph: CallGraph) -> Bool {
  is_complete = every thread: Thread, route: [Call], site: SiteId {
    if violations.leads_to_update(graph, :start(thread), route, site) {
      any entry in entries {
        entry is :violation(found) and found.thread == thread and found.site == site
      }
    }
  }

  is_complete and every entry in entries {
    if entry is :violation(found) { found.is_real(graph) }
  }
}

// Each route from a background thread to the screen has a call that's listed for a handoff.
pub spec fn lists_cure(entries: [Entry], graph: CallGraph) -> Bool {
  every thread: Thread, route: [Call] {
    if graph.is_route(:start(thread), route, :screen) {
      any call in route { entries.has(:handoff(call.site)) }
    }
  }
}

spec fn violations_in(entries: [Entry]) -> Int { entries.count(entry => entry is :violation(_)) }
spec fn handoffs_in(entries: [Entry]) -> Int { entries.count(entry => entry is :handoff(_)) }

pub spec fn ends_with_counts(entries: [Entry]) -> Bool {
  entries.last() is some(:summary(violation_count, handoff_count))
    and violation_count == violations_in(entries)
    and handoff_count == handoffs_in(entries)
}

pub fn of(program: Program, trace: Trace) -> List<Entry> {
  claim lists_labels(result, program, trace.graph)
  claim lists_violations(result, trace.graph)
  claim lists_cure(result, trace.graph)
  claim ends_with_counts(result)

  functions = function_entries(program, trace.graph)
  found = violation_entries(program, trace.graph)
  suggested = handoff_entries(program, trace)
  unreached = unreached_entries(program, trace.graph, found)
  unused = trace.unused.map(declaration => Entry.unused(declaration))
  prove violations_in(functions) == 0 and handoffs_in(functions) == 0
  prove violations_in(found) == found.size and handoffs_in(found) == 0
  prove violations_in(suggested) == 0 and handoffs_in(suggested) == suggested.size
  prove violations_in(unreached) == 0 and handoffs_in(unreached) == 0
  prove violations_in(unused) == 0 and handoffs_in(unused) == 0

  var entries = List<Entry>()
  add_section(edit entries, :functions, functions)
  add_section(edit entries, :violations, found)
  add_section(edit entries, :handoffs, suggested)
  add_section(edit entries, :unreached, unreached)
  add_section(edit entries, :unused, unused)
  prove violations_in(entries) == found.size and handoffs_in(entries) == suggested.size
  entries.push(:summary(found.size, suggested.size))
  entries
}

fn add_section(edit entries: List<Entry>, section: Section, body: [Entry]) {
  claim every entry in old entries { entries.has(entry) }
  claim every entry in body { entries.has(entry) }
  claim every entry in entries {
    entry is :heading(_) | :gap or (old entries).has(entry) or body.has(entry)
  }

  claim violations_in(entries) == violations_in(old entries) + violations_in(body)
  claim handoffs_in(entries) == handoffs_in(old entries) + handoffs_in(body)

  if body.is_empty() { return }
  entries.push(:heading(section))
  entries.extend(body)
  entries.push(:gap)
}

fn function_entries(program: Program, graph: CallGraph) -> List<Entry> {
  claim lists_labels(result, program, graph)
  claim every entry in result { entry is :function(_, _) }

  carried = findings.labels_by_function(graph, program.functions.size)
  List
    .filled_by(program.functions.size, id => Size(id))
    .filter(id => program.functions[id].kind is not :top_level)
    .sorted_by(id => (program.sites[program.functions[id].site].place, program.functions[id].name))
    .map(id => Entry.function(id, carried[id]))
}

fn violation_entries(program: Program, graph: CallGraph) -> List<Entry> {
  claim lists_violations(result, graph)
  claim every entry in result { entry is :violation(_) }

  findings.all_violations(graph)
    .sorted_by(violation => program.sites[violation.site].place)
    .map(violation => Entry.violation(violation))
}

fn handoff_entries(program: Program, trace: Trace) -> List<Entry> {
  claim lists_cure(result, trace.graph)
  claim every entry in result { entry is :handoff(_) }

  in_order(program, handoffs.suggest(trace.graph, trace.obstacles)).map(site => Entry.handoff(site))
}

// These may be dead code, or be called in a way that the tracer can't follow.
fn unreached_entries(program: Program, graph: CallGraph, found: [Entry]) -> List<Entry> {
  claim every entry in result { entry is :unreached(_) }

  var reached = Set.of(violations.updates_made_by(graph, :main).keys())
  for entry in found {
    if entry is :violation(violation) { reached.add(violation.site) }
  }

  updates = graph.links.values().flat_map(links => links.filter(link => link.to is :screen))
  unreached = Set.of(updates.map(link => link.site)).difference(reached)
  in_order(program, unreached).map(site => Entry.unreached(site))
}

fn in_order(program: Program, sites: Set<SiteId>) -> List<SiteId> {
  claim every site: SiteId { result.has(site) == sites.has(site) }

  sites.keys().sorted_by(site => program.sites[site].place)
}
