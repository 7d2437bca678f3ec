// Writes the findings for a person to read.
import printf
import ./calls { Call, CallGraph, FunctionId, SiteId, Thread }
import ./findings { Label, Violation }
import ./outline { Entry }
import ./python { Program }
import ./tracer { Trace }
import ./violations

pub data Report { text: Text, has_violations: Bool }

// Whether any chain of calls leads from a background thread to the screen.
pub spec fn can_freeze(graph: CallGraph) -> Bool {
  any thread: Thread, route: [Call] { graph.is_route(:start(thread), route, :screen) }
}

pub fn write(program: Program, trace: Trace) -> Report {
  claim result.has_violations == can_freeze(trace.graph)

  // The text is the outline's entries, each once and in order, and nothing else.
  claim result.text == outline.of(program, trace).map(entry => wording(program, entry)).join("")

  claim result.text.ends_with("No violations found.\n") == not can_freeze(trace.graph)

  entries = outline.of(program, trace)
  prove every thread: Thread, route: [Call] {
    if trace.graph.is_route(:start(thread), route, :screen) {
      violations.leads_to_update(trace.graph, :start(thread), route, route[route.size - 1].site)
    }
  }

  parts = entries.map(entry => wording(program, entry))
  text = parts.join("")
  has_violations = entries.any(entry => entry is :violation(_))
  spec last_part = parts[parts.size - 1]
  prove last_part.ends_with(
    if has_violations { " would cure.\n" } else { "No violations found.\n" }
  )
  prove text.ends_with(last_part)
  Report { text, has_violations }
}

fn wording(program: Program, entry: Entry) -> Text {
  claim if entry is :summary(count, _) {
    result.ends_with(if count == 0 { "No violations found.\n" } else { " would cure.\n" })
  }

  match entry {
    :heading(section) => "{section.title}:\n"
    :function(function, carried) => indented(function_line(program, function, carried))
    :violation(violation) => violation_lines(program, violation).map(indented).join("")
    :handoff(site) | :unreached(site) => indented(site_line(program, site))
    :unused(unused) => indented("line {unused.line}: {unused.role.word} {unused.pattern}")
    :gap => "\n"
    :summary(violation_count, handoff_count) => summary(violation_count, handoff_count)
  }
}

fn indented(line: Str) -> Text { "  {printf.replace_control_chars(line)}\n" }

fn summary(violation_count: Int, handoff_count: Int) -> Text {
  if violation_count == 0 { return "No violations found.\n" }
  found = violation_count.with_noun("violation", "violations")
  "{found}, which {handoff_count.with_noun("handoff", "handoffs")} would cure.\n"
}

fn function_line(program: Program, id: FunctionId, carried: [Label]) -> Text {
  function = program.functions[id]
  place = program.sites[function.site].place
  names = carried.map(label => label_text(program, label))
  threads = if names.is_empty() { "(none known)" } else { names.join(", ") }
  "{place.path}:{place.line}: {function.name}: {threads}"
}

fn label_text(program: Program, label: Label) -> Text {
  :background(thread) = label else return "main"
  name = if thread.entry is some(entry) { program.functions[entry].name } else { "thread" }
  place = program.sites[thread.site].place
  "{name}@{place.path}:{place.line}"
}

fn violation_lines(program: Program, violation: Violation) -> List<Text> {
  label = label_text(program, :background(violation.thread))
  var lines: List<Text> = ["{site_line(program, violation.site)} updates the screen from {label}"]
  for call in violation.route {
    callee = call.to.function() else continue  // The last call is the update itself.
    lines.push("  {route_line(program, call, program.functions[callee])}")
  }

  lines
}

fn route_line(program: Program, call: Call, callee: python.Function) -> Text {
  if call.from is :start(_) and call.site == callee.site {
    place = program.sites[call.site].place
    return "{place.path}:{place.line}: a library starts {callee.name}"
  }

  verb = if call.from is :start(_) { "starts" } else { "runs" }
  "{site_line(program, call.site)} {verb} {callee.name}"
}

fn site_line(program: Program, id: SiteId) -> Text {
  site = program.sites[id]
  "{site.place.path}:{site.place.line}:{site.place.column}: {site.text}"
}
