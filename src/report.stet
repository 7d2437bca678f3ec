// Works out the findings from a trace, and writes them for a person to read.
import printf
import ./calls { CallGraph, SiteId }
import ./findings { Label, Violation }
import ./handoffs
import ./python { Program }
import ./tracer { Trace }
import ./violations

pub data Report { text: Text, has_violations: Bool }

pub fn write(program: Program, trace: Trace) -> Report {
  found =
    findings.all_violations(trace.graph).sorted_by(violation => program.sites[violation.site].place)
  suggested = handoffs.suggest(trace.graph, trace.obstacles)
  unreached = unreached_updates(trace.graph, found)
  sections = [
    section("Functions and their threads", function_lines(program, trace.graph)),
    section("Violations", found.flat_map(violation => violation_lines(program, violation))),
    section("Hand these to the main thread", site_lines(program, suggested)),
    section("Screen updates that no known thread runs", site_lines(program, unreached)),
    section("Declarations that were never applied", trace.unused.map(unused => {
      "line {unused.line}: {unused.role.word} {unused.pattern}"
    })),
  ]

  Report {
    text: sections.join("") + summary(found.size, suggested.size),
    has_violations: not found.is_empty(),
  }
}

// These may be dead code, or be called in a way that the tracer can't follow.
fn unreached_updates(graph: CallGraph, found: [Violation]) -> Set<SiteId> {
  var reached = Set.of(violations.updates_made_by(graph, :main).keys())
  reached.extend(found.map(violation => violation.site))
  updates = graph.links.values().flat_map(links => links.filter(link => link.to is :screen))
  Set.of(updates.map(link => link.site)).difference(reached)
}

fn section(title: Str, lines: [Text]) -> Text {
  if lines.is_empty() { return "" }
  "{title}:\n{lines.map(line => "  {printf.replace_control_chars(line)}\n").join("")}\n"
}

fn summary(violation_count: Int, handoff_count: Int) -> Text {
  if violation_count == 0 { return "No violations found.\n" }
  found = violation_count.with_noun("violation", "violations")
  "{found}, which {handoff_count.with_noun("handoff", "handoffs")} would cure.\n"
}

fn function_lines(program: Program, graph: CallGraph) -> List<Text> {
  carried = findings.labels_by_function(graph, program.functions.size)
  var lines = List<(python.Place, Text)>()
  for id, function in program.functions {
    if function.kind is :top_level { continue }
    place = program.sites[function.site].place
    names = carried[id].map(label => label_text(program, label))
    threads = if names.is_empty() { "(none known)" } else { names.join(", ") }
    lines.push((place, "{place.path}:{place.line}: {function.name}: {threads}"))
  }

  lines.sorted().map(((_, line)) => line)
}

fn label_text(program: Program, label: Label) -> Text {
  :background(thread) = label else return "main"
  name = if thread.entry is some(entry) { program.functions[entry].name } else { "thread" }
  place = program.sites[thread.site].place
  "{name}@{place.path}:{place.line}"
}

fn violation_lines(program: Program, violation: Violation) -> List<Text> {
  label = label_text(program, :background(violation.thread))
  var lines: List<Text> = ["{site_line(program, violation.site)} updates the screen from {label}"]
  for call in violation.route {
    callee = call.to.function() else continue  // The last call is the update itself.
    verb = if call.from is :start(_) { "starts" } else { "runs" }
    lines.push("  {site_line(program, call.site)} {verb} {program.functions[callee].name}")
  }

  lines
}

fn site_lines(program: Program, sites: Set<SiteId>) -> List<Text> {
  sites.keys().sorted_by(site => program.sites[site].place).map(site => site_line(program, site))
}

fn site_line(program: Program, id: SiteId) -> Text {
  site = program.sites[id]
  "{site.place.path}:{site.place.line}:{site.place.column}: {site.text}"
}
