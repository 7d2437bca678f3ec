// Traces a piece of Python, and sums up the answer in a line.
import ./calls { Node }
import ./declarations
import ./handoffs
import ./labels
import ./python { Program, Python, SourceFile }
import ./tracer
import ./violations

pub const usual_declarations = """
  thread threading.Thread target
  thread threading.Timer 2 function
  handoff *.after 2
  handoff app.post
  main-only tkinter.*.*
  main-only *.blit
  """

pub fn program_of(modules: [(Str, Str)]) -> Program {
  Python.read(
    modules.map(((module, source)) => SourceFile {
      path: "{module}.py",
      module,
      contents: source.bytes,
    }),
    [],
  )
}

// The usual imports come last, so that they don't change the line numbers.
pub fn app(source: Str) -> Program {
  program_of([("app", "{source}\nimport tkinter, library\nfrom threading import Thread, Timer")])
}

// Returns the labels of the function `name`. A background thread's is its entry function's name.
pub fn labels_in(program: Program, name: Str, declared: Str = usual_declarations) -> Text {
  graph = tracer.follow(program, declarations.parse(declared)).graph
  function =
    program.functions.find_where(known => known.name == name) else panic("no such function")
  roots = [Node.main] + graph.threads.map(thread => Node.start(thread))
  roots
    .filter(root => labels.functions_run_by(graph, root).has(function))
    .map(root => {
      :start(thread) = root else return Text("main")
      entry = thread.entry else panic("a thread that runs a function has an entry")
      Text(program.functions[entry].name.trim_prefix("app."))
    })
    .sorted()
    .join(" ")
}

// Returns the labels of `work`, a function that the source can use without defining it.
pub fn labels_of_work(source: Str, declared: Str = usual_declarations) -> Text {
  labels_in(app("{source}\ndef work(): pass"), "app.work", declared)
}

// Adds a thread that runs the source's function `poll`.
pub fn polled(source: Str) -> Text { "{source}\nThread(target=poll).start()" }

// The main thread runs `setup`, and a background thread runs `use`.
pub fn polled_after(setup: Str, use: Str) -> Text { polled("{setup}\ndef poll():\n  {use}") }

// Returns the labels that `work` then has.
pub fn labels_after(setup: Str, use: Str) -> Text { labels_of_work(polled_after(setup, use)) }

// Returns the lines where a background thread updates the screen.
pub fn violating_lines(source: Str, declared: Str = usual_declarations) -> List<Int> {
  program = app(source)
  graph = tracer.follow(program, declarations.parse(declared)).graph
  sites = graph.threads.flat_map(thread => violations.updates_made_by(graph, :start(thread)).keys())
  Set.of(sites.map(site => program.sites[site].place.line)).keys().sorted()
}

pub fn suggested_lines(source: Str, declared: Str = usual_declarations) -> List<Int> {
  program = app(source)
  trace = tracer.follow(program, declarations.parse(declared))
  handoffs.suggest(trace.graph, trace.obstacles)
    .map(site => program.sites[site].place.line)
    .sorted()
}
