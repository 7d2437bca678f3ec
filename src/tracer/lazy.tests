import ../sample_code { labels_of_work, polled, suggested_lines, violating_lines }

// Each of these calls `function` for each item of `source`.
fn any_lazy(function: Str, source: Str = "library.port") -> Text {
  each("map(F, S)", "filter(F, S)", "(F(line) for line in S)")
    .replace("S", source)
    .replace("F", function)
}

test "work for each item counts where it's written, and wherever it's drawn or handed" {
  (use, labels) = each(
    ("print(readings)", "main"),
    (`"".join(readings)`, "main poll"),
    ("bytes(readings)", "main poll"),
    ("readings.send(None)", "main poll"),
    ("library.after(0, readings.__next__)", "main"),
    ("post(readings)", "main"),
    ("Thread(target=readings.__next__)", "main work"),
  )

  setup = "readings = {any_lazy("work")}\ndef post(items): list(items)"
  expect labels_of_work(polled("{setup}\ndef poll(): {use}")) == labels
}

test "what's made by using up the items has no work left in it" {
  made = "{each("list", "sorted", "max", "sum", "next", "dict")}({any_lazy("work")})"
  expect labels_of_work(polled("made = {made}\ndef poll(): library.send(made)")) == "main"
}

test "a reserved operation is placed at the loop, unless its call is written out" {
  readings = any_lazy("library.blit")
  expect violating_lines(polled("readings = {readings}\ndef poll(): list(readings)"))
    == [if readings.starts_with("(") { 1 } else { 2 }]

  expect violating_lines(polled("def poll():\n  readings = {readings}\n  list(readings)")) == [2]
}

const show = "def show(*line):\n  library.blit()\n  library.blit()"

test "drawing readings isn't suggested for a handoff, and nor is a call that leads to it" {
  readings = each(any_lazy("show"), "iter(show, None)")
  draw = each("for _ in readings: pass", "list(readings)", "next(readings)")
  (outside, inside) = each(("readings = {readings}", Text("")), (Text(""), "readings = {readings}"))
  source = "{show}\n{outside}\ndef pump():\n  {inside}\n  {draw}\ndef poll(): pump()"
  expect suggested_lines(polled(source)) == [2, 3]
}

test "a function that only goes through a list of its own can still be suggested" {
  total = "sum({any_lazy("show", any_lazy("abs", "[1, 2]"))})"
  expect suggested_lines(polled("{show}\ndef refresh(): {total}\ndef poll(): refresh()")) == [5]
}
