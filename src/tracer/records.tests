import ../sample_code { labels_after, polled_after, suggested_lines, violating_lines }

const imports = "from types import SimpleNamespace"

test "a namespace's field holds what's put in it, and nothing else" {
  setup = "{imports}\n" + each(
    "r = SimpleNamespace(hot=work, cold=print)",
    `r = SimpleNamespace(**{"hot": work, "cold": print})`,
    `r = SimpleNamespace({"hot": work}, cold=print)`,
    "r = SimpleNamespace(); r.hot = work",
    "r = SimpleNamespace(); r.__dict__.update(hot=work)",
    "r = SimpleNamespace(**vars(SimpleNamespace(hot=work)))",
    "r = SimpleNamespace(inner=SimpleNamespace(hot=work), cold=print).inner",
  )

  expect labels_after(setup, "r.hot()") == "poll"
  expect labels_after(setup, "r.cold()") == ""
}

test "two namespaces don't share a field's name" {
  setup = "{imports}\nr, s = SimpleNamespace(), SimpleNamespace(); r.hot = work; s.hot = print"
  expect labels_after(setup, "s.hot(); library.state.hot()") == ""
}

test "a field may be named like a container's method, or have a name that isn't written out" {
  expect labels_after("{imports}\nr = SimpleNamespace(update=work)", "r.update()") == "poll"
  expect labels_after("{imports}\nr = SimpleNamespace(**\{library.name: work})", "r.hot()")
    == "poll"
}

test "a record's callbacks go where the record is handed off or given" {
  setup = "{imports}\nr = SimpleNamespace(job=work)\ndef post(task): task.job()"
  expect labels_after(setup, "post(r)") == "main"
  expect labels_after(setup, "library.after(0, lambda task: task.job(), r)") == "main"
  expect labels_after(setup, "library.watch(r)") == "poll"
}

test "a handoff's own body still gets the widgets in a record" {
  setup = "{imports}\ndef post(ui): ui.score.config(); ui.inner = ui; post(ui.inner)"
  expect violating_lines(polled_after(setup, "post(SimpleNamespace(score=tkinter.Label()))")) == [2]
}

test "a loop over a sensor in a record isn't suggested for a handoff" {
  setup = """
    {imports}
    r = SimpleNamespace(port=library.Serial())
    def sense():
      for line in r.port: library.blit()
      library.blit()
    """

  expect suggested_lines(polled_after(setup, "sense()")) == [4, 5]
}
