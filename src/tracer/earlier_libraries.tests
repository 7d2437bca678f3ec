import ../sample_code { labels_of_work, polled, violating_lines }

// Whether a thread updates the screen by calling Panel's `config`, which Saved defines.
fn is_reported(classes: Str, reserved: Str = "tkinter.Label.config") -> Bool {
  source =
    "def poll(): Panel().config()\nclass Saved(library.Base, object):\n  def config(self): pass"
  declared = "thread threading.Thread\nmain-only {reserved}"
  not violating_lines(polled("{source}\n{classes}"), declared).is_empty()
}

test "an earlier library's method only counts if a line spells out its name" {
  panel = "class Panel(tkinter.Label, Saved): pass"
  expect is_reported(panel, each("tkinter.Label.config", "tk*.*.config", "*.config"))
  expect not is_reported(panel, each("tkinter.*.*", "tkinter.Label.conf*", "tkinter.Text.config"))
}

test "an earlier library is found among classes that can't be seen or told apart" {
  expect is_reported(
    each(
      "class Base(library.Other, str, tkinter.Label): pass\nclass Panel(Base, Saved): pass",
      "from tkinter import *\nclass Panel(Label, Saved): pass",
      "class Panel(Saved if off else tkinter.Label, Saved): pass",
      "class Panel(tkinter.Label): pass\nclass Panel(Panel, Saved): pass",
      "class Logged(Saved):\n  def config(self): super().config()\nclass Panel(Logged, tkinter.Label, Saved): pass",
    )
  )
}

test "an earlier library's __init__ only counts if a line spells out its class" {
  source = "class Named:\n  def __init__(self): pass\nclass A(Thread, Named): pass\nA(target=work)"
  expect labels_of_work(source, each("thread threading.Thread", "thread *.Thread")) == "work"
  expect labels_of_work(source, each("thread threading.*", "thread *.Thr*")) == ""
}
