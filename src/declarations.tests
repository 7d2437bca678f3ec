test "a file has a declaration on each line, with comments and blank lines" {
  expect parse("\u{feff}# Timers\r\n\r\nthread threading.Timer 2 function # why\nmain-only *.text=")
    == [
      Declaration {
        line: 3,
        role: :thread,
        pattern: "threading.Timer",
        work: [:position(1), :keyword("function")],
      },
      Declaration { line: 4, role: :main_only, pattern: "*.text=", work: [] },
    ]
}

test "a mistake is refused, with its line" {
  expect parse("\nthreads a.b") fails InvalidLine { line: 2, mistake: :unknown_role }
  expect parse("main-only a.b a.c") fails InvalidLine { line: 1, mistake: :needless_argument }
  for name in ["", "after", "a..b", "a.b()", "a.=", "a=.b", "a.1"] {
    expect parse("handoff {name}") fails InvalidLine { line: 1, mistake: :bad_name }
  }

  for argument in ["0", "-1", "a.b", "18446744073709551615"] {
    expect parse("thread a.b {argument}") fails InvalidLine { line: 1, mistake: :bad_argument }
  }
}

test "a background line has one name, which isn't an assignment's" {
  expect parse("background *.do_* # why")
    == [Declaration { line: 1, role: :background, pattern: "*.do_*", work: [] }]
  for rest in ["*.on_message=", "a.b 1", "a.b target", "a.b a.c"] {
    expect parse("main-only *.text=\nbackground {rest}") fails InvalidLine {
      line: 2,
      mistake: :bad_entry,
    }
  }

  for name in ["", "update", "a.b()"] {
    expect parse("background {name}") fails InvalidLine { line: 1, mistake: :bad_name }
  }
}

test "a waits line has one name, which isn't an assignment's" {
  expect parse("waits *.recv # why")
    == [Declaration { line: 1, role: :waits, pattern: "*.recv", work: [] }]
  for rest in ["*.timeout=", "a.b 1", "a.b target", "a.b a.c"] {
    expect parse("waits *.recv\nwaits {rest}") fails InvalidLine { line: 2, mistake: :bad_wait }
  }

  for name in ["", "input", "a.b()"] {
    expect parse("waits {name}") fails InvalidLine { line: 1, mistake: :bad_name }
  }
}

fn reserved(pattern: Str) -> Declaration { parse("main-only {pattern}")[0] }

test "a star stays within one part of a name" {
  expect reserved("tkinter.*.create_*").matches("tkinter.Canvas.create_line")
  expect not reserved("tkinter.*").matches(each("tkinter", "tkinter.Tk.title", "my.tkinter.Tk"))
}

test "a leading star stands for any object" {
  expect reserved("*.label.config").matches(each("self.label.config", "a.b.label.config"))
  expect not reserved("*.after").matches(each("after", "root.after_idle", "root.after.x"))
}

test "an assignment and a call don't match each other" {
  expect reserved("*.text=").matches("label.text=")
  expect not reserved("*.text=").matches("label.text")
  expect not reserved("label.*").matches("label.text=")
}

test "a full name mentions what leads up to it" {
  expect reserved("tkinter.*.config").mentions(each("tkinter", "tkinter.Tk", "tkinter.Tk.config"))
  expect not reserved("tkinter.*.config").mentions(each("serial", "tkinter.Tk.title"))
  expect not reserved("*.config").mentions("tkinter")
}
