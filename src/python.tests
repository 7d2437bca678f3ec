fn read_bytes(contents: [u8]) -> Program {
  Python.read([SourceFile { path: "app.py", module: "app", contents }], [])
}

test "functions are named after where they're nested" {
  program = read_bytes("def top():\n  def inner(): return lambda: [lambda x: x for _ in ()]\n")
  expect program.functions.map(function => function.name).join(" ")
    == "app.top app.top.inner app.top.inner.<lambda> app.top.inner.<lambda>.<lambda> app"
}

test "a call is placed at its name, counting characters" {
  expect read_bytes("é = a.b().c()").sites.first_where(site => site.text == "a.b().c()") == Site {
    place: Place { path: "app.py", line: 1, column: 11 },
    text: "a.b().c()",
    purpose: :compute,
  }
}

test "a global that only a function assigns is a member of the module" {
  program = read_bytes("def f():\n  global g\n  g = local = 1\n")
  expect program.modules["app"].members.keys() == ["f", "g"]
}

test "the code isn't run" {
  expect read_bytes("import os\nos._exit(3)").functions.size == 1
}

test "a declared encoding is honored" {
  expect read_bytes(concat(["# coding: latin-1\ndef ", [0xe9], "(): pass"])).functions[0].name
    == "app.é"
}

test "what Python would refuse is refused" {
  expect read_bytes("\ndef f(:") fails InvalidSource { line: some(2), .. }
  expect read_bytes("def f():\n  nonlocal x") fails InvalidSource { line: some(2), .. }
  expect read_bytes([0xff]) fails InvalidSource { .. }
  expect read_bytes(concat(["\n\n\n", [0xff]])) fails InvalidSource { .. }
  expect read_bytes([0]) fails InvalidSource { .. }
  expect read_bytes("# coding: hex\n") fails InvalidSource { .. }
}

test "deep code is read as far as Python would, and is refused far beyond that" {
  expect read_bytes("x = 1" + " + 1".repeat(2500)).functions.size == 1
  expect read_bytes("x = 1" + " + 1".repeat(each(30_000, 59_000, 100_000))) fails InvalidSource {
    ..,
  }

  expect read_bytes("x = " + "-".repeat(100_000) + "1") fails InvalidSource { .. }
}

test "lambdas on one line are read, whichever of them Python comes to first" {
  expect read_bytes("jobs[(lambda: 1)()] = lambda: (lambda x: x)").functions.size == 4
}
