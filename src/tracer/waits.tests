import ../sample_code { app, polled, suggested_lines, usual_declarations }

// A thread calls `step`, which updates the screen twice and then runs `statement`.
fn stepping(statement: Str, setup: Str) -> Text {
  polled("""
    def step():
      library.blit()
      library.blit()
      {statement}
    def poll(): step()
    {setup}
    """)
}

fn unused_waits(source: Str, listed: Str) -> List<Text> {
  follow(app(source), declarations.parse("{usual_declarations}\n{listed}")).unused
    .filter(line => line.role is :waits)
    .map(line => line.pattern)
}

// Both of these expect every line in `listed` to be applied.
fn expect_waiting(listed: Str, statement: Str, setup: Str = "") {
  source = stepping(statement, setup)
  expect suggested_lines(source) == [5]
  expect suggested_lines(source, "{usual_declarations}\n{listed}") == [2, 3]
  expect unused_waits(source, listed) == []
}

fn expect_no_waiting(listed: Str, statement: Str, setup: Str = "") {
  source = stepping(statement, setup)
  expect suggested_lines(source, "{usual_declarations}\n{listed}") == [5]
  expect unused_waits(source, listed) == []
}

// Each of these calls `function` on its own thread.
fn any_call(function: Str) -> Text {
  each(
    "F()",
    "alias = F; alias()",
    "(lambda job: job())(F)",
    "library.retry(F)",
    "[F][0]()",
    "import functools; functools.partial(F, 1)()",
    "list(map(F, [1]))",
    "sum(F() for _ in [1])",
  ).replace("F", function)
}

// Each of these leaves `function` to another thread.
fn any_crossing(function: Str) -> Text {
  work = each(Text(function), "lambda: {function}()")
  each("Thread(target=F)", "library.root.after(0, F)", "post(F)", "post([F])").replace("F", work)
}

const own_handoff = "def post(job): job()"

test "a call that leads to the exhibit's own listed function is passed over" {
  listed = each("waits app.read_badge", "waits app.read_*", "waits *.read_badge")
  expect_waiting(listed, any_call("read_badge"), "def read_badge(): pass")
}

test "a listed method, property or class waits too" {
  setup = """
    class Reader:
      def read(self): pass
      @property
      def weight(self): pass
    class Scale(Reader): pass
    """

  expect_waiting("waits app.Reader.read", "Scale().read()", setup)
  expect_waiting("waits app.Reader.weight", "Scale().weight", setup)
  expect_waiting("waits app.Reader", any_call("Reader"), setup)
}

test "starting or handing off a listed function isn't waiting" {
  setup = each("def read_badge(): pass", "class read_badge: pass")
  expect_no_waiting("waits app.read_badge", any_crossing("read_badge"), "{own_handoff}\n{setup}")
}

test "a listed generator or coroutine waits where it's resumed" {
  setup = each("def badges(): yield", "async def badges(): pass")
  expect_waiting("waits app.badges", "made.send(None)", "{setup}\nmade = badges()")
  expect_waiting("waits app.badges", "library.run(badges())", setup)
  expect_no_waiting("waits app.badges", "library.root.after(0, badges())", setup)
}

test "every line that fits a function's call is applied, but not by a definition" {
  listed = "waits app.read\nwaits app.r*\nmain-only app.read"
  expect unused_waits("def read(): pass\ndef spare(): read()", listed) == []
  expect unused_waits("def read(): pass", listed) == ["app.read", "app.r*"]
  expect unused_waits("class Scale:\n  def tare(self): pass", "waits app.Scale") == ["app.Scale"]
}

test "a screen update is suggested even if it waits, since nothing else would cure it" {
  source = polled("def ask(): pass\ndef step(): ask()\ndef poll(): step()")
  expect suggested_lines(source, "{usual_declarations}\nmain-only app.ask\nwaits app.ask") == [2]
}
