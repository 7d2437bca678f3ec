import ../sample_code {
  app, labels_in, labels_of_work, polled, program_of, suggested_lines, usual_declarations,
}

// A thread calls `step`, which updates the screen twice and then runs `statement`.
fn stepping(statement: Str, setup: Str) -> Text {
  polled("""
    def step():
      library.blit()
      library.blit()
      {statement}
    def poll(): step()
    {setup}
    """)
}

fn unused_waits(source: Str, listed: Str) -> List<Text> {
  follow(app(source), declarations.parse("{usual_declarations}\n{listed}")).unused
    .filter(line => line.role is :waits)
    .map(line => line.pattern)
}

// Both of these expect every line in `listed` to be applied.
fn expect_waiting(listed: Str, statement: Str, setup: Str = "") {
  source = stepping(statement, setup)
  expect suggested_lines(source) == [5]
  expect suggested_lines(source, "{usual_declarations}\n{listed}") == [2, 3]
  expect unused_waits(source, listed) == []
}

fn expect_no_waiting(listed: Str, statement: Str, setup: Str = "") {
  source = stepping(statement, setup)
  expect suggested_lines(source, "{usual_declarations}\n{listed}") == [5]
  expect unused_waits(source, listed) == []
}

// Each of these calls `function` on its own thread.
fn any_call(function: Str) -> Text {
  each(
    "F()",
    "alias = F; alias()",
    "(lambda job: job())(F)",
    "library.retry(F)",
    "[F][0]()",
    "import functools; functools.partial(F, 1)()",
    "list(map(F, [1]))",
    "sum(F() for _ in [1])",
  ).replace("F", function)
}

// Each of these leaves `function` to another thread.
fn any_crossing(function: Str) -> Text {
  work = each(Text(function), "lambda: {function}()")
  each("Thread(target=F)", "library.root.after(0, F)", "post(F)", "post([F])").replace("F", work)
}

const own_handoff = "def post(job): job()"

test "a call that leads to the exhibit's own listed function is passed over" {
  listed = each("waits app.read_badge", "waits app.read_*", "waits *.read_badge")
  expect_waiting(listed, any_call("read_badge"), "def read_badge(): pass")
}

test "a listed method, property or class waits too" {
  setup = """
    class Reader:
      def read(self): pass
      @property
      def weight(self): pass
    class Scale(Reader): pass
    """

  expect_waiting("waits app.Reader.read", "Scale().read()", setup)
  expect_waiting("waits app.Reader.weight", "Scale().weight", setup)
  expect_waiting("waits app.Reader", any_call("Reader"), setup)
}

test "starting or handing off a listed function isn't waiting" {
  setup = each("def read_badge(): pass", "class read_badge: pass")
  expect_no_waiting("waits app.read_badge", any_crossing("read_badge"), "{own_handoff}\n{setup}")
}

test "a listed generator or coroutine waits where it's resumed" {
  setup = each("def badges(): yield", "async def badges(): pass")
  expect_waiting("waits app.badges", "made.send(None)", "{setup}\nmade = badges()")
  expect_waiting("waits app.badges", "library.run(badges())", setup)
  expect_no_waiting("waits app.badges", "library.root.after(0, badges())", setup)
}

test "every line that fits a function's call is applied, but not by a definition" {
  listed = "waits app.read\nwaits app.r*\nmain-only app.read"
  expect unused_waits("def read(): pass\ndef spare(): read()", listed) == []
  expect unused_waits("def read(): pass", listed) == ["app.read", "app.r*"]
  expect unused_waits("class Scale:\n  def tare(self): pass", "waits app.Scale") == ["app.Scale"]
}

test "a screen update is suggested even if it waits, since nothing else would cure it" {
  source = polled("def ask(): pass\ndef step(): ask()\ndef poll(): step()")
  expect suggested_lines(source, "{usual_declarations}\nmain-only app.ask\nwaits app.ask") == [2]
}

const port = "import serial\nport = serial.Serial()"

fn any_readline() -> Str {
  each("waits serial.Serial.readline", "waits serial.*.read*", "waits *.readline")
}

test "a call that leads to a library's listed wait is passed over" {
  expect_waiting(any_readline(), any_call("port.readline"), port)
}

test "starting or handing off a library's wait isn't waiting" {
  expect_no_waiting(any_readline(), any_crossing("port.readline"), "{port}\n{own_handoff}")
}

test "a library's object keeps its name wherever it goes" {
  (statement, setup) = each(
    ("with serial.Serial() as opened: opened.readline()", ""),
    ("with Scale() as opened: opened.readline()", "class Scale(serial.Serial): pass"),
    ("Opened().readline()", "from serial import Serial as Opened"),
    ("Serial().readline()", "from serial import *"),
    ("Scale().readline()", "class Scale(serial.Serial): pass"),
    ("Scale().readline()", "class Scale(serial.Serial):\n  def readline(self): super().readline()"),
    ("Scale().line.readline()", "class Scale: line = port"),
    ("library.root.line.readline()", "library.root.line = port"),
    ("post(port)", "def post(line): line.readline()"),
    ("library.run(read())", "async def read(): (await serial.Serial()).readline()"),
  )

  expect_waiting("waits serial.Serial.readline", statement, "{port}\n{setup}")
}

test "a library's class is called by way of a subclass too" {
  body = each(
    "pass",
    "def __init__(self): super().__init__()",
    "def __init__(self): serial.Serial.__init__(self)",
  )

  setup = "import serial\nclass Scale(serial.Serial):\n  {body}"
  expect_waiting("waits serial.Serial", "Scale()", setup)
  expect_no_waiting("waits serial.Serial.*", "Scale()", "{setup}\nScale().read()")
}

test "a line fits the built-ins and the standard calls that the tracer knows" {
  (name, statement) = each(
    ("builtins.input", "input()"),
    ("builtins.open.read", "with open('port') as opened: opened.read()"),
    ("queue.Queue.get", "queue.Queue().get()"),
    ("queue.Queue.get", "queue.Queue[int]().get()"),
    ("queue.Queue.get", "Jobs().get()"),
    ("queue.*.join", "queue.Queue().join()"),
    ("threading.Lock.__enter__", "with threading.Lock(): pass"),
    ("*.__enter__", "with threading.Lock(): pass"),
    ("*.get", "queue.Queue().get()"),
    ("*.__setitem__", "library.Shelf()['a'] = 1"),
    ("library.Shelf.__setitem__", "library.Shelf()['a'] = 1"),
  )

  setup = "import queue, threading\nclass Jobs(queue.Queue): pass"
  expect_waiting("waits {name}", statement, setup)
}

test "a queue's wait isn't a dict's, or another of its methods" {
  statement = each("dict().get(1)", "jobs.put(1)", "jobs.get_nowait()", "alias = jobs.get")
  setup = "import queue\njobs = queue.Queue()\njobs.get()"
  expect_no_waiting("waits queue.Queue.get", statement, setup)
}

test "a listed queue still passes its callbacks on" {
  source = "import queue\njobs = queue.Queue()\njobs.put(work)\ndef poll(): jobs.get()()"
  expect labels_of_work(polled(source), "{usual_declarations}\nwaits queue.Queue.get") == "poll"
}

test "a call that may be either a wait or the exhibit's own code is passed over" {
  source = polled("""
    def show():
      library.blit()
      library.blit()
    def poll():
      for job in [show, input]: job()
    """)

  expect suggested_lines(source, "{usual_declarations}\nwaits builtins.input") == [2, 3]
}

test "a thread start or a handoff that's listed as a wait is both" {
  expect_waiting("waits threading.Thread.join", "Thread(target=print).join()")
  listed = "handoff library.invoke\nwaits library.invoke\nwaits library.inv*"
  expect_waiting(listed, "library.invoke(print)")
  source = polled("def poll(): library.invoke(work)")
  expect labels_of_work(source, "{usual_declarations}\n{listed}") == "main"
}

test "a line doesn't hide a neighboring module of its name" {
  program = program_of([
    ("kiosk.__init__", ""),
    ("kiosk.app", "import scale, threading\nthreading.Thread(target=scale.read)"),
    ("kiosk.scale", "def read(): pass"),
  ])

  listed = "thread threading.Thread\nwaits scale.read"
  expect labels_in(program, "kiosk.scale.read", listed) == "kiosk.scale.read"
  expect follow(program, declarations.parse(listed)).unused == []
}

test "a leading star fits a call however little is known of its object" {
  (statement, setup) = each(
    ("never_assigned.recv()", ""),
    ("library.connect()[0].recv()", ""),
    ("read()", "from library import recv as read"),
    ("Link().recv()", "class Link:\n  def __init__(self): self.recv = lambda: 1"),
    ("link.recv()", "class Fake:\n  async def recv(self): pass\nlink = Fake() or library.link"),
  )

  expect_waiting("waits *.recv", statement, setup)
}

test "a variable that has a module's name isn't that module" {
  source = "def read(socket): socket.recv()\nread(library.link)"
  expect unused_waits(source, "waits socket.recv") == ["socket.recv"]
}

test "every line that fits a library's call is applied, but not by reading its name" {
  patterns = ["serial.Serial.readline", "serial.*.read*", "*.readline", "*.read*", "*.Serial.read*"]
  listed = patterns.map(pattern => "waits {pattern}\n").join("") + "main-only *.readline"
  expect unused_waits("{port}\nport.readline()", listed) == []
  expect unused_waits("{port}\nread = port.readline", listed).size == patterns.size
  expect unused_waits("import time\ntime.sleep(1)", "waits time.sleep\nwaits *.sleep") == []
}

test "a call of a listed method isn't waiting if a decorator moves that method" {
  setup = """
    def spawned(job): return lambda *more: Thread(target=job, args=more).start()
    def post(job): return {each("job", "lambda *more: job(*more)")}
    class Reader:
      @{each("library.mainthread", "library.threaded", "spawned", "post")}
      def read_badge(self): pass
    """

  listed = "handoff library.mainthread\nthread library.threaded"
  pattern = each("*.read_badge", "app.Reader.read_badge")
  expect_no_waiting("{listed}\nwaits {pattern}", "Reader().read_badge()", setup)
}

test "a coroutine that a leading star fits can be handed off" {
  setup = "class Reader:\n  async def read(self): pass"
  expect_no_waiting("waits *.read", "library.root.after(0, Reader().read())", setup)
  expect_waiting("waits *.read", "library.run(Reader().read())", setup)
}

test "a library's wait counts before a mixin's method, if a line names it exactly" {
  mixin = """
    import serial
    serial.Serial().read()
    class Saved:
      def __init__(self): pass
      def read(self): pass
    """

  library_first = "{mixin}\nclass Scale(serial.Serial, Saved): pass"
  mixin_first = "{mixin}\nclass Scale(Saved, serial.Serial): pass"
  listed = each("waits serial.*.read", "waits serial.Serial", "waits *.Serial")
  expect_waiting(listed, "Scale().read()", library_first)
  expect_no_waiting(listed, "Scale().read()", mixin_first)
  expect_no_waiting("waits serial.Serial.*", "Scale().read()", library_first)
}

test "a wait is found on the exhibit's own object after a with, unless its class hides it" {
  listed = "waits library.Port.read"
  scale = "class Scale(library.Port):\n  def weigh(self): self.read()"
  expect_waiting(listed, "with Scale() as scale: scale.{each("weigh", "read")}()", scale)
  expect_waiting("waits library.Port.__enter__", "with Scale(): pass", scale)

  hidden = "{scale}\n  def read(self): pass\nlibrary.Port().read()"
  expect_no_waiting(listed, "with Scale() as scale: scale.read()", hidden)
}
