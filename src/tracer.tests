import ./sample_code {
  app, labels_in, labels_of_work, polled, program_of, suggested_lines, violating_lines,
}

test "a function has the label of each thread that reaches it" {
  expect labels_of_work("") == ""
  expect labels_of_work("work()") == "main"
  expect labels_of_work(polled("def poll(): work(); poll()\nwork()\nTimer(1, work)"))
    == "main poll work"
}

test "one place that starts two functions starts two threads" {
  expect labels_of_work("""
    def spawn(job): Thread(target=job).start()
    def heat(): work()
    def light(): work()
    spawn(heat); spawn(light)
    """)
    == "heat light"
}

test "a thread counts even if nothing is seen to call the code that starts it" {
  expect labels_of_work("def on_start(): Timer(1, function=work)") == "work"
}

test "a callback is followed through variables, parameters, results and closures" {
  source = each(
    "def poll(): (job := None or work)()",
    "def poll(job=work): job()",
    "def run(*, job): job()\ndef poll(): run(job=work)",
    "def wrap(job): return lambda: job()\npoll_once = wrap(work)\ndef poll(): poll_once()",
    "def keep():\n  global job\n  job = work\ndef poll(): job()",
    "def poll():\n  job = None\n  def keep():\n    nonlocal job\n    job = work\n  job()",
    "def poll(): library.each(work)",
    "def poll(stranger): stranger.each(work)",
  )

  expect labels_of_work(polled(source)) == "poll"
}

test "a local name hides a global one" {
  expect labels_of_work(polled("def poll():\n  work()\n  work = None")) == ""
}

test "a helper runs each caller's callback on that caller's thread alone" {
  expect labels_of_work(polled("def retry(job): job()\ndef poll(): retry(poll)\nretry(work)"))
    == "main"
}

test "work that's handed off runs on the main thread" {
  source = each(
    "def poll(): tkinter.Tk().after(0, work)",
    "def poll(root): root.after(0, lambda: work())",
    "later = library.root.after\ndef poll(): later(0, work)",
    "def run(job): job()\ndef poll(): library.root.after(0, run, work)",
    "def post(job): job()\ndef poll(): post(work)",
    "def poll(): pass\ndef unused(root): root.after(0, work)",
  )

  expect labels_of_work(polled(source)) == "main"
  expect violating_lines(polled(source)) == []
}

test "a handoff's arguments and its own body run on the caller's thread" {
  expect labels_of_work(polled("def poll(): library.root.after(0, work())")) == "poll"
  expect labels_of_work(polled("def post(job): work()\ndef poll(): post(None)")) == "poll"
}

test "a handoff doesn't excuse a direct call of the same function" {
  expect labels_of_work(polled("def poll(root): root.after(0, work); work()")) == "main poll"
}

test "a reserved operation is found by whatever name it's called" {
  source = each(
    "def poll(): label.config()\nlabel = tkinter.Label()",
    "def poll(): Text().config()\nfrom tkinter import Label as Text",
    "def poll(surface): surface.blit()",
    "def poll(): draw()\ndraw = library.surface.blit",
    "Timer(1, tkinter.Tk().destroy)",
  )

  expect violating_lines(polled(source)) == [1]
  expect violating_lines("tkinter.Label().config()") == []
}

test "an assignment can be reserved, or can start a thread" {
  source = "def press(label): label.text = 1\nlibrary.Button().when_pressed = press"
  expect violating_lines(source, "thread library.Button.when_pressed=\nmain-only *.text=") == [1]
}

test "calls are followed between modules" {
  source = each(
    "import kiosk.screen\nkiosk.screen.show()",
    "import kiosk.screen as s\ns.show()",
    "from kiosk.screen import show as s\ns()",
    "from . import screen\nscreen.show()",
    "from ..kiosk.screen import show\nshow()",
    "import screen\nscreen.show()",
  )

  program = program_of([("kiosk.app", source), ("kiosk.screen", "def show(): pass")])
  expect labels_in(program, "kiosk.screen.show") == "main"
}

test "inside a package, a module doesn't hide the library that it's named after" {
  program = program_of([
    ("kiosk.__init__", "import threading\ndef poll(): pass\nthreading.Thread(target=poll)"),
    ("kiosk.threading", ""),
  ])

  expect labels_in(program, "kiosk.poll") == "kiosk.poll"
}

test "a plain import in a package means what's beside it, unless that's named like a library" {
  (importer, name, labels) = each(
    ("app", "ui", "main"),
    ("app", "after", "main"),  // Neither part of `*.after` names a library.
    ("app", "__init__", "main"),
    ("hall.app", "ui", ""),
    ("app", "json", ""),
    ("app", "tkinter", ""),
    ("app", "serial", ""),
    ("app", "pygame", ""),
  )

  var modules = Map.of_pairs([("kiosk.__init__", "")])
  modules["kiosk.{name}"] = "def show(): pass"
  modules["kiosk.{importer}"] = "import {name}\n{name}.show()"
  program = program_of(modules.map((module, source) => (module[..], source[..])))
  shown = "kiosk.{name}".trim_suffix(".__init__") + ".show"
  expect labels_in(program, shown, "handoff *.after\nthread serial.Reader\nmain-only py*.flip")
    == labels
}

test "a file in a package that imports its own name gets the library" {
  program = program_of([
    ("kiosk.__init__", ""),
    ("kiosk.serial", "import serial\ndef read(): pass\nserial.read()"),
  ])

  expect labels_in(program, "kiosk.serial.read") == ""
}

test "what an import finds outside a package comes before what's beside it" {
  program = program_of([
    ("kiosk.__init__", "import ui\nui.show()"),
    ("kiosk.ui", "def show(): pass"),
    ("ui", "def show(): pass"),
  ])

  expect labels_in(program, "ui.show") == "main" and labels_in(program, "kiosk.ui.show") == ""
}

test "a partial runs on the thread that calls it, and not the one that made it" {
  source = each(
    "job = partial(work, 1)\ndef poll(): job()",
    "job = partial(lambda a, b: a(), work)\ndef poll(): job(1)",
    "job = partial(lambda a, b: b(), 1)\ndef poll(): job(work)",
    "job = work\njob = partial(*[job])\ndef poll(): job()",
    "job = work\nwhile True: job = partial(job, 1)\ndef poll(): job()",
  )

  expect labels_of_work(polled("from functools import partial\n{source}")) == "poll"
  expect labels_of_work(
    polled("import functools\ndef poll(root): functools.partial(root.after, 0)(work)")
  ) == "main"
}

test "a built-in function doesn't run what it only looks at" {
  expect labels_of_work("print(work, callable(work))") == ""
}

test "functions that share a decorator don't share threads" {
  program = app(polled("""
    import functools
    def logged(job):
      @functools.wraps(job)
      def wrapper(): return job()
      return wrapper
    @logged
    @library.cache(5)
    def read(): pass
    @logged
    def draw(): pass
    def poll(): read()
    draw()
    """))

  expect labels_in(program, "app.read") == "poll" and labels_in(program, "app.draw") == "main"
}

test "a decorator can be a handoff, or can start a thread" {
  declared = "handoff library.mainthread\nthread *.route"
  program = app("""
    @library.mainthread
    def draw(then): then()
    def done(): pass
    @library.Server().route("/")
    def page(): draw(done)
    """)

  expect labels_in(program, "app.page", declared) == "page"
  expect labels_in(program, each("app.draw", "app.done"), declared) == "main"
}

test "a generator or a coroutine runs on the thread that resumes it" {
  source = each(
    "def jobs(): yield work()\nmade = jobs()\ndef poll(): next(made)",
    "def jobs(): yield from [work]\ndef poll():\n  for job in jobs(): job()",
    "def jobs(): yield work()\ndef poll(): library.log(*jobs())",
    "@library.contextmanager\ndef held(): yield work\ndef poll():\n  with held() as job: job()",
    "async def a(): return work\nasync def b(): (await a())()\ndef poll(): library.run(b())",
    "class A:\n  async def __anext__(self): return work\nasync def poll():\n  async for job in A(): job()",
    "import asyncio; q = asyncio.Queue(); q.put_nowait(work)\nasync def poll(): (await q.get())()",
    "class A:\n  async def __aexit__(self): work()\nasync def poll():\n  async with A(): pass",
  )

  expect labels_of_work(polled(source)) == "poll"
}

test "a coroutine that's handed off runs on the main thread" {
  source = "async def show(): work()\ndef poll(): library.after(0, show())"
  expect labels_of_work(polled(source)) == "main"
}

test "a call isn't suggested if it could freeze the main thread, or if its result is needed" {
  (extra, call, lines): (Str, Str, List<Int>) = each(
    ("pass", "sense()", [6]),
    ("for _ in range(3): pass", "sense()", [6]),
    ("for _ in tkinter.Tk().winfo_children(): pass", "sense()", [6]),
    ("while True: pass", "sense()", [3, 4]),
    ("time.sleep(1)", "sense()", [3, 4]),
    ("for line in library.Serial(): pass", "sense()", [3, 4]),
    ("for color in itertools.cycle([1, 2]): pass", "sense()", [3, 4]),
    ("for line in iter(library.readline, ''): pass", "sense()", [3, 4]),
    ("for _, line in enumerate(library.Serial()): pass", "sense()", [3, 4]),
    ("pass", "level = sense()", [3, 4]),
    ("pass", "library.repeat(sense)", [3, 4]),
  )

  expect suggested_lines(polled("""
    import itertools, time
    def sense():
      library.blit()
      library.blit()
      {extra}
    def poll(): {call}
    """))
    == lines
}

test "a library's object keeps its name through a with statement" {
  source = "with library.Pool() as pool: pool.submit(work)"
  expect labels_of_work(source, "thread library.Pool.submit") == "work"
}

test "a pattern for widgets doesn't reserve a dict's methods" {
  source = polled("def poll(window):\n  dict().update()\n  window.update()")
  expect violating_lines(source, "thread threading.Thread\nmain-only *.update") == [3]
}
