import ../sample_code { app, labels_of_work, usual_declarations, violating_lines }

fn listing(pattern: Str) -> Text {
  "background {pattern}\nhandoff library.mainthread\n{usual_declarations}"
}

fn is_applied(source: Str, pattern: Str) -> Bool {
  follow(app(source), declarations.parse("background {pattern}")).unused.is_empty()
}

const counted = """
  def counted(job):
    def wrapper(*more, **named): return job(*more, **named)
    return wrapper
  """

test "a line fits a function by the name that the report shows" {
  (source, pattern, entry) = each(
    ("def scan(): work()", "app.scan", "scan"),
    ("def scan(): yield work()", "*.sc*", "scan"),
    ("def setup(job=work):\n  def scan(): job()", "app.setup.scan", "setup.scan"),
    ("def setup(): return lambda: work()", "app.setup.*", "setup.<lambda>"),
  )

  expect labels_of_work(source, listing(pattern)) == entry and is_applied(source, pattern)
}

test "a line fits neither a module nor its other variables" {
  expect not is_applied("scan = work", "app.scan")
  expect labels_of_work("scan = work", listing("app.scan")) == ""

  trace =
    follow(sample_code.program_of([("kiosk.app", "")]), declarations.parse("background kiosk.*"))
  expect trace.graph.threads.is_empty() and trace.unused.size == 1
}

test "a library calls what a function's decorators made of it" {
  (decorator, label) =
    each(("counted", "counted.wrapper"), ("library.retry", "scan"), ("library.mainthread", "main"))
  source = "{counted}\n@{decorator}\n{each("def", "async def")} scan(): work()"
  expect labels_of_work(source, listing("app.scan")) == label and is_applied(source, "app.scan")
}

test "only the library resumes what an entry returns, and it calls no callback there" {
  source = "def read(): yield work()\ndef scan(): return read()\nscan()"
  expect labels_of_work(source, listing("app.scan")) == "scan"
  expect labels_of_work("def scan(): return work", listing("app.scan")) == ""
}

test "a library doesn't pass what the exhibit's own calls do" {
  source = "def scan(widget, jobs): widget.config(); jobs[0]()\nscan(tkinter.Label(), [work])"
  expect labels_of_work(source, listing("app.scan")) == "main"
  expect violating_lines(source, listing("app.scan")).is_empty()
}

test "a parameter with a default may hold an unknown object too" {
  head =
    each("def scan(run=print)", "def scan(*, run=print)", "@counted\ndef scan(code, run=print)")
  expect labels_of_work("{counted}\n{head}: run(work)", listing("app.scan"))
    == if head.starts_with("@") { "counted.wrapper" } else { "scan" }
}

test "a library's thread is ordered by where its entry begins" {
  program = app("""
    Thread(target=work)
    def scan():
      Thread(target=work)
      work()
    Thread(target=work)
    def work(): pass
    """)

  graph = follow(program, declarations.parse(listing("app.scan"))).graph
  expect graph.threads.map(thread => program.sites[thread.site].place.line) == [1, 2, 3, 5]
}

test "a main-only function is only refused if it's the entry itself" {
  declared = "main-only app.scan\n{listing("app.scan")}"
  expect violating_lines("def scan(): pass", declared) fails ReservedEntries { .. }
  expect violating_lines("{counted}\n@counted\ndef scan(): pass", declared) == [2]
  expect violating_lines("@library.mainthread\ndef scan(): pass", declared).is_empty()
  expect violating_lines("def scan(): pass", "handoff app.scan\n{declared}").is_empty()
}

const scale = "class Scale(library.serial.Reader):"

fn labels_by_reader(source: Str) -> Text {
  labels_of_work(source, listing("library.serial.Reader.on_*"))
}

test "a line fits a method by the name of its class or of any base" {
  source = """
    class Base(library.serial.Reader): pass
    class Mixin:
      def on_line(self): work()
    class Middle(Mixin, Base): pass
    class Scale(Middle): pass
    class Diary: pass
    """

  for class in [
    "library.serial.Reader", "lib*.*.*", "app.Base", "app.Mixin", "app.Scale", "*.Base", "*",
  ] {
    expect labels_of_work(source, listing("{class}.on_line")) == "Mixin.on_line"
    expect is_applied(source, "{class}.on_line") and not is_applied(source, "{class}.on_close")
  }

  for class in ["library.serial", "library.Reader", "app.Diary", "app"] {
    expect labels_of_work(source, listing("{class}.on_line")) == ""
    expect not is_applied(source, "{class}.on_line")
  }
}

test "a library calls whatever an instance would find in its class" {
  (body, entry) = each(
    ("@staticmethod\n  def on_line(line): work()", "Scale.on_line"),
    ("@classmethod\n  def on_line(cls): cls.paint(cls)", "Scale.on_line"),
    ("on_line = on_close = paint", "Scale.paint"),
    ("on_line = lambda self: self.paint()", "Scale.<lambda>"),
    ("@property\n  def on_line(self): return self.paint", "Scale.paint"),
    ("pass\nScale.on_line = Scale.paint", "Scale.paint"),
  )

  source = "{scale}\n  def paint(self): work()\n  {body}"
  expect labels_by_reader(source) == entry and is_applied(source, "app.Scale.on_line")
}

test "a line fits neither an instance's callback nor a class's data" {
  body = each(
    "def __init__(self): self.on_line = work",
    "on_line = [work]",
    "on_line = None",
    "class on_line:\n    def __init__(self): work()",
  )

  source = "{scale}\n  {body}\nScale()"
  expect labels_by_reader(source) == "" and not is_applied(source, "app.Scale.on_line")
}

test "a private method is fitted by the name that the report shows" {
  source = "{scale}\n  def __read(self): self.paint()\n  def paint(self): work()"
  expect labels_of_work(source, listing("app.Scale.__read")) == "Scale.__read"
}

test "self is only an instance of a class that leads to the entry" {
  decorator = each("counted", "library.retry")
  expect labels_by_reader("""
    {counted}
    class Mixin:
      @{decorator}
      def on_line(self): self.paint()
    class Scale(Mixin, library.serial.Reader): pass
    class Quiet(Scale):
      def on_line(self): pass
      def paint(self): work()
    class Diary(Mixin):
      def paint(self): work()
    Diary(), Quiet()
    """)
    == ""
}

test "a class or an instance counts even if nothing is seen to reach the code that makes it" {
  expect labels_by_reader("def setup():\n  {scale}\n    def on_line(self): work()")
    == "setup.Scale.on_line"
  expect labels_by_reader("""
    {scale}
      def __init__(self, post): self.post = post
      def on_line(self): self.post(work)
    def post(job): job()
    class Exhibit(library.App):
      def build(self): Scale(post)
    """)
    == "main"
}

test "a reserved operation that stands in for a method is refused" {
  held = each("tkinter.Label().config", "library.screen.blit")
  expect labels_by_reader("{scale}\n  on_line = {held}") fails ReservedEntries { .. }
}

test "a library's base is known by its name, however it's written or listed" {
  head = each(
    scale,
    "from library.serial import Reader as Base\nclass Scale(Base):",
    "from library.serial import *\nclass Scale(Reader):",
    "class Scale(library.serial.Reader[int]):",
    "def base(module): return module.Reader\nclass Scale(base(library.serial)):",
    "node = library\nnode = node.serial\nclass Scale(node.Reader):",
  )

  source = "{head}\n  def on_line(self): work()"
  for class in [
    "library.serial.Reader", "*.Reader", "*.serial.Read*", "*.*.Reader", "*.*", "*.*.*",
  ] {
    declared = "{listing("{class}.on_line")}\nmain-only *.Reader"
    expect is_applied(source, "{class}.on_line")
      and labels_of_work(source, declared) == "Scale.on_line"
  }

  expect not is_applied(source, "*.Writer.on_line")
    and not is_applied(source, "*.usb.Reader.on_line")
}

test "a base from the standard library is known by its name, and still holds its items" {
  source =
    "import queue\nclass Jobs(queue.Queue):\n  def drain(self): self.get()()\nJobs().put(work)"
  expect labels_of_work(source, listing(each("queue.Queue.drain", "*.Queue.drain"))) == "Jobs.drain"
}

test "a method that a mixin hides is only reached by that mixin's super()" {
  (body, bases, labels) = each(
    ("pass", "Quiet, Loud", ""),
    ("super().on_line()", "Quiet, Loud", "Quiet.on_line"),
    ("pass", "Loud, Quiet", "Loud.on_line"),
    ("pass", "Quiet if night else Loud", "Loud.on_line"),
  )

  expect labels_by_reader("""
    class Quiet:
      def on_line(self): {body}
    class Loud:
      def on_line(self): work()
    class Scale({bases}, library.serial.Reader): pass
    """)
    == labels
}

test "a decorator that returns its function makes no entry of the others that it's put on" {
  (entry, label) = each(
    ("@listed\ndef on_line(): pass", "on_line"),
    ("class Scale:\n  @listed\n  @listed\n  def on_line(self): pass", "Scale.on_line"),
    ("class Scale:\n  @listed\n  def read(self): pass\n  on_line = read", "Scale.read"),
  )

  source = "def listed(job): return job\n@listed\ndef other(): work()\n{entry}"
  expect labels_of_work(source, listing("*.on_line")) == ""
  expect labels_of_work(source.replace("pass", "other()"), listing("*.on_line")) == label
}

test "a method behind a wrapper or a handoff's decorator gets just the instance as its self" {
  (decorator, use, label) = each(
    ("counted", "self.paint()", "counted.wrapper"),
    ("counted", "self.post(work)", "main"),
    ("library.mainthread", "self.paint()", "main"),
  )

  expect labels_by_reader("""
    {counted}
    {scale}
      def paint(self): work()
      def post(self, job): root.after(0, job)
      @{decorator}
      def on_line(self, line): {use}
    """)
    == label
}
