import ../sample_code { app, labels_in, labels_of_work, polled, program_of, violating_lines }

test "a base's method calls the override of the object that it's running on" {
  program = app("""
    class Sensor:
      def loop(self): self.read()
      def read(self): pass
    class Heat(Sensor):
      def read(self): super().read()
    class Light(Sensor):
      def read(self): pass
    Thread(target=Heat().loop)
    Light().loop()
    """)

  expect labels_in(program, each("app.Heat.read", "app.Sensor.read")) == "Sensor.loop"
  expect labels_in(program, "app.Light.read") == "main"
}

test "a mixin reaches the next class by super" {
  base = each("Dial", "tkinter.Label")
  expect violating_lines(polled("""
    class Dial:
      def update(self): library.blit()
    class Logged:
      def update(self): super().update()
    class Both(Logged, {base}): pass
    def poll(both=Both()): both.update()
    """))
    == [if base == "Dial" { 2 } else { 4 }]
}

test "a subclass of a thread class runs its run method, or its target" {
  declared = each("thread threading.Thread target", "thread *.Thread")
  subclass = "class A(Thread): pass\nclass B(A):\n  "
  expect labels_of_work("{subclass}def run(self): work()\nB().start()", declared) == "B.run"
  expect labels_of_work("{subclass}def __init__(self): super().__init__(target=work)", declared)
    == "work"
}

test "a widget's subclass inherits its reserved operations, but keeps its own attributes" {
  expect violating_lines(polled("""
    class Gauge(tkinter.Canvas):
      def __init__(self): self.on_change = print
      def sense(self):
        self.on_change()
        self.after(0, self.delete)
        self.create_line()
    def poll(gauge=Gauge()): gauge.sense()
    """))
    == [6]
}

test "an inherited attribute's assignment can be reserved" {
  source = "class A(library.Label):\n  def show(self): self.text = 1\nThread(target=A().show)"
  expect violating_lines(source, "thread threading.Thread\nmain-only library.Label.text=") == [2]
}

test "a star import brings in names from the exhibit and from libraries" {
  expect violating_lines(polled("from tkinter import *\ndef poll(): Label().config()")) == [2]
  program = program_of([
    ("app", "from tkinter import *\nfrom tools import *\nkeep(idle); len(idle); open()"),
    ("tools", "def keep(job): pass\ndef idle(): pass\ndef open(): pass"),
  ])

  expect labels_in(program, each("tools.keep", "tools.open")) == "main"
  expect labels_in(program, "tools.idle") == ""
}

test "an object is run as work even if its __call__ is found late, and a widget isn't" {
  program = program_of([
    ("app", "from tools import *\nclass Poll(Job): pass\nlibrary.run(Poll())\nimport library"),
    ("tools", "from kiosk.parts.jobs import Job"),
    ("kiosk.parts.jobs", "class Job:\n  def __call__(self): pass"),
  ])

  expect labels_in(program, "kiosk.parts.jobs.Job.__call__") == "main"
  expect violating_lines(polled("class A(tkinter.Tk): pass\ndef poll(): library.log(A())")) == []
}

test "a star import's name is kept if it's only rebound sometimes, and fits a *. pattern" {
  (rebinding, labels) = each(("if off:\n  def show(): pass", "main"), ("def show(): pass", ""))
  program =
    program_of([("app", "from tools import *\n{rebinding}\nshow()"), ("tools", "def show(): pass")])

  expect labels_in(program, "tools.show") == labels
  expect labels_of_work("from sensors import *\nwatch(work)", "thread *.watch") == "work"
}

test "a declared class that's saved and put back is traced to an end" {
  source = "library.Thread = library.Thread\nlibrary.Thread.__init__(1, work)"
  expect labels_of_work(source, "thread *.Thread 1") == "work"
}

test "a line that fits an inherited __enter__ still applies" {
  source =
    polled("class Pad(library.Canvas): pass\ndef poll():\n  with Pad() as pad:\n    pad.fill()")
  (reserved, lines) = each(("__enter__", [3][..]), ("fill", [4][..]), ("*", [3, 4][..]))
  expect violating_lines(source, "thread *.Thread\nmain-only library.Canvas.{reserved}") == lines
}
