import ../sample_code { labels_of_work, polled, violating_lines }

const bases = """
  class View:
    def draw(self): work()
  class Safe:
    def draw(self): library.after(0, super().draw)
  class Quiet:
    def draw(self): pass
  class Empty: pass
  """

// A thread calls Gauge's `draw`.
fn labels_drawing_gauge(classes: Str) -> Text {
  labels_of_work(polled("{bases}\n{classes}\ndef poll(): Gauge().draw()"))
}

test "the order is followed however a base is found" {
  classes = each(
    "class Gauge(Safe[int], View): pass",
    "def make(mixin):\n  class Made(mixin, View): pass\n  return Made\nGauge = make(Safe)",
    "class Kit(Empty): blit = Safe\nclass Gauge(Kit.blit, View): pass",
    "class Plain(View): pass\nclass Sure(Safe, View): pass\nclass Gauge(Plain, Sure): pass",
  )

  expect labels_drawing_gauge(classes) == "main"
}

test "a base that's found after the order was worked out is still searched" {
  late = "class Kit: view = View\nclass Both(Empty, Kit): pass\nclass Gauge(Safe, Both.view): pass"
  expect labels_drawing_gauge(late) == "main"
}

test "each class that a base may be has its own order" {
  expect labels_drawing_gauge("class Gauge(Safe or Quiet, View): pass") == "main"
  expect labels_drawing_gauge("class Gauge(Safe, Quiet or View): pass") == "main"
  expect labels_drawing_gauge("class Gauge(Safe or {each("Empty", "object")}, View): pass")
    == "main poll"
}

test "no route is lost if the bases can be chosen in very many ways" {
  fillers = ["A", "B", "C", "D", "E", "F"].map(name => "class {name}: pass\n").join("")
  gauge = "class Gauge(Safe or Empty, A or B, C or D, E or F, View): pass"
  expect labels_drawing_gauge(fillers + gauge) == "main poll"
}

test "a mixin doesn't hide a method that it may not define" {
  body = each("draw: object", "if library.TYPE_CHECKING:\n    def draw(self): pass")
  expect labels_drawing_gauge("class Typed:\n  {body}\nclass Gauge(Typed, View): pass") == "poll"
}

test "a base that two libraries' classes may share doesn't hide a method" {
  (first, second) = each(("tkinter.Label", "tkinter.Frame"), ("library.Pane", "library.Pane"))
  expect labels_drawing_gauge("""
    class Left({first}, Quiet): pass
    class Right({second}):
      def draw(self): work()
    class Gauge(Left, Right): pass
    """)
    == "poll"
}

test "super() only asks a library that comes later, for a name that no later class defines" {
  (order, is_reported) = each(
    ("Logged, tkinter.Label", true),
    ("tkinter.Label, Logged", false),
    ("Logged, Saved, tkinter.Label", false),
  )

  expect violating_lines(polled("""
    class Logged:
      def update(self): super().update()
    class Saved:
      def update(self): pass
    class Panel({order}): pass
    def poll(panel=Panel()): panel.update()
    """))
      .has(2)
    == is_reported
}

test "a mixin's setter leads on to the next base's" {
  expect labels_drawing_gauge("""
    class Dial: level = property(None, lambda self, value: value())
    class Logged:
      def keep(self, value): super(Logged, type(self)).level.fset(self, value)
      level = property(None, keep)
    class Gauge(Logged, Dial):
      def draw(self): self.level = work
    """)
    == "poll"
}
