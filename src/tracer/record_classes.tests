import ../sample_code { labels_after }

test "a record's subclass has both its fields and its methods" {
  definition = each(
    "class R(typing.NamedTuple):\n  cold: object\n  hot: object",
    "class R(collections.namedtuple('R', 'cold hot')):",
    "class R(types.SimpleNamespace):",
    "class R(types.SimpleNamespace):\n  def __init__(self, **more): super().__init__(**more)",
    """
      class R(types.SimpleNamespace):
        def __init__(self, cold, hot): types.SimpleNamespace.__init__(self, hot=hot, cold=cold)
      """,
    """
      Base = collections.namedtuple('R', 'hot cold')
      class R(Base):
        def __new__(cls, cold, hot): return Base.__new__(cls, hot, cold)
      """,
  )

  setup = "import collections, types, typing\n{definition}\n  def go(self): self.hot()\nr = R(cold=print, hot=work)"
  expect labels_after(setup, each("r.hot()", "r.go()")) == "poll"
  expect labels_after(setup, "r.cold()") == ""
}

const alarm = """
  import typing
  class Alarm(typing.NamedTuple):
    level: int
    job: object = work
    def ring(self): self[1]()
    def on_start(self): Thread(target=self.level)
  """

test "a named tuple that's made from a row or from another keeps its subclass" {
  expect labels_after(
    alarm,
    each("Alarm._make((1, work))", "Alarm(1)._replace(level=2)") + ".ring()",
  ) == "poll"
}

test "an annotated default is only used if the field isn't given" {
  expect labels_after(alarm, "Alarm(1).job()") == "poll"
  expect labels_after(alarm + "\nr = Alarm(1, print)", "r.job(); r.ring()") == ""
}

test "a record's method that only a library calls still sees its fields" {
  expect labels_after(alarm + "\nAlarm(work)", "pass") == "work"
}
