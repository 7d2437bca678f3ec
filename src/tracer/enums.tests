import ../sample_code { labels_of_work, polled }

// A thread runs `use`, with a class Mode that's based on `base`.
fn labels_using_mode(base: Str, use: Str) -> Text {
  labels_of_work(polled("""
    import enum
    class Mode({base}):
      HOT = 1
      _ignore_ = __hidden = "COLD"
      def paint(self): work()
      @enum.property
      def color(self): work()
      @classmethod
      def first(cls): return next(iter(cls))
    def poll(): {use}
    """))
}

test "an enum's member is found from its own methods too" {
  expect labels_using_mode("enum.Enum", each("Mode.first().color", "Mode.HOT.HOT.paint()"))
    == "poll"
}

test "neither another class's constant nor an enum's setting is a member" {
  expect labels_using_mode(each("", "library.Base"), "Mode.HOT.paint()") == ""
  expect labels_using_mode("enum.Enum", each("Mode._ignore_.paint()", "Mode._Mode__hidden.paint()"))
    == ""
}

test "a member has what its other base class makes of its value, under each of its names" {
  (base, use) = each(("tuple", "[1]"), ("Pair", ".then"), ("Spec", ".then"))
  expect labels_of_work(polled("""
    import collections, dataclasses, enum
    Pair = collections.namedtuple("Pair", "pin then")
    @dataclasses.dataclass
    class Spec: pin: int; then: object
    class Mode({base}, enum.Enum):
      HOT = 1, work
      WARM = HOT
    def poll(): Mode.{each("HOT", "WARM")}{use}()
    """))
    == "poll"
}
