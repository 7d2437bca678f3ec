import ../sample_code { labels_of_work, violating_lines }

const declared = """
  background library.Reader.on_line
  thread threading.Thread
  handoff tkinter.Tk.after 2
  main-only tkinter.Label.config
  main-only *.blit
  """

test "a base class hands off through what its subclass is given" {
  store = "def __init__(self, root): self.root = root"
  (in_base, in_subclass) = each((store, "pass"), ("pass", store))
  source = """
    class Sensor(library.Reader):
      {in_base}
      def on_line(self): self.root.after(0, work)
    class Scale(Sensor):
      {in_subclass}
    Scale(tkinter.Tk())
    """

  expect labels_of_work(source, declared) == "main"
}

test "a base class's own methods count though every subclass that's made overrides them" {
  source = """
    class Sensor(library.Reader):
      def __init__(self, screen): self.screen, self.dial = screen, tkinter.Label()
      def on_line(self):
        self.screen.blit()
        self.dial.config()
    class Scale(Sensor):
      def on_line(self): pass
    Scale(None)
    """

  expect violating_lines(source, declared) == [4, 5]
}

test "what a library gives to a class that only it makes is unknown" {
  source = """
    class Scale(library.Reader):
      def __init__(self, port): self.port = port
      def on_line(self): self.port.retry(work)
    """

  expect labels_of_work(source, declared) == "Scale.on_line"
}

test "a base class doesn't start a second copy of its subclass's thread" {
  source = """
    class Sensor(Thread, library.Reader):
      def run(self): work()
      def on_line(self): pass
    class Scale(Sensor): pass
    Scale().start()
    """

  expect labels_of_work(source, declared) == "Sensor.run"
}

test "a stand-in for a subclass doesn't take away its base class's thread" {
  source = """
    class Poller(Thread):
      def run(self): work()
    class Scale(Poller, library.Reader):
      def run(self): pass
      def on_line(self): pass
    """

  expect labels_of_work(source, each("thread threading.Thread", declared)) == "Poller.run"
}
