import ../sample_code { app, labels_in, labels_of_work, polled, violating_lines }

test "every kind of method is followed" {
  (member, use) = each(
    ("def go(self, job): job()", "Dial().go(work)"),
    ("def go(self, job): job()", "Dial.go(Dial(), work)"),
    ("def __init__(self, job): self.job = job", "Dial(work).job()"),
    ("def __call__(self, job): job()", "Dial()(work)"),
    ("def __go(self): work()\n  def go(self): self.__go()", "Dial().go()"),
    ("@staticmethod\n  def go(job): job()", "Dial().go(work)"),
    ("@classmethod\n  def make(cls): return cls()\n  def go(self): work()", "Dial.make().go()"),
    ("@property\n  def level(self): return work", "Dial().level()"),
    ("level = property(None, lambda self, job: job())", "Dial().level = work"),
    ("def __enter__(self): return work", "with Dial() as job: job()"),
    ("def __exit__(self): work()", "with Dial(): pass"),
    ("work = work", "Dial.work()"),
    ("job = work", "type(Dial()).job()"),
  )

  expect labels_of_work(polled("class Dial:\n  {member}\ndef poll():\n  {use}")) == "poll"
}

test "a property's setter runs when it's assigned, and its getter doesn't" {
  expect violating_lines(polled("""
    class Dial:
      @property
      def level(self): library.blit()
      @level.setter
      def level(self, value): library.blit()
    def poll(): Dial().level = 3
    """))
    == [5]
}

test "two objects of a class don't share their callbacks' threads" {
  expect labels_of_work(polled("""
    class Signal:
      def connect(self, job): self.job = job
      def emit(self): self.job()
    sensed, clicked = Signal(), Signal()
    sensed.connect(lambda: None); clicked.connect(work)
    def poll(): sensed.emit()
    clicked.emit()
    """))
    == "main"
}

test "a method that only a library calls can start a thread" {
  made = each("", "library.run(Kiosk())")
  expect labels_of_work("""
    class Kiosk:
      def __init__(self): self.job = work
      def on_start(self): Thread(target=self.job)
    {made}
    """)
    == "work"
}

test "the exhibit's own methods can be declared, and self doesn't count as an argument" {
  declared = "thread threading.Thread\nhandoff app.Screen.post 1\nmain-only app.Screen.show"
  source = polled("""
    class Screen:
      def post(self, job, then): job(); then()
      def show(self): pass
    def poll(screen=Screen()):
      screen.post(screen.show, work)
      screen.show()
    """)

  expect violating_lines(source, declared) == [6] and labels_of_work(source, declared) == "poll"
}

test "a method under a handoff decorator still gets its self" {
  program = app(polled("""
    class Screen:
      @library.mainthread
      def update(self): self.show()
      def show(self): pass
    def poll(): Screen().update()
    """))

  expect labels_in(program, "app.Screen.show", "thread threading.Thread\nhandoff *.mainthread")
    == "main"
}

test "a callback is followed through a dataclass, and through a match" {
  use = each(
    "Alarm(1, work).job()",
    "Alarm(job=work).job()",
    "a = Alarm(); a.more.append(work); a.more[0]()",
    "match [Alarm(1, work)]:\n    case [Alarm(job=job), *_]: job()",
  )

  expect labels_of_work(polled("""
    from dataclasses import dataclass, field
    @dataclass
    class Named: name: str
    @dataclass
    class Alarm(Named):
      job: object
      more: list = field(default_factory=list)
    def poll():
      {use}
    """))
    == "poll"
}

test "what a dataclass's field holds runs on the thread that takes it out" {
  (field, setup, use) = each(
    ("field(default_factory=list)", "alarm.jobs.append(work)", "for job in alarm.jobs: job()"),
    ("field(default_factory=queue.Queue)", "alarm.jobs.put(work)", "alarm.jobs.get()()"),
    ("field(default_factory=lambda: [work])", "", "alarm.jobs[0]()"),
    ("field(default=(work,))", "", "alarm.jobs[0]()"),
  )

  expect labels_of_work(polled("""
    import queue
    from dataclasses import dataclass, field
    @dataclass
    class Alarm: jobs: object = {field}
    alarm = Alarm()
    {setup}
    def poll():
      {use}
    """))
    == "poll"
}

test "a dataclass's __post_init__ runs on the thread that makes it" {
  expect labels_of_work(polled("""
    class Alarm:
      job: object
      def __post_init__(self): self.job()
    def poll(): Alarm(work)
    """))
    == "poll"
}

test "the methods that Python calls by itself are followed" {
  (member, use) = each(
    ("def __new__(cls): work()", "Dial()"),
    ("def __setattr__(self, name, value): work()", "Dial().level = 1"),
    ("def __getattr__(self, name): return work", "Dial().go()"),
    ("def __iadd__(self, job): job()", "dial = Dial(); dial += work"),
    ("level = property(fset=lambda self, job: job())", "Dial().level = work"),
  )

  expect labels_of_work(polled("class Dial:\n  {member}\ndef poll():\n  {use}")) == "poll"
}

test "a singleton has the callbacks that it was given anywhere" {
  expect labels_of_work(polled("""
    class Bus:
      def __new__(cls):
        if not hasattr(cls, "only"):
          cls.only = super().__new__(cls)
          cls.only.jobs = []
        return cls.only
    Bus().jobs.append(work)
    def poll(): Bus().jobs[0]()
    """))
    == "poll"
}

test "a dataclass's arguments go to the fields that Python gives them to" {
  base = each(
    "@dataclass\nclass Base: count: ClassVar[int] = 0",
    "@dataclass\nclass Base: count: int = field(init=False)",
    "@dataclass(kw_only=True)\nclass Base: count: int = 0",
    "class Base: count: int",
    "class Base:\n  def __init__(self): pass",
  )

  expect labels_of_work(
    "from dataclasses import *\n{base}\n@dataclass\nclass Alarm(Base): job: object\nAlarm(work).job()"
  ) == "main"
}
