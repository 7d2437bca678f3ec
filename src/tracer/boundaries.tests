import ../sample_code { labels_of_work, polled, violating_lines }

// The exhibit's `post` is declared as `declaration`, and a background thread runs `use`.
fn labels_with(declaration: Str, post: Str, use: Str) -> Text {
  labels_of_work(polled("{post}\ndef poll(): {use}"), "thread threading.Thread\n{declaration}")
}

test "a handoff that may run its work at once doesn't run the work's arguments either" {
  (post, use) = each(
    ("def post(job, *more): job(*more)", "post(lambda then: then(), work)"),
    ("def post(jobs, more):\n  for job in jobs: job(more)", "post([lambda then: then()], work)"),
    ("def post(jobs, more): jobs[0](more)", "post([lambda then: then()], work)"),
  )

  expect labels_with("handoff app.post 1", post, use) == "main"
  expect labels_with("thread app.post 1", post, use) == "poll.<lambda>"
}

test "a handoff's body still runs a callback that isn't its work" {
  expect labels_with("handoff app.post 1", "def post(job, done): done()", "post(print, work)")
    == "poll"
}

test "a declared assignment's work is kept from the setter that it calls" {
  (declaration, post, use) = each(
    (
      "handoff *.on_idle=",
      "class A:\n  def keep(self, job): job()\n  on_idle = property(None, keep)",
      "A().on_idle = work",
    ),
    (
      "handoff *.__setitem__",
      "class A:\n  def __setitem__(self, key, job): job()",
      "A()['idle'] = work",
    ),
    ("handoff *.__setitem__", "", "library.hooks['idle'] = work"),
    ("handoff *.__setitem__ 2", "", "library.hooks['idle'] = work"),
  )

  expect labels_with(declaration, post, use) == "main"
}

test "a declared class's work is kept from its own methods" {
  post = each(
    "class Post:\n  def __init__(self, job): job()",
    "class Post:\n  job: object\n  def __post_init__(self): self.job()",
  )

  expect labels_with("handoff app.Post", post, "Post(work)") == "main"
}

test "a declared decorator's work is kept from its own wrapper" {
  wrap = "def wrap(job): return lambda *more: job(*more)"
  decorator = each("post = wrap\n@post", "def post(delay): return wrap\n@post(1)")
  post = "{wrap}\n{decorator}\ndef show(then): then()"
  name = if decorator.starts_with("def") { "app.post" } else { "app.wrap" }
  expect labels_with("handoff {name}", post, "show(work)") == "main"
  expect labels_with("thread {name}", post, "show(work)") == "show"
}

test "an argument whose place isn't known may be a handoff's work" {
  post = "class Screen:\n  def post(self, delay, job): job()"
  use = each("Screen().post(*[0, work])", "library.Screen().post(*[0, work])")
  expect labels_with("handoff *.post 2", post, use) == "main"
}

test "work is found whether it's passed by position or by keyword" {
  post = "def post(job, done=None): job(); done()"
  for declared in ["1", "job", "1 job"] {
    expect labels_with("handoff app.post {declared}", post, "post(job=work)") == "main"
    expect labels_with("handoff app.post {declared}", post, "post(work)") == "main"
    expect labels_with("handoff app.post {declared}", post, "post(job=1, done=work)") == "poll"
  }

  expect labels_with("handoff library.post 1", "", "library.post(job=work)") == "main"
  expect labels_with("handoff library.post 1", "", "library.post(1, done=work)") == ""
  expect labels_of_work("Thread(None, work)") == "work"
  expect labels_of_work("Thread(work, target=print)") == ""
  expect labels_of_work("class A(Timer):\n  def __init__(self): Timer.__init__(self, 1, work)")
    == "work"
}

test "a call's work can be named on several lines" {
  declared = "thread library.listen on_data\nthread library.listen on_error"
  expect labels_with(declared, "", "library.listen(on_data=print, on_error=work)") == "work"
}

test "a generator under a handoff's decorator also runs on the thread that resumes it" {
  post = "@library.mainthread\ndef show(): yield work()"
  expect labels_with("handoff library.mainthread", post, "next(show())") == "main poll"
}

test "a handoff's body gets a widget from a dict's key or value, and the other's job is handed off" {
  (pair, names) = each(("work: label", "job, widget"), ("label: work", "widget, job"))
  source = polled("""
    def post(jobs):
      for {names} in jobs.items(): widget.config(); job()
    def poll(label=tkinter.Label()): post(\{{pair}})
    """)

  expect violating_lines(source) == [2] and labels_of_work(source) == "main"
}

test "what a handoff's body adds to a list is there for its caller" {
  expect violating_lines(polled("""
    def post(busy): busy.append(tkinter.Label()); busy.append(busy); post(busy)
    def poll(busy=[]): post(busy); busy[0].config()
    """))
    == [2]
}

const logger = "import logging; log = logging.getLogger()"

test "a line that fits a logging call still applies" {
  (name, use) = each(
    ("logging.info", "logging.info(work)"),
    ("logging.*", "logging.info(work)"),
    ("logging.getLogger.info", "log.info(work)"),
    ("*.info", "log.info(work)"),
  )

  expect labels_with("handoff {name}", logger, use) == "main"
  expect labels_with("thread {name}", logger, use) == "work"
  expect labels_with("main-only {name}", logger, use) == ""
  expect violating_lines(polled("{logger}\ndef poll(): {use}"), "thread *.Thread\nmain-only {name}")
    == [2]
}

test "other calls still run their callbacks, however they're named" {
  call = each("library.info", "library.getLogger().info", "log.addFilter", "logging.basicConfig")
  expect labels_with("", logger, "{call}(work)") == "poll"
}

test "a background line changes none of the exhibit's own calls" {
  expect labels_with(each("background library.run", "background *.run"), "", "library.run(work)")
    == "poll"

  jobs = "import queue; jobs = queue.Queue(); jobs.put(work)"
  expect labels_with("background queue.*.put", jobs, "jobs.get()()") == "poll"
}
