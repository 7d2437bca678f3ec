import ../sample_code { labels_of_work, polled }

const second = "def second(a=None, b=None): b()"

test "an argument keeps its place through * and **" {
  forward = "def forward(*more, **named): second(*more, **named)"
  (passed, labels) = each(
    ("1, work", "main"),
    ("b=work", "main"),
    ("1, *(work,)", "main"),
    ("*[1], work", "main"),
    (`**{"b": work}`, "main"),
    ("work, 1", ""),
    ("a=work", ""),
  )

  expect labels_of_work("{second}\n{forward}\nforward({passed})") == labels
}

test "arguments that grow with each call are traced to an end" {
  expect labels_of_work("def grow(*more):\n  more[99]()\n  grow(1, *more)\ngrow(work)") == "main"
}

test "a thread's entry gets its arguments" {
  start = each(
    "Thread(target=second, args=(1, work))",
    `Thread(target=second, kwargs={"b": work})`,
    "Timer(1, second, [1, work])",
  )

  expect labels_of_work("{second}\n{start}") == "second"
}

test "a thread's arguments aren't taken for more threads" {
  source = "{second}\nThread(target=second, args=(1, work))"
  expect labels_of_work(source, "thread threading.Thread") == "second"
}

test "a wrapper around a handoff needs no declaration of its own" {
  later = each(
    "def later(job, *more): library.after(0, job, *more)\ndef poll(): later(second, 1, work)",
    "def later(*more): library.after(0, *more)\ndef poll(): later(second, 1, work)",
    "def later(job): return lambda *more: library.after(0, job, *more)\n@later\ndef show(a): a()\ndef poll(): show(work)",
  )

  expect labels_of_work(polled("{second}\n{later}")) == "main"
}

test "an argument reaches its parameter, whatever it's spread from or into" {
  use = each(
    "def jobs(): yield work\nsecond(1, *jobs())",
    "partial(*(second, 1))(work)",
    "partial(second, *[1])(work)",
    "jobs = []; jobs.append(*[work]); jobs[0]()",
    "def run(a, /, **named): named['a']()\nrun(1, a=work)",
  )

  expect labels_of_work("from functools import partial\n{second}\n{use}") == "main"
}
