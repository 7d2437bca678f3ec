import ../sample_code { labels_after, labels_of_work, polled, violating_lines }

test "a stored callback runs on the thread that takes it out" {
  (setup, use) = each(
    ("jobs = [work]", "for job in jobs[:]: job()"),
    ("jobs = []; jobs.append(work)", "jobs.copy().pop()()"),
    ("jobs = []; jobs.extend([*(work,)])", "[job() for job in jobs]"),
    ("jobs = (1,); jobs += (work,)", "jobs[1]()"),
    ("_, *jobs = 1, work", "jobs[0]()"),
    (`jobs = {**{"hot": work}}`, `jobs["hot"]()`),
    (`jobs = {}; jobs[library.name] = work`, `jobs["hot"]()`),
    (`jobs = {}; jobs.update(hot=work)`, "for job in jobs.values(): job()"),
    (`jobs = {}; jobs.update([("hot", work)])`, "jobs.get(1)()"),
    (`jobs = {job: 1 for job in [work]}`, "for job, _ in jobs.items(): job()"),
    (`jobs = {}; jobs.setdefault("hot", []).append(work)`, `for job in jobs["hot"]: job()`),
    ("class Jobs:\n  def __getitem__(self, key): return work", "Jobs()[1]()"),
    ("class Jobs:\n  def __next__(self): return work", "for job in Jobs(): job()"),
  )

  expect labels_after(setup, use) == "poll"
}

test "what's stored beside a callback isn't taken for it" {
  (setup, use) = each(
    ("first, second = print, work", "first()"),
    (`jobs = {"hot": work, "cold": print}`, `jobs["cold"]()`),
    (`jobs = {"hot": work}`, "for name, _ in jobs.items(): library.log(name)"),
    ("[job for job in [work]]; job = print", "job()"),
  )

  expect labels_after(setup, use) == ""
}

test "a list of work can be handed off" {
  expect labels_after("def post(jobs): jobs[0]()", "post([work])") == "main"
}

test "assigning a widget's item is one of its operations" {
  expect violating_lines(polled(`def poll(): tkinter.Label()["text"] += "!"`)) == [1]
}

test "the standard library's containers and loops are followed" {
  (setup, use) = each(
    ("import queue; jobs = queue.Queue(); jobs.put((1, work))", "jobs.get()[1]()"),
    ("from collections import *; jobs = defaultdict(list); jobs[1].append(work)", "jobs[1][0]()"),
    ("jobs = dict(zip([1], [work]))", "next(iter(jobs.values()))()"),
    ("jobs = list(reversed([work]))", "for _, job in enumerate(jobs): job()"),
    ("jobs = filter(None, [work])", "list(map(lambda job: job(), jobs))"),
    ("jobs = [work]", "jobs.sort(key=lambda job: job())"),
    ("class Event(list): pass\njobs = Event(); jobs.append(work)", "for job in jobs: job()"),
    ("setattr(library.state, 'job', work)", "getattr(library.state, 'job', None)()"),
  )

  expect labels_after(setup, use) == "poll"
}

test "a queue can be declared as a handoff" {
  source = polled("import queue; jobs = queue.Queue()\ndef poll(): jobs.put(work); jobs.get()()")
  handoff = each("queue.Queue.put", "*.put")
  expect labels_of_work(source, "thread threading.Thread\nhandoff {handoff}") == "main"
}

test "iter with a sentinel calls its function on the thread that loops, and on no other" {
  (setup, use) = each(
    ("readings = iter(work, None)", "for _ in readings: pass"),
    ("readings = iter(work, None)", "readings.__next__()"),
    ("readings = iter(work, None)", `"".join(readings)`),
    ("readings = iter(work, None)", "print(*readings)"),
    ("readings = iter(work, None)", "bytes(readings)"),
    ("import itertools; readings = itertools.cycle(iter(work, None))", "next(readings)"),
    ("def jobs(): yield from iter(work, None)", "for _ in jobs(): pass"),
    ("jobs = iter(lambda: work, None)", "jobs.__next__()()"),
    ("jobs = iter(lambda: work, None)", "library.run_all(jobs)"),
    ("jobs = iter(lambda: (1, work), None)", "for _, job in jobs: job()"),
  )

  expect labels_after(setup, use) == "poll"
}

test "iter with a sentinel runs nothing until it's looped over, and never runs the sentinel" {
  expect labels_after("readings = iter(work, None)", "pass") == ""
  expect labels_after("", "for job in iter(library.next_job, work): job()") == ""
}

test "iter with a sentinel can be handed off, or can call a reserved operation" {
  expect labels_after("def post(jobs): list(jobs)", "post(iter(work, None))") == "main"
  expect violating_lines(polled("def poll(): list(iter(tkinter.Entry().get, ''))")) == [1]
}

test "a helper that loops over each caller's function runs it on that caller's thread alone" {
  setup = "def drain(read):\n  for _ in iter(read, None): pass\ndrain(work)"
  expect labels_after(setup, "drain(lambda: None)") == "main"
}

test "a callback is followed through what's spread into a dict, chain or zip" {
  (setup, use) = each(
    ("jobs = dict(**\{'a': work})", "jobs['a']()"),
    ("jobs = dict(); jobs.update(**dict(a=work))", "jobs['a']()"),
    ("import itertools; rows = [[work]]", "for job in itertools.chain(*rows): job()"),
    ("rows = [[1], [work]]", "for _, job in zip(*rows): job()"),
  )

  expect labels_after(setup, use) == "poll"
  expect labels_after("jobs = dict(**dict(a=work, b=print))", "jobs['b']()") == ""
}

test "a callback is followed through a dict's keys, and through a fallback" {
  (setup, use) = each(
    ("jobs = \{work: 1}", "for job in jobs.keys(): job()"),
    ("jobs = dict()", "jobs.get('a', work)()"),
    ("jobs = dict(); jobs.setdefault('a', work)", "jobs['a']()"),
  )

  expect labels_after(setup, use) == "poll"
}

test "a callback isn't lost in the standard library's other ways to keep it" {
  (setup, use) = each(
    ("import queue; jobs = queue.Queue[object](); jobs.put(work)", "jobs.get()()"),
    ("class Jobs(dict): pass\njobs = Jobs(hot=work)", "jobs['hot']()"),
    ("def add(to): to += [work]\njobs = []; add(jobs)", "jobs[0]()"),
    ("jobs = dict(hot=work)", "jobs.popitem()[1]()"),
    ("import heapq; jobs = []; heapq.heappush(jobs, (1, work))", "heapq.heappop(jobs)[1]()"),
    ("import weakref", "weakref.ref(print, work)"),
    ("import weakref; job = weakref.ref(work)", "job()()"),
    ("import functools; job = functools.wraps(print)(work)", "job()"),
  )

  expect labels_after(setup, use) == "poll"
}

// Each of these spells out the class's name, but fits no call that moves an item.
fn any_line_about(class: Str) -> Text {
  module = class.cut('.').0
  name =
    each("{class}.other", "{module}.*.other", "{class}.*.other", "{class}.other=", "{module}.*")
  "thread threading.Thread\n{each("handoff", "thread", "main-only")} {name}"
}

test "a line takes nothing from the calls on a container that it doesn't fit" {
  (class, put, use) = each(
    ("queue.Queue", "jobs.put(work)", "jobs.get()()"),
    ("queue.SimpleQueue", "jobs.put_nowait(work)", "for job in iter(jobs.get, None): job()"),
    ("queue.PriorityQueue", "jobs.put((1, work))", "jobs.get()[1]()"),
    ("asyncio.Queue", "jobs.put_nowait(work)", "jobs.get_nowait()()"),
    ("collections.deque", "jobs += [work]", "for job in jobs: job()"),
    ("collections.OrderedDict", "jobs['a'] = work", "jobs['a']()"),
  )

  made = each("Jobs = {class}", "Jobs = {class}[object]", "class Jobs({class}): pass")
  source = "import asyncio, collections, queue\n{made}\njobs = Jobs()\n{put}\ndef poll():\n  {use}"
  expect labels_of_work(polled(source), any_line_about(class)) == "poll"
}

test "a line takes nothing from a standard function that it doesn't fit" {
  (name, setup, use) = each(
    ("collections.deque", "jobs = F([work])", "jobs.pop()()"),
    ("collections.OrderedDict", "jobs = F.fromkeys([1], work)", "jobs[1]()"),
    ("collections.namedtuple", "jobs = F('Jobs', 'a')(work)", "jobs.a()"),
    ("types.SimpleNamespace", "jobs = F(a=work)", "jobs.a()"),
    ("functools.partial", "job = F(work)", "job()"),
    ("heapq.heappush", "jobs = []; F(jobs, work)", "jobs[0]()"),
  )

  module = name.cut('.').0
  source = polled("import {module}\n{setup.replace("F", name)}\ndef poll(): {use}")
  listed = "thread threading.Thread\nhandoff {each("{name}", "{module}.*")}.other"
  expect labels_of_work(source, listed) == "poll"
}

test "a line still applies to the calls on a container that it fits" {
  made = each("Jobs = collections.deque", "class Jobs(collections.deque): pass")
  (name, use) = each(
    ("", "Jobs([work])"),
    (".append", "jobs.append(work)"),
    (".other", "jobs.other(work)"),
    (".other=", "jobs.other = work"),
    (".other.more", "jobs.other.more(work)"),
    (".pop.more", "jobs.pop().more(work)"),
    (".__setitem__", "jobs[0] = work"),
  )

  source = polled("def poll(): {use}\nimport collections\n{made}\njobs = Jobs()")
  listed = "thread threading.Thread\nROLE collections.deque{name}"
  expect labels_of_work(source, listed.replace("ROLE", "handoff")) == "main"
  expect labels_of_work(source, listed.replace("ROLE", "thread")) == "work"
  expect violating_lines(source, listed.replace("ROLE", "main-only")) == [1]
}

test "a queue's item is only lost to its taker if it was handed off" {
  (line, labels) = each(
    ("handoff queue.Queue.*_nowait", "poll"),
    ("main-only queue.Queue.get_nowait", "poll"),
    ("main-only queue.Queue.put", "main poll"),
    ("handoff queue.Queue.put*", "main"),
  )

  source = "import queue; jobs = queue.Queue(); jobs.put(work)\ndef poll(): jobs.get_nowait()()"
  expect labels_of_work(polled(source), "thread threading.Thread\n{line}") == labels
}
