#!/usr/bin/env python3
"""Tries each way to write the exhibit's own thread start, with each kind of work and way to use it.

In a real run, every case updates the screen from a thread. Just those updates have to be reported, whether or not
the start is listed. If it is, `weigh` has to have just the label that begins at the listed call.
"""

from checker import replace_exhibit, report_with
from real_runs import USUAL_CALLS, run_script

PRELUDE = """\
import asyncio, collections, dataclasses, functools, queue, types, kit
def show():
    kit.draw()
def unused():
    kit.draw()
def resume(coroutine):
    async def wait(): (await coroutine)()
    asyncio.run(wait())
class Gauge:
    def paint(self): show()
"""

# What's listed, and code that starts a thread to USE a `job`. The listed call is on the line that has WORK.
STARTS = [
    ("c*.spawn 1", "def spawn(job): kit.spawn(lambda: USE)\nspawn(WORK)"),
    ("c*.spawn", "def spawn(delay, job): kit.spawn(lambda: USE)\nspawn(0, job=WORK)"),
    ("c*.spawn job", "def begin(job): kit.spawn(lambda: USE)\ndef spawn(job): begin(job)\nspawn(*(WORK,))"),
    ("c*.spawn* 1", "def spawn2(job): kit.spawn(lambda: USE)\ndef spawn(job): spawn2(job)\nspawn(WORK)"),
    ("c*.Task 1", "class Task:\n  def __init__(self, job): kit.spawn(lambda: USE)\nTask(WORK)"),
    ("c*.Task 1", "@dataclasses.dataclass\nclass Task: job: object\ntask = Task(WORK)\nkit.spawn(lambda job=task.job: USE)"),
    ("c*.Task job", "class Task(types.SimpleNamespace): pass\ntask = Task(job=WORK)\nkit.spawn(lambda job=task.job: USE)"),
    ("*.on_read=", "class Bus: on_read = property(None, lambda self, job: kit.spawn(lambda: USE))\nBus().on_read = WORK"),
    (
        "c*.Bus.subscribe 1",
        "class Bus:\n  def subscribe(self, job): self.job = job\n  def loop(self): job = self.job; USE\n"
        "bus = Bus()\nbus.subscribe(WORK)\nkit.spawn(bus.loop)",
    ),
    (
        "*.put 1",
        "class Bus:\n  jobs = queue.Queue()\n  def put(self, job): self.jobs.put(job)\n"
        "Bus().put(WORK)\nkit.spawn(lambda job=Bus.jobs.get(): USE)",
    ),
]

# The work's definition, the work, and its use.
PLAIN = "def weigh(report): report()"
FUNCTIONS = [
    (PLAIN, "weigh", "job(show)"),
    (PLAIN, "weigh", "job(report=show)"),
    (PLAIN, "weigh", "functools.partial(job, show)()"),
    (PLAIN, "weigh", "kit.Spawned(target=job, args=(show,))"),
    (PLAIN, "weigh", "kit.Spawned(target=job, kwargs={'report': show})"),
    ("def weigh(gauge, _): gauge.paint()", "weigh", "job(Gauge(), unused)"),
    ("def weigh(): return show", "weigh", "job()()"),
    ("def weigh(report): yield report()", "weigh", "list(job(show))"),
    ("def weigh(): yield show", "weigh", "next(job())()"),
    ("async def weigh(report): report()", "weigh", "asyncio.run(job(show))"),
    ("async def weigh(): return show", "weigh", "resume(job())"),
]
WORKS = FUNCTIONS + [
    ("def weigh(): pass\nweigh.then = show", "weigh", "job.then()"),
    ("def weigh(_, report): report()", "functools.partial(weigh, unused)", "job(show)"),
    ("def weigh(): yield show", "weigh()", "[each() for _, each in enumerate(job)]"),
    ("def weigh(): yield show", "weigh()", "job.send(None)()"),
    ("def weigh(): yield show", "weigh()", "(lambda each: each())(*job)"),
    ("def weigh(): return show", "iter(weigh, None)", "next(job)()"),
    ("class Scale:\n  def weigh(self, report): report()", "Scale().weigh", "job(show)"),
    ("class Scale:\n  def weigh(self, report): report()\n  __init__ = weigh", "Scale", "job(show)"),
    ("class Scale:\n  def weigh(self, report): report()\n  __call__ = weigh", "Scale()", "job.__call__(show)"),
    ("class Scale(Gauge):\n  def weigh(self): pass\n  __init__ = weigh", "Scale", "job().paint()"),
    ("class Scale(Gauge):\n  def weigh(self): pass\n  __call__ = weigh", "Scale()", "job.paint()"),
    (PLAIN, "[weigh]", "job[0](show)"),
    (PLAIN, "{'a': [(0, weigh)]}", "job['a'][0][1](show)"),
    (PLAIN, "{weigh: 0}", "next(iter(job))(show)"),
    (PLAIN, "types.SimpleNamespace(run=weigh)", "job.run(show)"),
    (PLAIN, "collections.namedtuple('Pair', 'a b')(0, weigh)", "job[1](show)"),
]
DECORATORS = [
    ("c*.spawn 1", "def spawn(job): return lambda: kit.spawn(lambda: USE)\n@spawn  # WORK\nDEFINITION\nweigh()"),
    ("c*.spawn", "def spawn(delay): return lambda job: kit.spawn(lambda: USE) or job\n@spawn(0)  # WORK\nDEFINITION"),
]


def check(listed, template, works):
    exhibit, starts = {"kiosk/app.py": [f"import c{number}" for number in range(len(works))]}, []
    for number, (definition, work, use) in enumerate(works):
        path, source = f"kiosk/c{number}.py", PRELUDE + template.replace("DEFINITION", definition).replace("USE", use)
        starts.append((path, source[: source.index("WORK")].count("\n") + 1))
        exhibit[path] = source.replace("WORK", work).splitlines()
    replace_exhibit(exhibit)
    real = {place for place, _ in run_script("kiosk/app.py").violations}
    assert len(real) == len(works), template

    calls = [*USUAL_CALLS, "thread kit.Spawned target"]
    for report in (report_with(calls), report_with([*calls, f"thread {listed}"])):
        updates = {violation.place for violation in report.violations}
        assert updates == real, f"{template}\nIn just one: {updates ^ real}"
    for path, line in starts:
        weigh = next(each for each in report.functions if each.path == path and each.name.endswith(".weigh"))
        assert weigh.labels == [f"{weigh.name}@{path}:{line}"], "\n".join([*exhibit[path], *weigh.labels])


for listed, start in STARTS:
    check(listed, f"DEFINITION\n{start}", WORKS)
for listed, start in DECORATORS:
    check(listed, start, FUNCTIONS)
