# Reviews

Bugs 1, 2, 5, 10 and 13 have since been fixed, and so has the `super(B, self)` case of bug 9.

## 2027-01-08, at 7f6d3e4

I read the code, and compared the reports on about 100 small exhibits with real runs. I also tried 30 ways to
reach a listed wait, bad lines in the list, links, a venv inside the exhibit, a source named twice, odd file
names, files named after the checker's own imports, 900 files of Python's standard library, and generated
exhibits of up to 50,000 lines. Nothing panicked, and no exhibit's code was run. Only unittest/mock.py took
over 20 seconds. The only listed wait that was missed is in bug 1.

Each input below is app.py, between these lines:

```python
import threading, screen, serial, clock, contextlib, functools, queue
def show(): screen.flip()
...
threading.Thread(target=go).start()
```

The list has `thread threading.Thread target`, `handoff screen.later 1` and `main-only screen.flip`.
Rules are numbered as in NOTES.md. "Silently clean" means "No violations found.", exit code 0, `app.show: main`,
and no list of updates that no known thread runs.

### Bugs, worst first

**1. `with … as` loses the exhibit's own object if its `__enter__` comes from a library's base.**

```python
class Scale(serial.Serial):
    def weigh(self): show()
def go():
    with Scale() as scale: scale.weigh()
show()
```

Right: one violation, by rule 3, as `Scale().weigh()` gets. Seen: silently clean, with `weigh` as `(none known)`.
A subclass of `contextlib.AbstractContextManager` is lost too. This also breaks rule 7. Let `weigh` call
`self.readline()`, list `waits serial.Serial.readline`, and have `go` call a `step` that has the `with` and then
two updates. The report suggests handing off `step()`, which hangs the screen.

**2. A mixin's `super()` doesn't lead on to the next base.**

```python
class Named:
    def __init__(self, name, *rest): super().__init__(*rest)
class Sensor:
    def __init__(self, callback): self.callback = callback
class Scale(Named, Sensor): pass
scale = Scale("fish", show)
def go(): scale.callback()
```

Right: one violation, by rule 3, since classes and arguments are said to be followed. Seen: silently clean,
and no function is `(none known)`. It goes wrong the other way too:

```python
class Safe:
    def draw(self): screen.later(super().draw)
class View:
    def draw(self): show()
class Gauge(Safe, View): pass
def go(): Gauge().draw()
```

Right: no violation, and `View.draw: main`, by rule 2. Seen: a violation, and `View.draw` has only `go`'s label.

**3. The exhibit's own context manager, used as a decorator, loses the function under it.**

```python
@contextlib.contextmanager
def busy(): yield
@busy()
def draw(): show()
def go(): draw()
show()
```

Right: one violation. Decorators are said to be followed, and a library's "leaves its function as it is".
Seen: silently clean, with `draw` as `(none known)` though `go` calls it by name.

**4. A container's subclass loses its items if it calls its base by name.**

```python
class Jobs(queue.Queue):
    def put(self, job): queue.Queue.put(self, job)
jobs = Jobs(); jobs.put(show)
def go(): jobs.get()()
```

Right: one violation, as with `super().put(job)`. Seen: silently clean, and no function is `(none known)`.
`list.append(self, item)` and `dict.__setitem__(self, key, item)` lose theirs too.

**5. If two thread lines or two handoff lines fit a call, their order changes the verdict.**

```python
clock.Clock().schedule(5, show)
def go(): pass
show()
```

Add `thread *.schedule 1` and then `thread clock.Clock.schedule 2` to the list. Right: one violation, since the
second line declares just this thread. Swapping the lines gives that. Seen: silently clean, apart from the
second line being listed as never applied. Likewise, with `handoff *.post 1` before `handoff app.post 2`,
`post(0, show)` gets a false violation if `post` may call its job directly, against rule 2.

**6. A call that never leads to the screen is suggested, if it shares a decorator with one that does.**

```python
def logged(f):
    def wrapper(): return f()
    return wrapper
@logged
def save(): print("saved")
@logged
def draw(): screen.flip(); screen.flip(); screen.flip()
def go(): save(); draw()
```

Right: just `draw()`, since suggestions are to be the fewest. With that one handed off, the program itself finds
no violation. Seen: `save()` and `draw()`, though no route goes through `save()`. If `save` makes a listed wait
instead, all three updates are suggested, where the ticket's "fewest handoffs" is still just `draw()`.

**7. Functions under a decorator that registers them get each other's labels.**

```python
commands = []
def command(f): commands.append(f); return f
@command
def draw(): show()
@command
def beep(): pass
def go(): beep()
```

Right: no violation, by rule 1. There's no branch, and nothing calls `draw`. Seen: `draw` and `show` have `go`'s
label, with a violation and exit code 1. `@on("name")` and a class decorator that returns its class do the same.

**8. A line for an assignment doesn't fit the exhibit's own class.** With `main-only app.Gauge.text=`, a thread
does `gauge.text = "x"` to a `Gauge()`. Right: one violation, since README.md says that such a name is an assignment
to that attribute, and doesn't limit it to libraries. Seen: exit code 0, and the line is listed as never applied.

**9. Rarer misses that "What it can't see" doesn't name.** Each should give one violation. Each exits with 0,
and lists the update as run by no known thread.

- `Strip()[1:2]`, where `Strip.__getitem__` calls `show`.
- `functools.partial(threading.Thread, target=work)(args=(show,)).start()`, where `work` calls its argument.
- `await anext(stream())`, where the async generator `stream` calls `show`.
- `super(B, self).draw()` in a subclass of `B`, where only `B`'s base's `draw` calls `show`.

### Known gaps, for the owner to decide

These are documented, and I saw each one. They could still hurt a builder.

- `getattr(self, "on_" + kind)()` on a thread is silently clean if the main thread makes the same update. So is a
  generator that's wrapped in `enumerate` on the main thread and drawn on another. Should the report list the
  calls that it couldn't follow?
- A callback that's given to a library's thread start is silently clean if the list leaves that call out. Should
  the report list the unlisted calls whose callbacks reach the screen?
- A module that draws at its top level, and is first imported on a background thread, gets no violation.
- `for job in [time.sleep, draw]: job(0)` has `job()` suggested, which moves the sleep to the main thread.
  That's an open question in NOTES.md already.

One more isn't documented. A link to a .py file outside the exhibit's folder exits with 2 and "access is denied",
even if the link or its target's folder is named too, and the message says to edit package.stet. Naming each
file, and not the folder, works.

## 2027-01-08, second review, at 3e7a918

I looked where the review above didn't: star imports and fallback imports, lines that name the exhibit's own
functions or a standard queue, inherited methods, decorators applied by a call, wrapped streams, Python's rarer
protocols, the order and grouping of sources, and exhibits with large tables. I compared about 130 small exhibits
with real runs. Nothing panicked. Subclasses of `Thread` and `Timer`, coroutines given to a thread, property
setters and class methods held. Event buses, shared decorators and state machines of 40 to 100 classes took under
a second. The code hasn't changed, so bugs 1 to 9 still stand.

The inputs use the same frame and list as above, and the numbers go on from there.

### Bugs, worst first

**10. Declaring the exhibit's own thread start loses the arguments that it gives to its work.**

```python
def spawn(job): threading.Thread(target=job, args=(show,)).start()
def weigh(report): report()
spawn(weigh)
def go(): pass
show()
```

Add `thread app.spawn 1`. Right: one violation, by rule 3, as is found without that line. Seen: silently clean,
and no function is `(none known)`. It's the same if `spawn` is a decorator, or if the line names a `subscribe`
method whose class later calls `self.callback(self)`. This also breaks rule 7. Let `spawn` pass a port, list its
`readline` as a wait, and have `weigh` pass it to a `step` that reads it and makes two updates. The report suggests
`step()`, which hangs the screen, and says that the `waits` line was never applied.

**11. A library's name from a star import is lost if the exhibit has a namesake, even one that Python doesn't use.**

```python
try: from screen import *
except ImportError: from fake import *
def go(): flip()
show()
```

fake.py has `def flip(): pass`. Right: one violation, by rule 3 and since it "takes every branch". With
`import flip` in place of each `import *`, that's found. Seen: silently clean. So are these, which have no branch:

- `from fake import *` and then `from screen import *`, where the later one wins.
- The other order, with `__all__ = []` in fake.py.
- `from screen import *`, `old_flip = flip`, and `def flip(): old_flip()`.
- `from base import *` and `class Gauge(Gauge): pass`, where a thread calls a `draw` that base.py's Gauge has.

**12. A fallback class hides the library's methods from its subclasses.**

```python
try: from screen import Label
except ImportError:
    class Label:
        def config(self): pass
class Gauge(Label): pass
gauge = Gauge(); Label().config()
def go(): gauge.config()
show()
```

Add `main-only screen.Label.config`. Right: one violation, as `gauge = Label()` gets. README.md says that such a
line fits "any label, or … a subclass". Seen: silently clean, and the line counts as applied.

**13. A line that names one method of a queue makes every queue lose its items.**

```python
ui = queue.Queue(); ui.put_nowait(show)
jobs = queue.Queue(); jobs.put(show)
def go(): jobs.get()()
```

Add `handoff queue.Queue.put_nowait`. Right: one violation, by rule 3, since the line fits no call on `jobs`.
Seen: silently clean, and no function is `(none known)`. The line needn't even name a queue:
`handoff asyncio.*.call_soon_threadsafe 1` does the same to every `asyncio.Queue`.

**14. What the exhibit's own handoff returns from its work is lost.**

```python
class Gauge:
    def draw(self): show()
def ask(job):
    answer = queue.Queue(); screen.later(lambda: answer.put(job())); return answer.get()
def go(): ask(Gauge).draw()
show()
```

Add `handoff app.ask 1`. Right: one violation, as is found without that line. The gauge is made on the main thread
but drawn on `go`'s, and README.md allows for a handoff that waits for its work. Seen: silently clean, with `draw`
as `(none known)`.

**15. A line that names the exhibit's own class doesn't fit the methods that it inherits.**

```python
class Gauge(screen.Label):
    def clear(self): pass
gauge = Gauge(); gauge.clear()
def go(): gauge.config()
show()
```

Add `main-only app.Gauge.*`. Right: one violation, since the builder has reserved every method of a gauge, and a
`background` line does fit inherited methods. Seen: silently clean, and the line counts as applied. A method of the
exhibit's own base is missed too, and `handoff app.Window.post` for an inherited `post` leaves a false violation.
README.md's "names that the report shows" may excuse those two, but the report shows no name for `config`.

**16. A sensor's loop is suggested for a handoff once its stream is wrapped.**

```python
def watch():
    lines = enumerate(open("scale"))
    for number, line in lines: screen.flip(); screen.flip()
def go(): watch()
```

Right: the two updates, as with `for number, line in enumerate(open("scale"))`. NOTES.md rules out a call that
reaches a `for` loop over a library's object. Seen: `watch()`, which moves the whole loop to the main thread.
It's the same for a loop over `enumerate(itertools.islice(port, 1, None))`, over a generator that does
`yield from port`, or over an object that a library passes to a callback under `thread *.on_connect=`.

**17. The way that the same files are named on the command line changes the verdict.**

- kiosk/main.py has `from .screens.gauge import draw` and starts a thread on it. kiosk/screens/gauge.py defines
  `draw`, which updates the screen, and calls it. `kiosk` gets one violation. `kiosk/main.py kiosk/screens/gauge.py`,
  as a shell's `**/*.py` would name them, exits with 0 and shows no gap. Right: the violation, or a refusal, by
  rule 5. A relative import can't mean a library, so one that finds nothing has missed the exhibit's code.
- A launcher kiosk.py has `import kiosk` and starts a thread on `kiosk.draw`, from kiosk/\_\_init\_\_.py.
  `kiosk.py kiosk` gets one violation, which is right. `kiosk kiosk.py` exits with 0, and lists the update as run
  by no known thread.

**18. A handoff's decorator doesn't count when it's applied by a call.**

```python
def draw(): show()
draw = screen.mainthread(draw)
def go(): draw()
```

Add `handoff screen.mainthread`. Right: no violation, by rule 2, since this is just what `@screen.mainthread` means,
and that gets none. Seen: `draw` has `go`'s label too, with a violation and exit code 1. A thread's decorator goes
wrong the other way. With `thread screen.threaded` and `def work(report): report()`, the lines
`start = screen.threaded(work); start(show); show()` are silently clean, where `@screen.threaded` gets its violation.

**19. A table of the exhibit's own objects takes gigabytes.**

```python
class Star:
    def __init__(self, x, y): self.x = x; self.y = y
    def gap(self, other): return (self.x - other.x) ** 2 + (self.y - other.y) ** 2
stars = [Star(0, 0), Star(1, 0), ...]  # One to a line.
def go(): stars[0].gap(stars[1])
```

Right: about what other exhibits of this size take. A table of 2,000 dicts took 0.4 seconds and 32 MB, and README.md
only warns of frameworks with hundreds of classes. Seen: 500 stars take 0.5 GB, 1,000 take 2 GB, and 2,000 take 8 GB
and 18 seconds. I stopped a similar table of 3,000 points after 40 seconds, at 21 GB, so take care in trying it.

**20. More code with no branch gets another callback's thread.** Each should be clean, by rule 1, and each gets a
violation and exit code 1.

- `def go(): {"draw": show, "log": print}.get("log")()`. With `["log"]` it's clean. `kwargs.pop("log", None)` fails too.
- `screen.Label().close = show`, and `def go(): open("log").close()`. The route says that `open().close()` runs `show`.
- `def make(callback): return Sensor(callback)`, `a = make(show)`, `b = make(print)`, and `def go(): b.callback()`.

**21. The list refuses some names that the report shows.** With a file fish-tank.py, the report shows
`fish-tank.draw`. Right: `main-only fish-tank.draw` fits it, by README.md. Seen: exit code 2, and "expected a dotted
name". `background app.<lambda>` is refused too, though NOTES.md says that lambdas are fitted by those names.

**22. Rarer misses that "What it can't see" doesn't name.** Each should give one violation, and exits with 0 with
no list of updates that no known thread runs.

- A function under `@render.register`, where a thread calls the `functools.singledispatch` function `render`.
- A callback in an `asyncio.PriorityQueue` or an `asyncio.LifoQueue`, though queues are said to be followed.
- `show.__call__()`, or a method that's called through a bound method's `__self__` or `__func__`.
- `case Event(callback): callback()`, where the class sets its own `__match_args__`.
- `raise Alarm`, with no parentheses, where `Alarm.__init__` calls `show`.
- `import __main__` in a second module, and then `__main__.show()`.
- `t = threading.Thread(); t.run = show; t.start()`.
- `label["text"]` or `del label["text"]` under `main-only screen.Label.*`, though assigning to it is `__setitem__`.

### Known gaps, for the owner to decide

- The claims let a thread's start be suggested if the same place is a screen update. So with
  `def spawn(f): threading.Thread(target=f).start()`, `spawn(poll)` and `spawn(screen.flip)`, the one suggestion is
  `threading.Thread()`, though `poll` is an endless loop with updates of its own. Handing off that call cures
  nothing, and handing off its work hangs the screen. Should the updates in `poll` still be suggested?
- `with contextlib.closing(Scale()) as scale: scale.draw()` is silently clean, and so is `print(file=console)`
  where the exhibit's `console.write` draws. README.md's gaps cover both, but both are everyday code.
