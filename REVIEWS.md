# Reviews

## 2027-01-08, at 7f6d3e4

I read the code, and compared the reports on about 100 small exhibits with real runs. I also tried 30 ways to
reach a listed wait, bad lines in the list, links, a venv inside the exhibit, a source named twice, odd file
names, files named after the checker's own imports, 900 files of Python's standard library, and generated
exhibits of up to 50,000 lines. Nothing panicked, and no exhibit's code was run. Only unittest/mock.py took
over 20 seconds. The only listed wait that was missed is in bug 1.

Each input below is app.py, between these lines:

```python
import threading, screen, serial, clock, contextlib, functools, queue
def show(): screen.flip()
...
threading.Thread(target=go).start()
```

The list has `thread threading.Thread target`, `handoff screen.later 1` and `main-only screen.flip`.
Rules are numbered as in NOTES.md. "Silently clean" means "No violations found.", exit code 0, `app.show: main`,
and no list of updates that no known thread runs.

### Bugs, worst first

**1. `with … as` loses the exhibit's own object if its `__enter__` comes from a library's base.**

```python
class Scale(serial.Serial):
    def weigh(self): show()
def go():
    with Scale() as scale: scale.weigh()
show()
```

Right: one violation, by rule 3, as `Scale().weigh()` gets. Seen: silently clean, with `weigh` as `(none known)`.
A subclass of `contextlib.AbstractContextManager` is lost too. This also breaks rule 7. Let `weigh` call
`self.readline()`, list `waits serial.Serial.readline`, and have `go` call a `step` that has the `with` and then
two updates. The report suggests handing off `step()`, which hangs the screen.

**2. A mixin's `super()` doesn't lead on to the next base.**

```python
class Named:
    def __init__(self, name, *rest): super().__init__(*rest)
class Sensor:
    def __init__(self, callback): self.callback = callback
class Scale(Named, Sensor): pass
scale = Scale("fish", show)
def go(): scale.callback()
```

Right: one violation, by rule 3, since classes and arguments are said to be followed. Seen: silently clean,
and no function is `(none known)`. It goes wrong the other way too:

```python
class Safe:
    def draw(self): screen.later(super().draw)
class View:
    def draw(self): show()
class Gauge(Safe, View): pass
def go(): Gauge().draw()
```

Right: no violation, and `View.draw: main`, by rule 2. Seen: a violation, and `View.draw` has only `go`'s label.

**3. The exhibit's own context manager, used as a decorator, loses the function under it.**

```python
@contextlib.contextmanager
def busy(): yield
@busy()
def draw(): show()
def go(): draw()
show()
```

Right: one violation. Decorators are said to be followed, and a library's "leaves its function as it is".
Seen: silently clean, with `draw` as `(none known)` though `go` calls it by name.

**4. A container's subclass loses its items if it calls its base by name.**

```python
class Jobs(queue.Queue):
    def put(self, job): queue.Queue.put(self, job)
jobs = Jobs(); jobs.put(show)
def go(): jobs.get()()
```

Right: one violation, as with `super().put(job)`. Seen: silently clean, and no function is `(none known)`.
`list.append(self, item)` and `dict.__setitem__(self, key, item)` lose theirs too.

**5. If two thread lines or two handoff lines fit a call, their order changes the verdict.**

```python
clock.Clock().schedule(5, show)
def go(): pass
show()
```

Add `thread *.schedule 1` and then `thread clock.Clock.schedule 2` to the list. Right: one violation, since the
second line declares just this thread. Swapping the lines gives that. Seen: silently clean, apart from the
second line being listed as never applied. Likewise, with `handoff *.post 1` before `handoff app.post 2`,
`post(0, show)` gets a false violation if `post` may call its job directly, against rule 2.

**6. A call that never leads to the screen is suggested, if it shares a decorator with one that does.**

```python
def logged(f):
    def wrapper(): return f()
    return wrapper
@logged
def save(): print("saved")
@logged
def draw(): screen.flip(); screen.flip(); screen.flip()
def go(): save(); draw()
```

Right: just `draw()`, since suggestions are to be the fewest. With that one handed off, the program itself finds
no violation. Seen: `save()` and `draw()`, though no route goes through `save()`. If `save` makes a listed wait
instead, all three updates are suggested, where the ticket's "fewest handoffs" is still just `draw()`.

**7. Functions under a decorator that registers them get each other's labels.**

```python
commands = []
def command(f): commands.append(f); return f
@command
def draw(): show()
@command
def beep(): pass
def go(): beep()
```

Right: no violation, by rule 1. There's no branch, and nothing calls `draw`. Seen: `draw` and `show` have `go`'s
label, with a violation and exit code 1. `@on("name")` and a class decorator that returns its class do the same.

**8. A line for an assignment doesn't fit the exhibit's own class.** With `main-only app.Gauge.text=`, a thread
does `gauge.text = "x"` to a `Gauge()`. Right: one violation, since README.md says that such a name is an assignment
to that attribute, and doesn't limit it to libraries. Seen: exit code 0, and the line is listed as never applied.

**9. Rarer misses that "What it can't see" doesn't name.** Each should give one violation. Each exits with 0,
and lists the update as run by no known thread.

- `Strip()[1:2]`, where `Strip.__getitem__` calls `show`.
- `functools.partial(threading.Thread, target=work)(args=(show,)).start()`, where `work` calls its argument.
- `await anext(stream())`, where the async generator `stream` calls `show`.
- `super(B, self).draw()` in a subclass of `B`, where only `B`'s base's `draw` calls `show`.

### Known gaps, for the owner to decide

These are documented, and I saw each one. They could still hurt a builder.

- `getattr(self, "on_" + kind)()` on a thread is silently clean if the main thread makes the same update. So is a
  generator that's wrapped in `enumerate` on the main thread and drawn on another. Should the report list the
  calls that it couldn't follow?
- A callback that's given to a library's thread start is silently clean if the list leaves that call out. Should
  the report list the unlisted calls whose callbacks reach the screen?
- A module that draws at its top level, and is first imported on a background thread, gets no violation.
- `for job in [time.sleep, draw]: job(0)` has `job()` suggested, which moves the sleep to the main thread.
  That's an open question in NOTES.md already.

One more isn't documented. A link to a .py file outside the exhibit's folder exits with 2 and "access is denied",
even if the link or its target's folder is named too, and the message says to edit package.stet. Naming each
file, and not the folder, works.
