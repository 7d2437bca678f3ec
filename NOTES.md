# Notes

## Open questions
- Lines with the same role and the very same name count as one. So `thread clock.start 1` and
  `thread clock.start job` are taken to name one parameter, and `clock.start(5, show)` starts no thread, though
  the second line alone would guess that `show` is the job. Should each of them guess by itself too?

## Rules that must always hold
1. A function carries the label of every thread that can reach it, and of no other. That includes the thread
   from which a library is declared to call it, or to call anything that leads to it.
2. Work passed through a declared handoff counts as running on the main thread, whoever passed it.
3. Every screen update that a background thread can reach is reported, with a route that leads there.
4. The suggested handoffs together cut every route from a background thread to the display, including those
   that begin in a library.
5. Code that couldn't be read is never reported as clean.
6. The exhibit's code is only read. It's never run or changed.
7. A listed wait keeps a call from being suggested wherever a sleep would. Starting a thread on it, or handing
   it off, isn't waiting.
8. The order of the list's lines changes no label, violation or suggestion.
9. Listing the exhibit's own thread start never hides an update that's reported without that line.
10. A line takes nothing from the calls on a queue that it doesn't fit.

## Other rules
- A background thread is known by its entry function and the place that starts it. Threads that one
  place starts on the same function, as in a loop, share a label.
- A thread start or a handoff counts wherever it's written, even if nothing is seen to call that
  code, or to call the thread's `start`.
- If several declarations fit a call, a handoff wins over a thread start, and both over main-only. That
  goes for a library's entry too, which then isn't refused.
- A declared handoff's own body runs on its caller's thread. Only the work moves. That goes for
  a declared class, a decorator's wrapper and the setter behind a declared assignment too.
- That body gets whatever isn't a callback in a container or a record, at any depth, as if it had been
  passed by itself. The callbacks there are work, even those among a dict's keys.
- The exhibit's own thread start can use its work's results and attributes. What it then calls of those runs on
  the thread that calls it. Work that's a generator or a coroutine stays on the listed thread, whoever resumes it.
- A container's method that a thread line fits, such as `*.put`, still stores the work for other code to call.
- A callback that a handoff or a thread start is given beside its work is passed on to the work. The
  exhibit's own function gets it like any other argument too, and a library's is taken not to run it.
- A generator or a coroutine under a handoff's decorator counts as running on the main thread, and also on
  any thread that resumes it.
- Lines of the list that have the same role and name count as one, which has all their arguments.
- A callback that's given to a library call that isn't listed runs on its caller's thread, as a sort
  key does. If the library really calls it from a thread of its own, the builder has to list that call.
- The calls `debug`, `info`, `warning`, `error`, `exception`, `critical` and `log`, of `logging` or of a
  logger from `logging.getLogger`, run no callback that they're given, even in a container or a record.
  A line of the list that fits one still applies. If it's main-only, the call is just a screen update.
- Passing a reserved operation to a library call that isn't listed counts as calling it.
- A library's decorator that isn't listed leaves its function as it is.
- A generator or a coroutine runs on the thread that resumes it.
- `iter(function, sentinel)` calls the function on the thread that loops over it, even through
  `enumerate`, `zip`, `map`, `filter`, `chain` or `cycle`, and its items are what the function returns.
  The loop isn't suggested for a handoff, unless the function is itself a reserved operation. Then the
  loop is the screen update, and rule 4 may leave no other place.
- What a `map`, a `filter` or a generator expression calls for each item counts where it's written, and
  on each thread that draws from it, in the same ways and with the same rule for suggestions. That includes
  resuming its source. A generator expression's first iterable is only worked out where it's written.
- A generator expression isn't listed as a function. A route goes straight from the loop to what it
  calls, but a screen update that's written in it keeps its own place.
- A dataclass's `default_factory` counts as run where the class is defined, and what it makes is shared
  by all the instances, as a plain default is.
- A class with its own `__new__`, or whose metaclass has a `__call__`, may be a singleton. So calling it
  may return any of its instances.
- An enum's member is an instance of its class, whether it's got by attribute, by name, by value or by a
  loop. It's made where it's assigned, so the enum's `__init__` counts there. It also counts at `Mode(1)`, as at
  any call of a class.
- If a base may be one of several classes, each order that results is followed. If there are more than eight ways
  to choose, every base's method counts. That can add a route, but doesn't lose one.
- Two libraries' classes may share a base that can't be seen, so the order that this would give is followed too.
- A name that a mixin only annotates, or defines under an `if` or a `try`, doesn't hide a later base's.
- A copy that `copy.copy` or `copy.deepcopy` makes counts as the original.
- Deleting a property and reading it aren't told apart, so each counts as running the getter and the deleter.
- Making a `SimpleNamespace` or a named tuple runs nothing. What's put in a field comes out of that
  field alone, by name, or for a named tuple by position or unpacking too. That goes for
  `typing.NamedTuple` and for subclasses. The items of a slice or a `*rest` aren't told apart.
- A record that's handed off, or given to a library call, takes all its callbacks along, as a tuple or
  a dict does.
- A `background` line fits nested functions and lambdas by the names that the report shows. It doesn't fit
  a module's other variables, such as `on_scan = handler` or an imported name, or a class that's in a class.
- A reserved operation that a class holds under such a name, as in `on_tick = pygame.display.flip`, exits with 2.
- Of several bases with a method that such a line fits, the entry is the one that Python would find, and its
  `super()` leads on to the next. If a base may be one of several classes, each one's method is an entry.
- A subclass that overrides an entry doesn't lead to it, so its instances are only `self` there by a call.
- What the exhibit passes to an entry in its own calls isn't passed on the library's thread.
- A property that such a line fits is read on the library's thread, and what it returns is called.
- A generator or a coroutine that an entry returns, as a decorator's wrapper may, is resumed on that entry's
  thread. One that's directly under a handoff's decorator only counts on the main thread.
- If such a line fits a class that the exhibit never makes, the library is taken to make one, on no known
  thread and with unknown arguments. If the exhibit makes a subclass of it, its arguments, and the attributes
  that only the subclass stores, are followed on the subclass's instances alone.
- There's one violation for each screen update and thread, shown with one of its shortest routes.
- Suggestions are as few as can be found without moving a sensor's loop to the main thread.
- A screen update itself can always be suggested for a handoff. Any other call is only suggested if
  it's a statement or a lambda's body, calls only the exhibit's own code, and can't reach a `while`
  loop, `time.sleep`, `iter` or a use of one with a sentinel, `itertools.cycle`, a `for` loop over
  a library's object or a call that a `waits` line fits. Other waiting isn't noticed.
- A `waits` line changes no label, violation or route. It applies beside every other line that fits the call.
- Passing a listed wait to a library call counts as calling it, unless that call starts a thread or hands it off.
- A `waits` line that fits one of the exhibit's classes makes each call of that class a wait.
- A listed wait that's itself the work of the exhibit's own handoff or thread start, as in `post(port.readline)`,
  isn't waiting. But `post(time.sleep)` rules its callers out if `post` may call its work directly.
- A call such as `job()`, which may be either the exhibit's function or a listed wait, is passed over. If it may be
  `time.sleep` itself, it can still be suggested, unless the list has `waits time.sleep`.
- A generator or a coroutine that a `waits` line fits waits where it's resumed, and not where it's made.
- A `waits` line fits calls by a neighboring module's name, but that neighbor is still followed.
- A `waits` line is applied even if its call is on the main thread, or in code that nothing calls. It isn't
  applied by a function that's only defined.
- Drawing from a `map`, a `filter` or a generator expression rules a call out too, unless it's drawn in
  the function that wrote it, and from nothing of a library's, as in `sum(x for x in [1, 2])`.
- Of equally small sets of handoffs, the one nearest the screen is suggested.
- In a folder, the .py and .pyw files are read, and app.pyw is the module `app_pyw`. Hidden names and
  site-packages are skipped. So are links to anything but a Python file, each with a warning.
- What's behind a skipped link can't be seen, so it's taken for a package, whatever the list of calls
  names. An import that leads there is refused even in a `try`, or in code that nothing calls.
- A folder with an `__init__.py` is a package. A file that's named by itself is a top-level module.
- Screen updates that no known thread runs, and unused declarations, don't change the exit code.
- The report doesn't list the calls that couldn't be followed, and there's no time limit.
