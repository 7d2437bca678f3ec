# Notes

## Rules that must always hold
1. A function carries the label of every thread that can reach it, and of no other. That includes the thread
   from which a library is declared to call it, or to call anything that leads to it.
2. Work passed through a declared handoff counts as running on the main thread, whoever passed it.
3. Every screen update that a background thread can reach is reported, with a route that leads there.
4. The suggested handoffs together cut every route from a background thread to the display, including those
   that begin in a library.
5. Code that couldn't be read is never reported as clean.
6. The exhibit's code is only read. It's never run or changed.
7. A listed wait keeps a call from being suggested wherever a sleep would. Starting a thread on it, or handing
   it off, isn't waiting.
8. The order of the list's lines changes no label, violation or suggestion.
9. Listing the exhibit's own thread start never hides an update that's reported without that line.
10. A line takes nothing from the calls on a queue that it doesn't fit.

## Other rules

### Threads and listed calls
- A background thread is known by its entry function and the place that starts it. Threads that one
  place starts on the same function, as in a loop, share a label.
- A thread start or a handoff counts wherever it's written, even if nothing is seen to call that
  code, or to call the thread's `start`.
- A library's entry that's main-only isn't refused if a handoff or a thread line fits it too, since that line wins.
- The body of a listed handoff or thread start runs on its caller's thread, and only the work moves. That goes for
  a listed class, a decorator's wrapper and the setter behind a listed assignment too. In a container or a record
  that holds work, the callbacks at any depth are work, even those among a dict's keys, and the body gets the rest
  as if it had been passed by itself. A callback that's given beside the work is passed on to the work, and the body
  gets it like any other argument. A thread start's body can also use its work's results and attributes, and what
  it calls of those runs on the thread that calls it.
- A container's method that a thread line fits, such as `*.put`, still stores the work for other code to call.

### Libraries' calls that aren't listed
- Passing a reserved operation to a library call that isn't listed counts as calling it.
- A library's decorator that isn't listed leaves its function as it is.
- The calls `debug`, `info`, `warning`, `error`, `exception`, `critical` and `log`, of `logging` or of a
  logger from `logging.getLogger`, run no callback that they're given, even in a container or a record.
  A line of the list that fits one still applies. If it's main-only, the call is just a screen update.
- A copy that `copy.copy` or `copy.deepcopy` makes counts as the original.

### Generators and iterators
- A generator or a coroutine runs on the thread that resumes it. One under a handoff's decorator counts on the main
  thread as well, and one that's the work of the exhibit's own thread start stays on that thread, whoever resumes
  it. A library resumes one that its entry returns, as a decorator's wrapper may, on that entry's thread. But an
  entry that's directly under a handoff's decorator only counts on the main thread.
- What an iterator calls for each item counts on each thread that draws from it, even through `enumerate`, `zip`,
  `map`, `filter`, `chain` or `cycle`. For `iter(function, sentinel)` that's the function, whose results are the
  items. For a `map`, a `filter` or a generator expression it includes resuming the source, and also counts where
  it's written. A generator expression's first iterable is only worked out where it's written.
- A generator expression isn't listed as a function. A route goes straight from the loop to what it
  calls, but a screen update that's written in it keeps its own place.

### Classes and records
- A dataclass's `default_factory` counts as run where the class is defined, and what it makes is shared
  by all the instances, as a plain default is.
- A class with its own `__new__`, or whose metaclass has a `__call__`, may be a singleton. So calling it
  may return any of its instances.
- An enum's member is an instance of its class, whether it's got by attribute, by name, by value or by a
  loop. It's made where it's assigned, so the enum's `__init__` counts there. It also counts at `Mode(1)`, as at
  any call of a class.
- If a base may be one of several classes, each order that results is followed. Two libraries' classes may share a
  base that can't be seen, so the order that this would give is followed too. If there are more than eight ways
  to choose the bases, every base's method counts. That can add a route, but doesn't lose one.
- A name that a mixin only annotates, or defines under an `if` or a `try`, doesn't hide a later base's.
- Deleting a property and reading it aren't told apart, so each counts as running the getter and the deleter.
- Making a `SimpleNamespace` or a named tuple runs nothing. What's put in a field comes out of that
  field alone, by name, or for a named tuple by position or unpacking too. That goes for
  `typing.NamedTuple` and for subclasses. The items of a slice or a `*rest` aren't told apart.
- A record that's handed off, or given to a library call, takes all its callbacks along, as a tuple or
  a dict does.

### Background lines
- A `background` line fits nested functions and lambdas by the names that the report shows. It doesn't fit
  a module's other variables, such as `on_scan = handler` or an imported name, or a class that's in a class.
- A reserved operation that a class holds under such a name, as in `on_tick = pygame.display.flip`, exits with 2.
- Of several bases with a method that such a line fits, the entry is the one that Python would find, and its
  `super()` leads on to the next. If a base may be one of several classes, each one's method is an entry.
- A subclass that overrides an entry doesn't lead to it, so its instances are only `self` there by a call.
- What the exhibit passes to an entry in its own calls isn't passed on the library's thread.
- A property that such a line fits is read on the library's thread, and what it returns is called.
- If such a line fits a class that the exhibit never makes, the library is taken to make one, on no known
  thread and with unknown arguments. If the exhibit makes a subclass of it, its arguments, and the attributes
  that only the subclass stores, are followed on the subclass's instances alone.

### Suggestions and waits
- Suggestions are as few as can be found without moving a sensor's loop to the main thread. Of equally small sets,
  the one nearest the screen is suggested.
- A call that isn't itself a screen update is only suggested if it's a statement or a lambda's body, calls only the
  exhibit's own code, and can't reach a wait.
- A wait is a `while` loop, `time.sleep`, `iter`, `itertools.cycle`, a `for` loop over a library's object, or a call
  that a `waits` line fits. So is drawing from an `iter` with a sentinel. So is drawing from a `map`, a `filter` or
  a generator expression, unless it's drawn in the function that wrote it, and from nothing of a library's, as in
  `sum(x for x in [1, 2])`. Other waiting isn't noticed. A loop over one of those iterators is only suggested if
  its function is itself a reserved operation. Then the loop is the screen update, and rule 4 may leave no other place.
- A listed wait counts wherever it may be called. That includes each call of a listed class of the exhibit's, a call
  such as `job()` that may be the exhibit's function instead, and a library call that it's passed to, unless that
  starts a thread on it or hands it off. A listed generator or coroutine waits where it's resumed, and not where
  it's made.
- A listed wait that's itself the work of the exhibit's own handoff or thread start, as in `post(port.readline)`,
  isn't waiting. But `post(time.sleep)` rules its callers out if `post` may call its work directly.
- A `waits` line is applied by any call that it fits, even on the main thread or in code that nothing calls, but not
  by a function that's only defined.

### Files and the report
- In a folder, a link to anything but a Python file is skipped, with a warning.
- What's behind a skipped link can't be seen, so it's taken for a package, whatever the list of calls
  names. An import that leads there is refused even in a `try`, or in code that nothing calls.
- The report doesn't list the calls that couldn't be followed, and there's no time limit.
