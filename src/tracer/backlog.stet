// The order of the tracer's work.
//
// A cell never loses a value. So work that acts on what hasn't been found, such as a guess, can't
// be taken back, and has to wait for all the work that might still find something.
part of tracer

// A queue is only served when no value is on its way, and all the queues above it are empty.
type Backlog {
  // Names that a module may get from a library's star import. A class's base may be one of them.
  imports: Deque<(Cell, Lookup)> = Deque(),

  // The next three need a class's bases, and complete what's known of its members and ancestors.
  // An assignment in a class's body, and `Mode[…]`, each mean something else in an enum.
  assignments: Deque<(ClassId, Access, Cell)> = Deque(),
  class_items: Deque<(ClassId, Selector?, Cell)> = Deque(),
  // These follow, since `Sensor[float]` may be a base.
  unordered: Set<ClassId> = Set(),

  // The next five ask what a class lacks or inherits, and so need all its ancestors.
  // A lookup that finds nothing goes on to the libraries, which may yield another base.
  lookups: Deque<(Cell, Lookup)> = Deque(),
  // One that found the exhibit's own member may have passed a library's on the way.
  answered_lookups: Deque<Lookup> = Deque(),
  // A listed function's body only gets an object that has no __call__.
  arguments: Deque<(Cell, Value)> = Deque(),
  // A new instance may be a record, a singleton or a dataclass.
  instances: Deque<(Object, Invocation, Cell)> = Deque(),
  // A dataclass's __init__ takes its ancestors' fields too.
  unfilled: Deque<(ClassId, Object, Invocation)> = Deque(),

  // The calls that background lines declare. They aren't guesses, so they come before the rest.
  library_actions: Deque<LibraryAction> = Deque(),

  // The last three are guesses. A function that nothing has called is traced anyway.
  defined: Deque<Closure> = Deque(),
  // A callee that even those functions didn't supply is taken for a library's.
  calls: Deque<(Cell, Invocation)> = Deque(),
  // A class gets a stand-in if none of that has made an instance of it.
  needing_instances: Deque<ClassId> = Deque(),
}

// Does one piece of work, or returns false if there's none left. Passing on a value and beginning a
// frame only act on what has been found, so they come first.
fn Tracer.advance(edit self) -> Bool {
  if @cells.next() is some((use, value)) {
    @apply(use, value)
  } else if @frames_begun < @frames.items.size {
    @begin(@frames_begun)
    @frames_begun += 1
  } else {
    return @serve_backlog()
  }

  true
}

// This takes the queues in the order that Backlog lists and explains them.
fn Tracer.serve_backlog(edit self) -> Bool {
  if @backlog.imports.pop_front() is some((searched, lookup)) {
    @check_lookup(searched, lookup)
  } else if @backlog.assignments.pop_front() is some((class, assignment, to)) {
    @define_member(class, assignment, to)
  } else if @backlog.class_items.pop_front() is some((class, key, to)) {
    @get_class_item(class, key, to)
  } else if not @backlog.unordered.is_empty() {
    for class in replace(edit @backlog.unordered, Set()) { @add_orders(class) }
  } else if @backlog.lookups.pop_front() is some((searched, lookup)) {
    @check_lookup(searched, lookup)
  } else if @backlog.answered_lookups.pop_front() is some(lookup) {
    @ask_earlier_libraries(lookup)
  } else if @backlog.arguments.pop_front() is some((cell, value)) {
    @add_unless_work(cell, value)
  } else if @backlog.instances.pop_front() is some((instance, setup, result)) {
    @finish_instance(instance, setup, result)
  } else if @backlog.unfilled.pop_front() is some((class, instance, invocation)) {
    @fill_fields(class, instance, invocation)
  } else if @backlog.library_actions.pop_front() is some(action) {
    @act_for_library(action)
  } else if @backlog.defined.pop_front() is some(closure) {
    if not @entered.has(closure) { @trace_uncalled(closure) }
  } else if @backlog.calls.pop_front() is some((callee, invocation)) {
    if @cells.is_empty(callee) { @call_outside(none, invocation) }
  } else if @backlog.needing_instances.pop_front() is some(class) {
    @ensure_instance(class)
  } else {
    return false
  }

  true
}
