// Finding the calls that `waits` lines fit. They only matter in choosing handoffs.
part of tracer

// Returns whether any line fits a call of one of the exhibit's own functions or classes.
fn Tracer.apply_own_waits(edit self, name: Str, invocation: Invocation) -> Bool {
  if invocation.caller is :nobody { return false }  // Making a stand-in isn't the exhibit's call.
  fitting = @wait_lines.filter(line => line.matches(name))
  @applied_lines.extend(fitting.map(line => line.line))
  not fitting.is_empty()
}

// A wait that's a thread's or a handoff's work doesn't hold up the code that passed it on.
fn Tracer.mark_wait(edit self, invocation: Invocation) {
  :code(:body(function, _)) = invocation.caller else return
  @obstacles.blocking.add(function)
  @obstacles.unsuitable.add(invocation.site)
}
