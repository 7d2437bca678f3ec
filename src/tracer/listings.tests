import ../sample_code { app, labels_in }

// Each of these fits `bus.post()`, by the method's name or by how it's written. M is Bus's module.
table PostPattern | text: Str {
  exact           | "M.Bus.post"
  any_method      | "M.Bus.p*"
  any_class       | "M.*.post"
  any_object      | "*.post"
  spelling        | "*.bus.post"
}

type PostRole = handoff | thread | main_only
type PostArgument = Int where 1 <= it <= 3
type PostLine { role: PostRole, pattern: PostPattern, work: PostArgument? }

fn PostLine.written(self, module: Str) -> Text {
  name = @pattern.text.replace("M", module)
  if @role is :main_only { return "main-only {name}" }
  if @work is some(work) { "{@role.name} {name} {work}" } else { "{@role.name} {name}" }
}

test "all the lines of the strongest role that fit a call apply, in any order" (
  lines: List<PostLine>,
  is_own: Bool,
) {
  program = app("""
    class Bus:
      def post(self, a, b, c): pass
    def job1(*more): pass
    def job2(*more): pass
    def job3(*more): pass
    class rig: bus = {if is_own { "Bus" } else { "library.Bus" }}()
    def never_called(): rig.bus.post(job1, job2, job3)
    """)

  listed = lines.map(line => line.written(if is_own { "app" } else { "library" })).join("\n")
  strongest = PostRole.all.first_where(role => lines.any(line => line.role == role)) else return
  for job in 1..=3 {
    is_work = lines.any(line => line.role == strongest and (line.work else job) == job)
    expected: Text = match strongest {
      :handoff if is_work => "main"
      :thread if is_work => "job{job}"
      else => ""
    }

    expect labels_in(program, "app.job{job}", listed) == expected
  }

  declared = declarations.parse(listed)
  expect follow(program, declared).unused
    == declared.filter(line => line.role.name != strongest.name)
}
