import ../sample_code { labels_after, polled_after, violating_lines }

const imports = "from collections import namedtuple"
const pair: Text = "{imports}\nPair = namedtuple('Pair', 'cold hot')"

test "a named tuple's field is found by its name, its position or unpacking, and no other is" {
  made = each(
    "Pair(print, work)",
    "Pair(hot=work, cold=print)",
    "Pair._make([print, work])",
    "Pair(work, print)._replace(cold=print, hot=work)",
    "Pair(work, work)._replace(cold=print)",
    "type(Pair(work, print))(*Pair(print, work))",
  )

  (hot, cold) = each(
    ("r.hot()", "r.cold()"),
    ("r[1]()", "r[0]()"),
    ("_, job = r; job()", "job, _ = r; job()"),
    ("r._asdict()['hot']()", "r._asdict()['cold']()"),
  )

  expect labels_after("{pair}; r = {made}", hot) == "poll"
  expect labels_after("{pair}; r = {made}", cold) == ""
}

test "a named tuple is still a tuple" {
  use = each(
    "for job in r: job()",
    "for job in r[1:] + (): job()",
    "r[library.index]()",
    "dict([r]).get(1)()",
    "library.call(lambda cold, hot: hot(), *r)",
  )

  expect labels_after("{pair}; r = Pair(print, work)", use) == "poll"
  expect labels_after("{pair}\ndef post(task): task[1]()", "post(Pair(1, work))") == "main"
}

test "a default is in its own field, unless that's given" {
  setup =
    "{imports}\nR = namedtuple('R', 'a b c', defaults={each("[work, print]", "(work, print)")})"
  expect labels_after(setup, "R(1).b()") == "poll"
  expect labels_after(setup, "R(1).a(); R(1).c(); R(1, print).b(); R(1, b=print)[1]()") == ""
  expect labels_after("{imports}\nR = namedtuple('R', 'a b', defaults=(work,) * 2)", "R()[1]()")
    == "poll"
}

test "the names may be in a variable that's only assigned once" {
  definition = "{imports}\n" + each(
    "NAMES: str = 'cold,hot'; Pair = namedtuple('Pair', NAMES.split(','))",
    "def define():\n  names = ['cold', 'hot']\n  return namedtuple('Pair', names)\nPair = define()",
  )

  expect labels_after(definition, "Pair(print, work).hot()") == "poll"
  expect labels_after(definition, "Pair(print, work).cold()") == ""
}

test "if the names aren't written out, nothing is lost" {
  definition = "{imports}\n" + each(
    "Pair = namedtuple('Pair', library.names)",
    "names = ['hot']; names.insert(0, 'cold'); Pair = namedtuple('Pair', names)",
    "from library import names\ndef other(): names = 'hot cold'\nPair = namedtuple('Pair', names)",
    "names = 'hot cold'; names = 'cold hot'; Pair = namedtuple('Pair', names)",
    "names = 'hot cold'\ndef define(names): return namedtuple('Pair', names)\nPair = define('cold hot')",
  )

  made = each("Pair(1, work)", "Pair(1, hot=work)", "Pair._make([1, work])._replace(cold=2)")
  expect labels_after("{definition}\nr = {made}", each("r.hot()", "r[1]()")) == "poll"
  expect labels_after(definition, "Pair(1, work)[0](); Pair(cold=1, hot=work).cold()") == ""
}

test "a widget is found in a named tuple" {
  setup = "{pair}; r = Pair(library.Port(), tkinter.Label())"
  expect violating_lines(polled_after(setup, "r.cold.config()\n  r.hot.config()")) == [5]
}

test "a named tuple's position may be counted from the end, be in a slice or be matched" {
  (found, missed) = each(
    ("r[-2]()", "r[-1](); r[-3](); r[-9]()"),
    ("*_, job, _ = r; job()", "*_, job = r; job()"),
    ("_, *jobs = r; jobs[0]()", "_, _, *jobs = r; jobs[0]()"),
    ("r[1:-1][0]()", "r[:1][0](); r[-1:][0]()"),
    ("r[:library.stop][1]()", "r[2:99][0]()"),
    ("match r:\n    case (_, job, _): job()", "match r:\n    case (*_, job): job()"),
    ("match r:\n    case (*jobs, _): jobs[1]()", "match r:\n    case (*jobs, _, _): jobs[0]()"),
    ("match r:\n    case R(_, job): job()", "match r:\n    case R(job): job()"),
  )

  setup = "{imports}\nR = namedtuple('R', 'a b c'); r = R(print, work, print)"
  expect labels_after(setup, found) == "poll" and labels_after(setup, missed) == ""
}
