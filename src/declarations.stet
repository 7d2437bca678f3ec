// The builder's list of the calls that start threads, hand work off, are reserved for the main
// thread, come from a library's own thread, or wait. README.md describes the format.
import glob

// If several declarations match a call, the role that's first in this table wins. A background
// line is about a library's calls, so it's never matched with the exhibit's. A waits line applies
// beside whichever wins.
pub table Role | word: Str {
  handoff      | "handoff"
  thread       | "thread"
  main_only    | "main-only"
  background   | "background"
  waits        | "waits"
}

// An argument of a call. Positions count from 0 here, and from 1 in the file.
pub type Selector = position(Size) | keyword(Text)

pub data Declaration {
  line: Int,
  role: Role,
  pattern: Text,
  work: List<Selector>,  // The arguments that hold the work. If it's empty, any of them may.
}

pub table Mistake   | message: Str {
  unknown_role      | "a line begins with thread, handoff, main-only, background or waits"
  bad_name          | "expected a dotted name, such as threading.Thread or *.after"
  bad_argument      | "an argument is a keyword, or a position that counts from 1"
  needless_argument | "main-only takes just one name"
  bad_entry         | "background takes just one name, which can't end with ="
  bad_wait          | "waits takes just one name, which can't end with ="
}

pub data InvalidLine { line: Int, mistake: Mistake }

pub fn parse(text: Str) -> List<Declaration> {
  var declarations = List<Declaration>()
  for index, content in text.trim_prefix("\u{feff}").lines() {
    line = index + 1
    words = content.cut('#').0.words().list()
    if words.is_empty() { continue }

    declaration = parse_line(line, words) catch mistake { fail InvalidLine { line, mistake } }
    same_call = declarations.find_where(
      other => other.role == declaration.role and other.pattern == declaration.pattern
    )
    match same_call {
      some(at) => declarations[at].add_work(declaration.work)
      none => declarations.push(declaration)
    }
  }

  declarations
}

fn Declaration.add_work(edit self, more: [Selector]) {
  if @work.is_empty() or more.is_empty() { @work.clear() } else { @work.extend(more) }
}

fn parse_line(line: Int, words: [Str]) -> Declaration {
  role = Role.all.first_where(known => known.word == words[0]) else fail Mistake.unknown_role
  pattern = words.get(1) else fail Mistake.bad_name
  if not is_pattern(pattern) { fail Mistake.bad_name }
  if role is :main_only and words.size > 2 { fail Mistake.needless_argument }
  names_one_call = words.size == 2 and not pattern.ends_with("=")
  if role is :background and not names_one_call { fail Mistake.bad_entry }
  if role is :waits and not names_one_call { fail Mistake.bad_wait }

  var work = List<Selector>()
  for word in words[2..] {
    work.push(parse_selector(word) else fail Mistake.bad_argument)
  }

  Declaration { line, role, pattern, work }
}

fn is_identifier(word: Str) -> Bool {
  word.get(0) is some(first)
    and not first.is_digit()
    and word.bytes.all(byte => byte.is_letter() or byte.is_digit() or byte == '_' or byte >= 0x80)
}

fn is_pattern(word: Str) -> Bool {
  word.has('.')
    and word.trim_suffix("=").split('.').all(part => is_identifier(part.replace("*", "_")))
}

fn parse_selector(word: Str) -> Selector? {
  if is_identifier(word) { return :keyword(word) }
  position = try Size.of(try word.to_u64())
  :position(try Size.of(position - 1))
}

// Whether a keyword holds the work's own arguments, as in Thread(target=poll, args=(port,)).
pub fn is_for_arguments(keyword: Str) -> Bool { keyword is "args" | "kwargs" }

// Whether an argument may hold the work. One whose place isn't known always may.
pub fn Declaration.selects(self, argument: Selector?) -> Bool {
  selector = argument else return true
  if not @work.is_empty() { return @work.has(selector) }
  not (selector is :keyword(keyword) and is_for_arguments(keyword))
}

// The same, for an argument whose parameter is known to have those spellings.
pub fn Declaration.selects_either(self, argument: Selector?, spellings: [Selector]) -> Bool {
  @selects(argument) or spellings.any(spelling => @work.has(spelling))
}

// A library's parameters can't be seen. So if the work is only named by keywords, and a call leaves
// one out, any position may stand for it. The same goes the other way round.
pub fn Declaration.may_mean(self, argument: Selector, passed: [Selector]) -> Bool {
  if argument is :keyword(keyword) and is_for_arguments(keyword) { return false }
  @work.all(named => (named is :position(_)) != (argument is :position(_)))
    and @work.any(named => not passed.has(named))
}

// Whether the pattern begins with `*.`, and so fits the end of a name whatever comes before.
pub fn Declaration.fits_any_object(self) -> Bool { @pattern.starts_with("*.") }

pub fn Declaration.has_exact_end(self) -> Bool { not @last_part().has('*') }

fn Declaration.last_part(self) -> Str { @pattern.cut_last('.').1 else panic("a pattern has a dot") }

// Whether this declares a dotted name. The name of an assignment ends with `=`.
pub fn Declaration.matches(self, name: Str) -> Bool {
  if @pattern.ends_with("=") != name.ends_with("=") { return false }

  (wanted, parts) = (@pattern.split('.').list(), name.split('.').list())
  compared = if @fits_any_object() { parts.last_items(wanted.size) } else { parts[..] }
  compared.size == wanted.size and begins(wanted, compared)
}

// A background line fits a method if these two both hold.
pub fn Declaration.fits_class(self, class: Str) -> Bool { @matches("{class}.{@last_part()}") }

pub fn Declaration.fits_member(self, name: Str) -> Bool {
  glob.matches_wildcard(@last_part(), name)
}

// Whether this spells out `name`, or something inside it, from its module on.
pub fn Declaration.mentions(self, name: Str) -> Bool {
  not @fits_any_object() and begins(@pattern.split('.').list(), name.split('.').list())
}

// Returns the longest end of `name`, from a dot on, that leads up to the class in a `*.` pattern.
pub fn Declaration.mentioned_ending(self, name: Str) -> Text? {
  // A pattern such as `*.*.update` fits every class by its own name.
  if not @fits_any_object() or @pattern.cut_last('.').0 == "*.*" { return none }

  (wanted, parts) = (@pattern.split('.').list(), name.split('.').list())
  for count in reverse 2..=min(wanted.size - 1, parts.size) {
    if begins(wanted, parts.last_items(count)) { return ".{parts.last_items(count - 1).join(".")}" }
  }

  none
}

fn begins(wanted: [Str], parts: [Str]) -> Bool {
  parts.size <= wanted.size and every at, part in parts { glob.matches_wildcard(wanted[at], part) }
}
