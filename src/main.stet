// thread-boundaries --calls FILE SOURCE...
//
// Exits with 0 if it finds no violation, 1 if it finds any, 2 if it couldn't read all that it was
// given, and 3 if its output was lost.
import cli
import io
import system
import ./declarations
import ./python { Python }
import ./report { Report }
import ./sources
import ./tracer

// Works out which threads run each function, and finds screen updates made from the wrong one.
data Options {
  calls: cli.File,   // the list of thread starts, handoffs and main-only operations
  sources: Sources,  // a Python file, or a folder of them
}

type Sources = List<cli.File> where it.size > 0

Options is cli.Cli { calls as "--calls FILE", sources as "SOURCE" }

fn check(options: Options) -> Report {
  // The report is on all the files that were read, by the list of calls that was read.
  claim before Python.read(files, links) {
    last sources.read_all returned found and found.files == files and found.links == links
  }

  claim before tracer.follow(_, declared) {
    last declarations.parse returned parsed and parsed == declared
  }

  claim before report.write(program, trace) {
    last Python.read returned lowered
      and identical(lowered, program)
      and any tracer.follow(followed, _) returned traced {
        identical(followed, program) and identical(traced, trace)
      }
  }

  declared = declarations.parse(io.read_text(options.calls.path()))
  exhibit = sources.read_all(options.sources)
  program = Python.read(exhibit.files, exhibit.links)
  report.write(program, tracer.follow(program, declared))
}

fn report_error(exit_code: u8, message: Str) -> u8 {
  io.report(exit_code, "thread-boundaries: {system.unquoted_line(message)}")
}

fn main() -> u8 {
  // Unless its output is lost, it prints the report and nothing else, and the exit code agrees.
  claim every report.write(_, trace) returned written {
    if io.with_stdout failed _ {
      result == 3
    } else {
      io.printed() == written.text.bytes and result == Int(report.can_freeze(trace.graph))
    }
  }

  // There's always a report, unless it was asked for help or had to refuse something.
  claim report.write returned _ or cli.read<Options> failed _ or (check failed _ and result == 2)

  // Code that couldn't be read is never reported as clean.
  claim before report.write(_, _) {
    io.read never failed
      and io.read_text never failed
      and io.stat never failed
      and io.walk never failed
      and Python.read never failed
  }

  options = cli.read<Options>("thread-boundaries") catch e { return cli.report(e) }
  findings = check(options) catch failure {
    message: Text = match failure {
      io.Error(e) => "{e.unquoted()}"
      sources.BadSource(e) => e.message
      declarations.InvalidLine(e) => "{options.calls.text()}:{e.line}: {e.mistake.message}"
      python.InvalidSource(e) if e.line is some(line) => "{e.path}:{line}: {e.reason}"
      python.InvalidSource(e) => "{e.path}: {e.reason}"
      tracer.ReservedEntries(e) =>
        "a library's call can't be handed off, but it's main-only: {e.names.join(", ")}"
    }

    return report_error(2, message)
  }

  io.with_stdout(add => add(findings.text)) catch e {
    return report_error(3, "the output is incomplete: {e}")
  }

  if findings.has_violations { 1 } else { 0 }
}
