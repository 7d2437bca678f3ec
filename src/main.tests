// These tests run the real main, and the real Python reader, on a simulated machine.
//
// This file has the command line, the sources and the form of a report. The tests in reports/ use
// these helpers to check whole reports, with a file for each subject.
import server/scenarios { CommandResult, run_command, write_file }

pub const label_calls = "thread threading.Thread target\nmain-only tkinter.Label.config"
pub const flip_calls = "thread threading.Thread target\nmain-only screen.flip"

pub fn with_files(files: [(Str, Str)], scene: fn()) {
  scenarios.run(main, autostart: false, files: files.map(x => (x.0, x.1.bytes)), scene)
}

// Checks the folder kiosk against the file calls, which are both among `files`.
pub fn expect_report(files: [(Str, Str)], exit_code: u8, report: Str) {
  with_files(files, () => {
    expect run_command("--calls calls kiosk") == CommandResult { exit_code, stdout: report }
  })
}

// In these three, `source` is kiosk/app.py, the exhibit's only file.
pub fn expect_violations(listed: Str, source: Str, report: Str) {
  expect_report([("calls", listed), ("kiosk/app.py", source)], exit_code: 1, report)
}

pub fn expect_clean(listed: Str, source: Str, report: Str) {
  expect_report([("calls", listed), ("kiosk/app.py", source)], exit_code: 0, report)
}

pub fn expect_refusal(listed: Str, source: Str, message: Str) {
  with_files([("calls", listed), ("kiosk/app.py", source)], () => {
    expect run_command("--calls calls kiosk") == refusal(message)
  })
}

fn refusal(message: Str) -> CommandResult {
  CommandResult { exit_code: 2, stderr: "thread-boundaries: {message}\n" }
}

const calls = """
  thread    threading.Thread target
  handoff   *.after 2
  main-only tkinter.Label.config
  """

const app = """
  import threading, display
  def poll():
      display.show()
      display.label.after(0, display.clear)
  threading.Thread(target=poll).start()
  display.show()
  """

const display = """
  import tkinter
  label = tkinter.Label()
  def show():
      label.config(text="hot")
      label.config(fg="red")
  def clear():
      label.config(text="")
  """

fn with_exhibit(scene: fn()) {
  with_files([("calls", calls), ("kiosk/app.py", app), ("kiosk/display.py", display)], scene)
}

test "a report has the labels, the violations and a cure" with scenarios {
  expected = """
    Functions and their threads:
      kiosk/app.py:2: app.poll: app.poll@kiosk/app.py:5
      kiosk/display.py:3: display.show: main, app.poll@kiosk/app.py:5
      kiosk/display.py:6: display.clear: main

    Violations:
      kiosk/display.py:4:11: label.config() updates the screen from app.poll@kiosk/app.py:5
        kiosk/app.py:5:11: threading.Thread() starts app.poll
        kiosk/app.py:3:13: display.show() runs display.show
      kiosk/display.py:5:11: label.config() updates the screen from app.poll@kiosk/app.py:5
        kiosk/app.py:5:11: threading.Thread() starts app.poll
        kiosk/app.py:3:13: display.show() runs display.show

    Hand these to the main thread:
      kiosk/app.py:3:13: display.show()

    2 violations, which 1 handoff would cure.

    """

  with_exhibit(
    () => for source in ["kiosk", "kiosk/", "kiosk/display.py kiosk/app.py"] {
      expect run_command("--calls calls {source}")
        == CommandResult { exit_code: 1, stdout: expected }
    }
  )
}

test "taking the suggestion cures the exhibit" with scenarios {
  with_exhibit(() => {
    write_file(
      "kiosk/app.py",
      app.replace("  display.show()", "  display.label.after(0, display.show)"),
    )
    result = run_command("--calls calls kiosk")
    expect result.exit_code == 0 and result.stdout.ends_with("main\n\nNo violations found.\n")
  })
}

test "a call that sleeps, or whose result is used, isn't suggested" with scenarios {
  script = """
    import threading, ui
    def poll():
        ui.blink()
        level = ui.measure()
    threading.Thread(target=poll).start()
    """

  ui = """
    import screen, time
    def blink():
        screen.flip()
        time.sleep(1)
        screen.flip()
    def measure():
        screen.flip()
        screen.flip()
        return 3
    """

  expected = """
    Functions and their threads:
      app.py:2: app.poll: app.poll@app.py:5
      ui.py:2: ui.blink: app.poll@app.py:5
      ui.py:6: ui.measure: app.poll@app.py:5

    Violations:
      ui.py:3:12: screen.flip() updates the screen from app.poll@app.py:5
        app.py:5:11: threading.Thread() starts app.poll
        app.py:3:8: ui.blink() runs ui.blink
      ui.py:5:12: screen.flip() updates the screen from app.poll@app.py:5
        app.py:5:11: threading.Thread() starts app.poll
        app.py:3:8: ui.blink() runs ui.blink
      ui.py:7:12: screen.flip() updates the screen from app.poll@app.py:5
        app.py:5:11: threading.Thread() starts app.poll
        app.py:4:16: ui.measure() runs ui.measure
      ui.py:8:12: screen.flip() updates the screen from app.poll@app.py:5
        app.py:5:11: threading.Thread() starts app.poll
        app.py:4:16: ui.measure() runs ui.measure

    Hand these to the main thread:
      ui.py:3:12: screen.flip()
      ui.py:5:12: screen.flip()
      ui.py:7:12: screen.flip()
      ui.py:8:12: screen.flip()

    4 violations, which 4 handoffs would cure.

    """

  with_files([("calls", flip_calls), ("app.py", script), ("ui.py", ui)], () => {
    expect run_command("--calls calls ui.py app.py")
      == CommandResult { exit_code: 1, stdout: expected }
  })
}

test "a report says what it couldn't check" with scenarios {
  with_exhibit(() => {
    expect run_command("--calls calls kiosk/display.py").stdout.ends_with("""
      Screen updates that no known thread runs:
        kiosk/display.py:4:11: label.config()
        kiosk/display.py:5:11: label.config()
        kiosk/display.py:7:11: label.config()

      Declarations that were never applied:
        line 1: thread threading.Thread
        line 2: handoff *.after

      No violations found.

      """)
  })
}

test "an update that nothing calls is listed, but isn't a violation" with scenarios {
  source = """
    import screen
    def spare():
        screen.flip()
    """

  expect_clean(flip_calls, source, """
    Functions and their threads:
      kiosk/app.py:2: app.spare: (none known)

    Screen updates that no known thread runs:
      kiosk/app.py:3:12: screen.flip()

    Declarations that were never applied:
      line 1: thread threading.Thread

    No violations found.

    """)
}

test "a package can import itself by name" with scenarios {
  with_exhibit(() => {
    write_file("kiosk/__init__.py", "")
    write_file(
      "kiosk/app.py",
      app.replace("threading, display", "threading; from kiosk import display"),
    )
    expect run_command("--calls calls kiosk").stdout.contains("runs kiosk.display.show\n")
  })
}

test "an __init__.py that's named among the files doesn't hide them from each other"
    with scenarios {
  with_exhibit(() => {
    write_file("kiosk/__init__.py", "")
    expect run_command("--calls calls kiosk/__init__.py kiosk/app.py kiosk/display.py")
      == run_command("--calls calls kiosk/app.py kiosk/display.py")
  })
}

test "a folder that's added to the import path is checked by naming it too" with scenarios {
  folder = each("shared", "kiosk/lib")
  with_exhibit(() => {
    write_file("kiosk/__init__.py", "")
    write_file("{folder}/panel.py", display)
    write_file("kiosk/app.py", app.replace("threading, display", "threading, panel as display"))
    expect run_command("--calls calls kiosk").exit_code == 0
    for named in [folder, "{folder}/panel.py"] {
      expect run_command("--calls calls kiosk {named}").stdout.contains("runs panel.show\n")
    }
  })
}

test "a folder or a file that Python wouldn't import doesn't hide a library" with scenarios {
  with_exhibit(() => {
    write_file("kiosk/display.py", "from screens.panel import *")
    write_file("kiosk/screens/panel.py", display)
    write_file(each("kiosk/tkinter/demo.py", "kiosk/screens/tkinter.py"), "")
    expect run_command("--calls calls kiosk").exit_code == 1
  })
}

test "a folder can import itself by name, even with no __init__.py" with scenarios {
  with_exhibit(() => {
    write_file("kiosk/app.py", app.replace(", display\n", "; from kiosk import display\n"))
    expect run_command("--calls calls kiosk").stdout.contains("runs display.show\n")
  })
}

test "hidden files and installed libraries are left out" with scenarios {
  with_exhibit(() => {
    write_file("kiosk/._app.py", "(")
    write_file("kiosk/env/site-packages/old.py", "(")
    expect run_command("--calls calls kiosk").exit_code == 1
  })
}

test "a .pyw script is read, and doesn't hide the module that it's named after" with scenarios {
  with_exhibit(() => {
    write_file("kiosk/app.py", "from display import show")
    write_file("kiosk/app.pyw", "import app, threading\nthreading.Thread(target=app.show)")
    expect run_command("--calls calls kiosk").stdout
      .contains("kiosk/app.pyw:2:11: threading.Thread() starts display.show\n")
  })
}

test "there's no report unless everything was read" with scenarios {
  with_exhibit(() => {
    write_file("notes/todo", "\nfix it")
    write_file("other/app.py", "\ndef")
    write_file("__init__.py", "")
    for (arguments, message) in [
      ("calls kiosk gone.py", "gone.py: no such file or folder"),
      ("gone kiosk", "gone: no such file or folder"),
      (
        "notes/todo kiosk",
        "notes/todo:2: a line begins with thread, handoff, main-only, background or waits",
      ),
      ("calls notes", "notes has no Python files"),
      ("calls kiosk/display.py other", "other/app.py:2: invalid syntax"),
      ("calls kiosk other", "kiosk/app.py and other/app.py are both the module app"),
      ("calls .", ". is a package, so give a path that ends with its name"),
    ] {
      expect run_command("--calls {arguments}") == refusal(message)
    }

    expect run_command("--calls calls").exit_code == 2
  })
}

test "one file's bad syntax stops the check of a clean folder" with scenarios {
  files: List<(Str, Str)> = [
    ("calls", flip_calls),
    ("kiosk/app.py", "import screen\nscreen.flip()\n"),
    ("kiosk/tank.py", "import serial\ndef poll(:\n    pass\n"),
  ]

  with_files(files, () => {
    expect run_command("--calls calls kiosk") == refusal("kiosk/tank.py:2: invalid syntax")
  })
}

test "a report words every kind of label, and can't be forged by a file's name" with scenarios {
  files: List<(Str, Str)> = [
    ("calls", "thread *.start\nmain-only *.blit"),
    (
      "kiosk/a\nb.py",
      """
        import board
        def show(): board.screen.blit()
        def spare(): board.screen.blit()
        def greet(): board.screen.blit()
        board.start(show)
        board.start(show)
        board.start(board.screen.blit)
        greet()
        """,
    ),
  ]

  expect_report(
    files,
    exit_code: 1,
    report: """
      Functions and their threads:
        kiosk/a?b.py:2: a?b.show: a?b.show@kiosk/a?b.py:5, a?b.show@kiosk/a?b.py:6
        kiosk/a?b.py:3: a?b.spare: (none known)
        kiosk/a?b.py:4: a?b.greet: main

      Violations:
        kiosk/a?b.py:2:26: board.screen.blit() updates the screen from a?b.show@kiosk/a?b.py:5
          kiosk/a?b.py:5:7: board.start() starts a?b.show
        kiosk/a?b.py:2:26: board.screen.blit() updates the screen from a?b.show@kiosk/a?b.py:6
          kiosk/a?b.py:6:7: board.start() starts a?b.show
        kiosk/a?b.py:7:7: board.start() updates the screen from thread@kiosk/a?b.py:7

      Hand these to the main thread:
        kiosk/a?b.py:2:26: board.screen.blit()
        kiosk/a?b.py:7:7: board.start()

      Screen updates that no known thread runs:
        kiosk/a?b.py:3:27: board.screen.blit()

      3 violations, which 2 handoffs would cure.

      """.replace("?", "\u{fffd}"),
  )
}

test "a line for one of a queue's methods leaves the others their items" with scenarios {
  listed = "{flip_calls}\nhandoff queue.Queue.put_nowait"
  source = """
    import threading, screen, queue
    def greet():
        screen.flip()
    def show():
        screen.flip()
    ui = queue.Queue()
    ui.put_nowait(greet)
    jobs = queue.Queue()
    jobs.put(show)
    def poll():
        job = jobs.get()
        job()
    threading.Thread(target=poll).start()
    """

  expect_violations(listed, source, """
    Functions and their threads:
      kiosk/app.py:2: app.greet: main
      kiosk/app.py:4: app.show: app.poll@kiosk/app.py:13
      kiosk/app.py:10: app.poll: app.poll@kiosk/app.py:13

    Violations:
      kiosk/app.py:5:12: screen.flip() updates the screen from app.poll@kiosk/app.py:13
        kiosk/app.py:13:11: threading.Thread() starts app.poll
        kiosk/app.py:12:5: job() runs app.show

    Hand these to the main thread:
      kiosk/app.py:5:12: screen.flip()

    1 violation, which 1 handoff would cure.

    """)
}
