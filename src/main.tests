// These tests run the real main, and the real Python reader, on a simulated machine.
import server/scenarios { CommandResult, run_command, write_file }

pub const label_calls = "thread threading.Thread target\nmain-only tkinter.Label.config"
pub const flip_calls = "thread threading.Thread target\nmain-only screen.flip"

pub fn with_files(files: [(Str, Str)], scene: fn()) {
  scenarios.run(main, autostart: false, files: files.map(x => (x.0, x.1.bytes)), scene)
}

// Checks the folder kiosk against the file calls, which are both among `files`.
pub fn expect_report(files: [(Str, Str)], exit_code: u8, report: Str) {
  with_files(files, () => {
    expect run_command("--calls calls kiosk") == CommandResult { exit_code, stdout: report }
  })
}

// In these three, `source` is kiosk/app.py, the exhibit's only file.
pub fn expect_violations(listed: Str, source: Str, report: Str) {
  expect_report([("calls", listed), ("kiosk/app.py", source)], exit_code: 1, report)
}

pub fn expect_clean(listed: Str, source: Str, report: Str) {
  expect_report([("calls", listed), ("kiosk/app.py", source)], exit_code: 0, report)
}

pub fn expect_refusal(listed: Str, source: Str, message: Str) {
  with_files([("calls", listed), ("kiosk/app.py", source)], () => {
    expect run_command("--calls calls kiosk") == refusal(message)
  })
}

fn refusal(message: Str) -> CommandResult {
  CommandResult { exit_code: 2, stderr: "thread-boundaries: {message}\n" }
}

const calls = """
  thread    threading.Thread target
  handoff   *.after 2
  main-only tkinter.Label.config
  """

const app = """
  import threading, display
  def poll():
      display.show()
      display.label.after(0, display.clear)
  threading.Thread(target=poll).start()
  display.show()
  """

const display = """
  import tkinter
  label = tkinter.Label()
  def show():
      label.config(text="hot")
      label.config(fg="red")
  def clear():
      label.config(text="")
  """

fn with_exhibit(scene: fn()) {
  with_files([("calls", calls), ("kiosk/app.py", app), ("kiosk/display.py", display)], scene)
}

test "a report has the labels, the violations and a cure" with scenarios {
  expected = """
    Functions and their threads:
      kiosk/app.py:2: app.poll: app.poll@kiosk/app.py:5
      kiosk/display.py:3: display.show: main, app.poll@kiosk/app.py:5
      kiosk/display.py:6: display.clear: main

    Violations:
      kiosk/display.py:4:11: label.config() updates the screen from app.poll@kiosk/app.py:5
        kiosk/app.py:5:11: threading.Thread() starts app.poll
        kiosk/app.py:3:13: display.show() runs display.show
      kiosk/display.py:5:11: label.config() updates the screen from app.poll@kiosk/app.py:5
        kiosk/app.py:5:11: threading.Thread() starts app.poll
        kiosk/app.py:3:13: display.show() runs display.show

    Hand these to the main thread:
      kiosk/app.py:3:13: display.show()

    2 violations, which 1 handoff would cure.

    """

  with_exhibit(
    () => for source in ["kiosk", "kiosk/", "kiosk/display.py kiosk/app.py"] {
      expect run_command("--calls calls {source}")
        == CommandResult { exit_code: 1, stdout: expected }
    }
  )
}

test "taking the suggestion cures the exhibit" with scenarios {
  with_exhibit(() => {
    write_file(
      "kiosk/app.py",
      app.replace("  display.show()", "  display.label.after(0, display.show)"),
    )
    result = run_command("--calls calls kiosk")
    expect result.exit_code == 0 and result.stdout.ends_with("main\n\nNo violations found.\n")
  })
}

test "a report says what it couldn't check" with scenarios {
  with_exhibit(() => {
    expect run_command("--calls calls kiosk/display.py").stdout.ends_with("""
      Screen updates that no known thread runs:
        kiosk/display.py:4:11: label.config()
        kiosk/display.py:5:11: label.config()
        kiosk/display.py:7:11: label.config()

      Declarations that were never applied:
        line 1: thread threading.Thread
        line 2: handoff *.after

      No violations found.

      """)
  })
}

test "a package can import itself by name" with scenarios {
  with_exhibit(() => {
    write_file("kiosk/__init__.py", "")
    write_file(
      "kiosk/app.py",
      app.replace("threading, display", "threading; from kiosk import display"),
    )
    expect run_command("--calls calls kiosk").stdout.contains("runs kiosk.display.show\n")
  })
}

test "an __init__.py that's named among the files doesn't hide them from each other"
    with scenarios {
  with_exhibit(() => {
    write_file("kiosk/__init__.py", "")
    expect run_command("--calls calls kiosk/__init__.py kiosk/app.py kiosk/display.py")
      == run_command("--calls calls kiosk/app.py kiosk/display.py")
  })
}

test "a folder that's added to the import path is checked by naming it too" with scenarios {
  folder = each("shared", "kiosk/lib")
  with_exhibit(() => {
    write_file("kiosk/__init__.py", "")
    write_file("{folder}/panel.py", display)
    write_file("kiosk/app.py", app.replace("threading, display", "threading, panel as display"))
    expect run_command("--calls calls kiosk").exit_code == 0
    for named in [folder, "{folder}/panel.py"] {
      expect run_command("--calls calls kiosk {named}").stdout.contains("runs panel.show\n")
    }
  })
}

test "a folder or a file that Python wouldn't import doesn't hide a library" with scenarios {
  with_exhibit(() => {
    write_file("kiosk/display.py", "from screens.panel import *")
    write_file("kiosk/screens/panel.py", display)
    write_file(each("kiosk/tkinter/demo.py", "kiosk/screens/tkinter.py"), "")
    expect run_command("--calls calls kiosk").exit_code == 1
  })
}

test "a folder can import itself by name, even with no __init__.py" with scenarios {
  with_exhibit(() => {
    write_file("kiosk/app.py", app.replace(", display\n", "; from kiosk import display\n"))
    expect run_command("--calls calls kiosk").stdout.contains("runs display.show\n")
  })
}

test "hidden files and installed libraries are left out" with scenarios {
  with_exhibit(() => {
    write_file("kiosk/._app.py", "(")
    write_file("kiosk/env/site-packages/old.py", "(")
    expect run_command("--calls calls kiosk").exit_code == 1
  })
}

test "a .pyw script is read, and doesn't hide the module that it's named after" with scenarios {
  with_exhibit(() => {
    write_file("kiosk/app.py", "from display import show")
    write_file("kiosk/app.pyw", "import app, threading\nthreading.Thread(target=app.show)")
    expect run_command("--calls calls kiosk").stdout
      .contains("kiosk/app.pyw:2:11: threading.Thread() starts display.show\n")
  })
}

test "there's no report unless everything was read" with scenarios {
  with_exhibit(() => {
    write_file("notes/todo", "\nfix it")
    write_file("other/app.py", "\ndef")
    write_file("__init__.py", "")
    for (arguments, message) in [
      ("calls kiosk gone.py", "gone.py: no such file or folder"),
      ("gone kiosk", "gone: no such file or folder"),
      (
        "notes/todo kiosk",
        "notes/todo:2: a line begins with thread, handoff, main-only, background or waits",
      ),
      ("calls notes", "notes has no Python files"),
      ("calls kiosk/display.py other", "other/app.py:2: invalid syntax"),
      ("calls kiosk other", "kiosk/app.py and other/app.py are both the module app"),
      ("calls .", ". is a package, so give a path that ends with its name"),
    ] {
      expect run_command("--calls {arguments}") == refusal(message)
    }

    expect run_command("--calls calls").exit_code == 2
  })
}

test "a report words every kind of label, and can't be forged by a file's name" with scenarios {
  files: List<(Str, Str)> = [
    ("calls", "thread *.start\nmain-only *.blit"),
    (
      "kiosk/a\nb.py",
      """
        import board
        def show(): board.screen.blit()
        def spare(): board.screen.blit()
        def greet(): board.screen.blit()
        board.start(show)
        board.start(show)
        board.start(board.screen.blit)
        greet()
        """,
    ),
  ]

  expect_report(
    files,
    exit_code: 1,
    report: """
      Functions and their threads:
        kiosk/a?b.py:2: a?b.show: a?b.show@kiosk/a?b.py:5, a?b.show@kiosk/a?b.py:6
        kiosk/a?b.py:3: a?b.spare: (none known)
        kiosk/a?b.py:4: a?b.greet: main

      Violations:
        kiosk/a?b.py:2:26: board.screen.blit() updates the screen from a?b.show@kiosk/a?b.py:5
          kiosk/a?b.py:5:7: board.start() starts a?b.show
        kiosk/a?b.py:2:26: board.screen.blit() updates the screen from a?b.show@kiosk/a?b.py:6
          kiosk/a?b.py:6:7: board.start() starts a?b.show
        kiosk/a?b.py:7:7: board.start() updates the screen from thread@kiosk/a?b.py:7

      Hand these to the main thread:
        kiosk/a?b.py:2:26: board.screen.blit()
        kiosk/a?b.py:7:7: board.start()

      Screen updates that no known thread runs:
        kiosk/a?b.py:3:27: board.screen.blit()

      3 violations, which 2 handoffs would cure.

      """.replace("?", "\u{fffd}"),
  )
}

test "a handoff's body gets the widgets in a list" with scenarios {
  listed = "{label_calls}\nhandoff app.post"
  source = """
    import threading, tkinter
    label = tkinter.Label()
    def post(job, busy):
        for widget in busy:
            widget.config(text='wait')
        label.after(0, job)
    def show():
        label.config(text='hot')
    def poll():
        post(show, [label])
    threading.Thread(target=poll).start()
    """

  expect_violations(listed, source, """
    Functions and their threads:
      kiosk/app.py:3: app.post: app.poll@kiosk/app.py:11
      kiosk/app.py:7: app.show: main
      kiosk/app.py:9: app.poll: app.poll@kiosk/app.py:11

    Violations:
      kiosk/app.py:5:16: widget.config() updates the screen from app.poll@kiosk/app.py:11
        kiosk/app.py:11:11: threading.Thread() starts app.poll
        kiosk/app.py:10:5: post() runs app.post

    Hand these to the main thread:
      kiosk/app.py:5:16: widget.config()

    1 violation, which 1 handoff would cure.

    """)
}

test "a handoff's body gets the widget that's paired with a job, but not the job" with scenarios {
  listed = "{label_calls}\nhandoff app.post 1"
  source = """
    import threading, tkinter
    label = tkinter.Label()
    def post(jobs):
        for widget, job in jobs:
            widget.config(text='wait')
            label.after(0, job)
    def show():
        label.config(text='hot')
    def poll():
        post([(label, show)])
    threading.Thread(target=poll).start()
    """

  expect_violations(listed, source, """
    Functions and their threads:
      kiosk/app.py:3: app.post: app.poll@kiosk/app.py:11
      kiosk/app.py:7: app.show: main
      kiosk/app.py:9: app.poll: app.poll@kiosk/app.py:11

    Violations:
      kiosk/app.py:5:16: widget.config() updates the screen from app.poll@kiosk/app.py:11
        kiosk/app.py:11:11: threading.Thread() starts app.poll
        kiosk/app.py:10:5: post() runs app.post

    Hand these to the main thread:
      kiosk/app.py:5:16: widget.config()

    1 violation, which 1 handoff would cure.

    """)
}

test "a library runs a coroutine, with its defaults and unknown objects" with scenarios {
  listed = """
    background app.on_scan
    main-only *.text=
    """

  source = """
    def beep():
        print('beep')
    async def on_scan(event, done=beep):
        event.widget.text = 'hello'
        done()
    """

  expect_violations(listed, source, """
    Functions and their threads:
      kiosk/app.py:1: app.beep: app.on_scan@kiosk/app.py:3
      kiosk/app.py:3: app.on_scan: app.on_scan@kiosk/app.py:3

    Violations:
      kiosk/app.py:4:18: event.widget.text updates the screen from app.on_scan@kiosk/app.py:3
        kiosk/app.py:3: a library starts app.on_scan

    Hand these to the main thread:
      kiosk/app.py:4:18: event.widget.text

    1 violation, which 1 handoff would cure.

    """)
}

test "there's no report if a library's entry is main-only" with scenarios {
  expect_refusal(
    "background app.on_*\nmain-only {each("app.*", "*.on_*")}",
    "def on_scan(): pass\nasync def on_card(): pass",
    "a library's call can't be handed off, but it's main-only: app.on_card, app.on_scan",
  )
}

test "a background line can't name an assignment" with scenarios {
  expect_refusal(
    "main-only *.text=\nbackground *.on_message=\n",
    "def on_message():\n    pass\n",
    "calls:2: background takes just one name, which can't end with =",
  )
}

test "a library calls a method of its own class's subclass" with scenarios {
  listed = """
    background serial.threaded.LineReader.handle_line
    background serial.threaded.LineReader.connection_lost
    main-only tkinter.*.config
    """

  source = """
    import tkinter
    from serial.threaded import LineReader, ReaderThread
    label = tkinter.Label()
    class Scale(LineReader):
        def handle_line(self, line):
            self.paint(line)
        def paint(self, line):
            label.config(text=line)
            label.config(fg='red')
    class Diary:
        def handle_line(self, line):
            print(line)
    ReaderThread(None, Scale).start()
    """

  expect_violations(listed, source, """
    Functions and their threads:
      kiosk/app.py:5: app.Scale.handle_line: app.Scale.handle_line@kiosk/app.py:5
      kiosk/app.py:7: app.Scale.paint: app.Scale.handle_line@kiosk/app.py:5
      kiosk/app.py:11: app.Diary.handle_line: (none known)

    Violations:
      kiosk/app.py:8:15: label.config() updates the screen from app.Scale.handle_line@kiosk/app.py:5
        kiosk/app.py:5: a library starts app.Scale.handle_line
        kiosk/app.py:6:14: self.paint() runs app.Scale.paint
      kiosk/app.py:9:15: label.config() updates the screen from app.Scale.handle_line@kiosk/app.py:5
        kiosk/app.py:5: a library starts app.Scale.handle_line
        kiosk/app.py:6:14: self.paint() runs app.Scale.paint

    Hand these to the main thread:
      kiosk/app.py:6:14: self.paint()

    Declarations that were never applied:
      line 2: background serial.threaded.LineReader.connection_lost

    2 violations, which 1 handoff would cure.

    """)
}

test "an entry that the exhibit calls too has both labels" with scenarios {
  listed = """
    background smartcard.CardMonitoring.CardObserver.update
    background app.Badge.update
    main-only tkinter.*.config
    """

  source = """
    import tkinter
    from smartcard.CardMonitoring import CardMonitor, CardObserver
    label = tkinter.Label()
    class Badge(CardObserver):
        def __init__(self, on_card):
            self.on_card = on_card
        def update(self, monitor, cards):
            self.on_card(cards)
    def greet(cards):
        label.config(text=cards)
    badge = Badge(greet)
    badge.update(None, 'welcome')
    CardMonitor().addObserver(badge)
    """

  expect_violations(listed, source, """
    Functions and their threads:
      kiosk/app.py:5: app.Badge.__init__: main
      kiosk/app.py:7: app.Badge.update: main, app.Badge.update@kiosk/app.py:7
      kiosk/app.py:9: app.greet: main, app.Badge.update@kiosk/app.py:7

    Violations:
      kiosk/app.py:10:11: label.config() updates the screen from app.Badge.update@kiosk/app.py:7
        kiosk/app.py:7: a library starts app.Badge.update
        kiosk/app.py:8:14: self.on_card() runs app.greet

    Hand these to the main thread:
      kiosk/app.py:10:11: label.config()

    1 violation, which 1 handoff would cure.

    """)
}

test "a mixin's method is one entry, whatever its aliases and classes" with scenarios {
  listed = """
    background watchdog.events.*.on_*
    main-only pygame.display.*
    """

  source = """
    import pygame
    from watchdog import events
    class Repaints:
        def repaint(self, event):
            pygame.display.flip()
        on_created = on_modified = repaint
    class Watcher(events.FileSystemEventHandler):
        def describe(self):
            return 'slides'
    class Slides(Repaints, Watcher):
        pass
    class Films(Repaints, Watcher):
        pass
    """

  expect_violations(listed, source, """
    Functions and their threads:
      kiosk/app.py:4: app.Repaints.repaint: app.Repaints.repaint@kiosk/app.py:4
      kiosk/app.py:8: app.Watcher.describe: (none known)

    Violations:
      kiosk/app.py:5:24: pygame.display.flip() updates the screen from app.Repaints.repaint@kiosk/app.py:4
        kiosk/app.py:4: a library starts app.Repaints.repaint

    Hand these to the main thread:
      kiosk/app.py:5:24: pygame.display.flip()

    1 violation, which 1 handoff would cure.

    """)
}

test "what an entry hands off runs on the main thread" with scenarios {
  listed = """
    background *.do_*
    handoff *.after 2
    handoff kivy.clock.mainthread
    main-only tkinter.*.config
    """

  source = """
    import http.server, tkinter
    from kivy.clock import mainthread
    label = tkinter.Label()
    class Remote(http.server.BaseHTTPRequestHandler):
        def do_GET(self):
            label.after(0, self.paint)
        @mainthread
        def do_POST(self):
            label.config(text='reset')
        def paint(self):
            label.config(text='hello')
    """

  expect_clean(listed, source, """
    Functions and their threads:
      kiosk/app.py:5: app.Remote.do_GET: app.Remote.do_GET@kiosk/app.py:5
      kiosk/app.py:8: app.Remote.do_POST: main
      kiosk/app.py:10: app.Remote.paint: main

    No violations found.

    """)
}

test "a decorator's wrapper is the entry" with scenarios {
  listed = """
    background can.Listener.on_message_received
    main-only tkinter.*.config
    """

  source = """
    import can, tkinter
    def counted(method):
        def wrapper(self, message):
            method(self, message)
        return wrapper
    class Crank(can.Listener):
        def __init__(self):
            self.dial = tkinter.Label()
        @counted
        def on_message_received(self, message):
            self.dial.config(text=message)
    can.Notifier(can.Bus(), [Crank()])
    """

  expect_violations(listed, source, """
    Functions and their threads:
      kiosk/app.py:2: app.counted: main
      kiosk/app.py:3: app.counted.wrapper: app.counted.wrapper@kiosk/app.py:3
      kiosk/app.py:7: app.Crank.__init__: main
      kiosk/app.py:10: app.Crank.on_message_received: app.counted.wrapper@kiosk/app.py:3

    Violations:
      kiosk/app.py:11:19: self.dial.config() updates the screen from app.counted.wrapper@kiosk/app.py:3
        kiosk/app.py:3: a library starts app.counted.wrapper
        kiosk/app.py:4:9: method() runs app.Crank.on_message_received

    Hand these to the main thread:
      kiosk/app.py:11:19: self.dial.config()

    1 violation, which 1 handoff would cure.

    """)
}

test "there's no report if a method that a library calls is main-only" with scenarios {
  expect_refusal(
    "background Leap.Listener.on_frame\nmain-only app.Hands.*\n",
    "import Leap\nclass Hands(Leap.Listener):\n    def on_frame(self, controller):\n        pass\n",
    "a library's call can't be handed off, but it's main-only: app.Hands.on_frame",
  )
}

const scale_setup = """
  import threading, tkinter, time, serial
  label = tkinter.Label()
  port = serial.Serial()
  """

test "a waits line can't name an argument" with scenarios {
  expect_refusal(
    "waits *.recv\nwaits serial.Serial.read 1\n",
    scale_setup,
    "calls:2: waits takes just one name, which can't end with =",
  )
}

const scale_loop = """
  def step():
      port.readline()
      label.config(text='a')
      label.config(fg='red')
  def poll():
      while True:
          step()
  threading.Thread(target=poll).start()
  """

fn expect_scale_report(wait_line: Str, source: Str, report: Str) {
  expect_violations("{label_calls}\n{wait_line}\n", "{scale_setup}\n{source}\n", report)
}

test "a call of the exhibit's own listed wait isn't suggested" with scenarios {
  expect_scale_report("waits app.step", scale_loop, """
    Functions and their threads:
      kiosk/app.py:4: app.step: app.poll@kiosk/app.py:11
      kiosk/app.py:8: app.poll: app.poll@kiosk/app.py:11

    Violations:
      kiosk/app.py:6:11: label.config() updates the screen from app.poll@kiosk/app.py:11
        kiosk/app.py:11:11: threading.Thread() starts app.poll
        kiosk/app.py:10:9: step() runs app.step
      kiosk/app.py:7:11: label.config() updates the screen from app.poll@kiosk/app.py:11
        kiosk/app.py:11:11: threading.Thread() starts app.poll
        kiosk/app.py:10:9: step() runs app.step

    Hand these to the main thread:
      kiosk/app.py:6:11: label.config()
      kiosk/app.py:7:11: label.config()

    2 violations, which 2 handoffs would cure.

    """)
}

test "a waits line that fits no call is listed as never applied" with scenarios {
  expect_scale_report("waits socket.socket.recv", scale_loop, """
    Functions and their threads:
      kiosk/app.py:4: app.step: app.poll@kiosk/app.py:11
      kiosk/app.py:8: app.poll: app.poll@kiosk/app.py:11

    Violations:
      kiosk/app.py:6:11: label.config() updates the screen from app.poll@kiosk/app.py:11
        kiosk/app.py:11:11: threading.Thread() starts app.poll
        kiosk/app.py:10:9: step() runs app.step
      kiosk/app.py:7:11: label.config() updates the screen from app.poll@kiosk/app.py:11
        kiosk/app.py:11:11: threading.Thread() starts app.poll
        kiosk/app.py:10:9: step() runs app.step

    Hand these to the main thread:
      kiosk/app.py:10:9: step()

    Declarations that were never applied:
      line 3: waits socket.socket.recv

    2 violations, which 1 handoff would cure.

    """)
}

test "a call that reads the scale isn't suggested" with scenarios {
  expect_scale_report("waits serial.Serial.readline", scale_loop, """
    Functions and their threads:
      kiosk/app.py:4: app.step: app.poll@kiosk/app.py:11
      kiosk/app.py:8: app.poll: app.poll@kiosk/app.py:11

    Violations:
      kiosk/app.py:6:11: label.config() updates the screen from app.poll@kiosk/app.py:11
        kiosk/app.py:11:11: threading.Thread() starts app.poll
        kiosk/app.py:10:9: step() runs app.step
      kiosk/app.py:7:11: label.config() updates the screen from app.poll@kiosk/app.py:11
        kiosk/app.py:11:11: threading.Thread() starts app.poll
        kiosk/app.py:10:9: step() runs app.step

    Hand these to the main thread:
      kiosk/app.py:6:11: label.config()
      kiosk/app.py:7:11: label.config()

    2 violations, which 2 handoffs would cure.

    """)
}

test "a listed wait is found through a callback" with scenarios {
  source = """
    def retry(read):
        return read()
    def step():
        retry(port.read_until)
        label.config(text='a')
        label.config(fg='red')
    def poll():
        while True:
            step()
    threading.Thread(target=poll).start()
    """

  expect_scale_report("waits serial.*.read*", source, """
    Functions and their threads:
      kiosk/app.py:4: app.retry: app.poll@kiosk/app.py:13
      kiosk/app.py:6: app.step: app.poll@kiosk/app.py:13
      kiosk/app.py:10: app.poll: app.poll@kiosk/app.py:13

    Violations:
      kiosk/app.py:8:11: label.config() updates the screen from app.poll@kiosk/app.py:13
        kiosk/app.py:13:11: threading.Thread() starts app.poll
        kiosk/app.py:12:9: step() runs app.step
      kiosk/app.py:9:11: label.config() updates the screen from app.poll@kiosk/app.py:13
        kiosk/app.py:13:11: threading.Thread() starts app.poll
        kiosk/app.py:12:9: step() runs app.step

    Hand these to the main thread:
      kiosk/app.py:8:11: label.config()
      kiosk/app.py:9:11: label.config()

    2 violations, which 2 handoffs would cure.

    """)
}

test "starting a thread that waits isn't waiting" with scenarios {
  source = """
    def drain():
        port.readline()
    def step():
        threading.Thread(target=drain).start()
        label.config(text='a')
        label.config(fg='red')
    def poll():
        while True:
            step()
    threading.Thread(target=poll).start()
    """

  expect_scale_report("waits serial.Serial.readline", source, """
    Functions and their threads:
      kiosk/app.py:4: app.drain: app.drain@kiosk/app.py:7
      kiosk/app.py:6: app.step: app.poll@kiosk/app.py:13
      kiosk/app.py:10: app.poll: app.poll@kiosk/app.py:13

    Violations:
      kiosk/app.py:8:11: label.config() updates the screen from app.poll@kiosk/app.py:13
        kiosk/app.py:13:11: threading.Thread() starts app.poll
        kiosk/app.py:12:9: step() runs app.step
      kiosk/app.py:9:11: label.config() updates the screen from app.poll@kiosk/app.py:13
        kiosk/app.py:13:11: threading.Thread() starts app.poll
        kiosk/app.py:12:9: step() runs app.step

    Hand these to the main thread:
      kiosk/app.py:12:9: step()

    2 violations, which 1 handoff would cure.

    """)
}

test "a call beside the wait can still be suggested" with scenarios {
  source = """
    def show():
        label.config(text='a')
        label.config(fg='red')
    def step():
        port.readline()
        show()
    def poll():
        while True:
            step()
    threading.Thread(target=poll).start()
    """

  expect_scale_report("waits *.readline", source, """
    Functions and their threads:
      kiosk/app.py:4: app.show: app.poll@kiosk/app.py:13
      kiosk/app.py:7: app.step: app.poll@kiosk/app.py:13
      kiosk/app.py:10: app.poll: app.poll@kiosk/app.py:13

    Violations:
      kiosk/app.py:5:11: label.config() updates the screen from app.poll@kiosk/app.py:13
        kiosk/app.py:13:11: threading.Thread() starts app.poll
        kiosk/app.py:12:9: step() runs app.step
        kiosk/app.py:9:5: show() runs app.show
      kiosk/app.py:6:11: label.config() updates the screen from app.poll@kiosk/app.py:13
        kiosk/app.py:13:11: threading.Thread() starts app.poll
        kiosk/app.py:12:9: step() runs app.step
        kiosk/app.py:9:5: show() runs app.show

    Hand these to the main thread:
      kiosk/app.py:9:5: show()

    2 violations, which 1 handoff would cure.

    """)
}

test "a second thread line that fits a call adds its work" with scenarios {
  listed = """
    thread *.schedule 1
    thread clock.Clock.schedule 2
    main-only screen.flip
    """

  source = """
    import clock, screen
    def show():
        screen.flip()
    timer = clock.Clock()
    timer.schedule(5, show)
    show()
    """

  expect_violations(listed, source, """
    Functions and their threads:
      kiosk/app.py:2: app.show: main, app.show@kiosk/app.py:5

    Violations:
      kiosk/app.py:3:12: screen.flip() updates the screen from app.show@kiosk/app.py:5
        kiosk/app.py:5:7: timer.schedule() starts app.show

    Hand these to the main thread:
      kiosk/app.py:3:12: screen.flip()

    1 violation, which 1 handoff would cure.

    """)
}

test "a second handoff line that fits a call adds its work" with scenarios {
  listed = "{flip_calls}\nhandoff *.post 1\nhandoff app.post 2"
  source = """
    import threading, screen
    pending = []
    def show():
        screen.flip()
    def post(delay, job):
        if threading.current_thread() is threading.main_thread():
            job()
        else:
            pending.append(job)
    def poll():
        post(0, show)
    threading.Thread(target=poll).start()
    """

  expect_clean(listed, source, """
    Functions and their threads:
      kiosk/app.py:3: app.show: main
      kiosk/app.py:5: app.post: app.poll@kiosk/app.py:12
      kiosk/app.py:10: app.poll: app.poll@kiosk/app.py:12

    No violations found.

    """)
}

test "the exhibit's own thread start passes its work a callback" with scenarios {
  listed = "{flip_calls}\nthread app.spawn 1"
  source = """
    import threading, screen
    def show():
        screen.flip()
    def spawn(job):
        threading.Thread(target=job, args=(show,)).start()
    def weigh(report):
        report()
    spawn(weigh)
    show()
    """

  expect_violations(listed, source, """
    Functions and their threads:
      kiosk/app.py:2: app.show: main, app.weigh@kiosk/app.py:8
      kiosk/app.py:4: app.spawn: main
      kiosk/app.py:6: app.weigh: app.weigh@kiosk/app.py:8

    Violations:
      kiosk/app.py:3:12: screen.flip() updates the screen from app.weigh@kiosk/app.py:8
        kiosk/app.py:8:1: spawn() starts app.weigh
        kiosk/app.py:7:5: report() runs app.show

    Hand these to the main thread:
      kiosk/app.py:3:12: screen.flip()

    1 violation, which 1 handoff would cure.

    """)
}

test "a listed wait is found on a port that the exhibit's own thread start passes" with scenarios {
  listed = "{flip_calls}\nthread app.spawn 1\nwaits serial.Serial.readline"
  source = """
    import threading, screen, serial
    def spawn(job):
        threading.Thread(target=job, args=(serial.Serial(),)).start()
    def step(port):
        port.readline()
        screen.flip()
        screen.flip()
    def weigh(port):
        while True:
            step(port)
    spawn(weigh)
    """

  expect_violations(listed, source, """
    Functions and their threads:
      kiosk/app.py:2: app.spawn: main
      kiosk/app.py:4: app.step: app.weigh@kiosk/app.py:11
      kiosk/app.py:8: app.weigh: app.weigh@kiosk/app.py:11

    Violations:
      kiosk/app.py:6:12: screen.flip() updates the screen from app.weigh@kiosk/app.py:11
        kiosk/app.py:11:1: spawn() starts app.weigh
        kiosk/app.py:10:9: step() runs app.step
      kiosk/app.py:7:12: screen.flip() updates the screen from app.weigh@kiosk/app.py:11
        kiosk/app.py:11:1: spawn() starts app.weigh
        kiosk/app.py:10:9: step() runs app.step

    Hand these to the main thread:
      kiosk/app.py:6:12: screen.flip()
      kiosk/app.py:7:12: screen.flip()

    2 violations, which 2 handoffs would cure.

    """)
}

test "a line for one of a queue's methods leaves the others their items" with scenarios {
  listed = "{flip_calls}\nhandoff queue.Queue.put_nowait"
  source = """
    import threading, screen, queue
    def greet():
        screen.flip()
    def show():
        screen.flip()
    ui = queue.Queue()
    ui.put_nowait(greet)
    jobs = queue.Queue()
    jobs.put(show)
    def poll():
        job = jobs.get()
        job()
    threading.Thread(target=poll).start()
    """

  expect_violations(listed, source, """
    Functions and their threads:
      kiosk/app.py:2: app.greet: main
      kiosk/app.py:4: app.show: app.poll@kiosk/app.py:13
      kiosk/app.py:10: app.poll: app.poll@kiosk/app.py:13

    Violations:
      kiosk/app.py:5:12: screen.flip() updates the screen from app.poll@kiosk/app.py:13
        kiosk/app.py:13:11: threading.Thread() starts app.poll
        kiosk/app.py:12:5: job() runs app.show

    Hand these to the main thread:
      kiosk/app.py:5:12: screen.flip()

    1 violation, which 1 handoff would cure.

    """)
}
