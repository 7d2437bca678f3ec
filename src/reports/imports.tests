// Reports on packages whose plain imports may mean a neighbor or a library.
import server/scenarios
import ../main { expect_report, label_calls }

test "a script imports what's beside it, though its folder has an __init__.py" with scenarios {
  files: List<(Str, Str)> = [
    ("calls", label_calls),
    ("kiosk/__init__.py", ""),
    (
      "kiosk/app.py",
      """
        import threading
        import ui
        def poll():
            ui.show()
        threading.Thread(target=poll).start()
        """,
    ),
    (
      "kiosk/ui.py",
      """
        import tkinter
        label = tkinter.Label()
        def show():
            label.config(text='hot')
        """,
    ),
  ]

  expect_report(files, exit_code: 1, report: """
    Functions and their threads:
      kiosk/app.py:3: kiosk.app.poll: kiosk.app.poll@kiosk/app.py:5
      kiosk/ui.py:3: kiosk.ui.show: kiosk.app.poll@kiosk/app.py:5

    Violations:
      kiosk/ui.py:4:11: label.config() updates the screen from kiosk.app.poll@kiosk/app.py:5
        kiosk/app.py:5:11: threading.Thread() starts kiosk.app.poll
        kiosk/app.py:4:8: ui.show() runs kiosk.ui.show

    Hand these to the main thread:
      kiosk/ui.py:4:11: label.config()

    1 violation, which 1 handoff would cure.

    """)
}

test "a file in a package doesn't hide a standard or a listed library" with scenarios {
  files: List<(Str, Str)> = [
    ("calls", "thread threading.Thread target\nmain-only pygame.display.flip"),
    ("kiosk/__init__.py", ""),
    (
      "kiosk/app.py",
      """
        import threading, queue, pygame
        jobs = queue.Queue()
        def show():
            pygame.display.flip()
        def work():
            job = jobs.get()
            job()
        jobs.put(show)
        threading.Thread(target=work).start()
        """,
    ),
    ("kiosk/pygame.py", "SIZE = (800, 600)"),
    ("kiosk/queue.py", "VISITORS = 12"),
  ]

  expect_report(files, exit_code: 1, report: """
    Functions and their threads:
      kiosk/app.py:3: kiosk.app.show: kiosk.app.work@kiosk/app.py:9
      kiosk/app.py:5: kiosk.app.work: kiosk.app.work@kiosk/app.py:9

    Violations:
      kiosk/app.py:4:20: pygame.display.flip() updates the screen from kiosk.app.work@kiosk/app.py:9
        kiosk/app.py:9:11: threading.Thread() starts kiosk.app.work
        kiosk/app.py:7:5: job() runs kiosk.app.show

    Hand these to the main thread:
      kiosk/app.py:4:20: pygame.display.flip()

    1 violation, which 1 handoff would cure.

    """)
}
