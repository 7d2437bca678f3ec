// Reports that show what `background` lines do, and the lines that are refused.
import server/scenarios
import ../main { expect_clean, expect_refusal, expect_violations }

test "a library calls a method of its own class's subclass" with scenarios {
  listed = """
    background serial.threaded.LineReader.handle_line
    background serial.threaded.LineReader.connection_lost
    main-only tkinter.*.config
    """

  source = """
    import tkinter
    from serial.threaded import LineReader, ReaderThread
    label = tkinter.Label()
    class Scale(LineReader):
        def handle_line(self, line):
            self.paint(line)
        def paint(self, line):
            label.config(text=line)
            label.config(fg='red')
    class Diary:
        def handle_line(self, line):
            print(line)
    ReaderThread(None, Scale).start()
    """

  expect_violations(listed, source, """
    Functions and their threads:
      kiosk/app.py:5: app.Scale.handle_line: app.Scale.handle_line@kiosk/app.py:5
      kiosk/app.py:7: app.Scale.paint: app.Scale.handle_line@kiosk/app.py:5
      kiosk/app.py:11: app.Diary.handle_line: (none known)

    Violations:
      kiosk/app.py:8:15: label.config() updates the screen from app.Scale.handle_line@kiosk/app.py:5
        kiosk/app.py:5: a library starts app.Scale.handle_line
        kiosk/app.py:6:14: self.paint() runs app.Scale.paint
      kiosk/app.py:9:15: label.config() updates the screen from app.Scale.handle_line@kiosk/app.py:5
        kiosk/app.py:5: a library starts app.Scale.handle_line
        kiosk/app.py:6:14: self.paint() runs app.Scale.paint

    Hand these to the main thread:
      kiosk/app.py:6:14: self.paint()

    Declarations that were never applied:
      line 2: background serial.threaded.LineReader.connection_lost

    2 violations, which 1 handoff would cure.

    """)
}

test "a library runs a coroutine, with its defaults and unknown objects" with scenarios {
  listed = """
    background app.on_scan
    main-only *.text=
    """

  source = """
    def beep():
        print('beep')
    async def on_scan(event, done=beep):
        event.widget.text = 'hello'
        done()
    """

  expect_violations(listed, source, """
    Functions and their threads:
      kiosk/app.py:1: app.beep: app.on_scan@kiosk/app.py:3
      kiosk/app.py:3: app.on_scan: app.on_scan@kiosk/app.py:3

    Violations:
      kiosk/app.py:4:18: event.widget.text updates the screen from app.on_scan@kiosk/app.py:3
        kiosk/app.py:3: a library starts app.on_scan

    Hand these to the main thread:
      kiosk/app.py:4:18: event.widget.text

    1 violation, which 1 handoff would cure.

    """)
}

test "an entry that the exhibit calls too has both labels" with scenarios {
  listed = """
    background smartcard.CardMonitoring.CardObserver.update
    background app.Badge.update
    main-only tkinter.*.config
    """

  source = """
    import tkinter
    from smartcard.CardMonitoring import CardMonitor, CardObserver
    label = tkinter.Label()
    class Badge(CardObserver):
        def __init__(self, on_card):
            self.on_card = on_card
        def update(self, monitor, cards):
            self.on_card(cards)
    def greet(cards):
        label.config(text=cards)
    badge = Badge(greet)
    badge.update(None, 'welcome')
    CardMonitor().addObserver(badge)
    """

  expect_violations(listed, source, """
    Functions and their threads:
      kiosk/app.py:5: app.Badge.__init__: main
      kiosk/app.py:7: app.Badge.update: main, app.Badge.update@kiosk/app.py:7
      kiosk/app.py:9: app.greet: main, app.Badge.update@kiosk/app.py:7

    Violations:
      kiosk/app.py:10:11: label.config() updates the screen from app.Badge.update@kiosk/app.py:7
        kiosk/app.py:7: a library starts app.Badge.update
        kiosk/app.py:8:14: self.on_card() runs app.greet

    Hand these to the main thread:
      kiosk/app.py:10:11: label.config()

    1 violation, which 1 handoff would cure.

    """)
}

test "what an entry hands off runs on the main thread" with scenarios {
  listed = """
    background *.do_*
    handoff *.after 2
    handoff kivy.clock.mainthread
    main-only tkinter.*.config
    """

  source = """
    import http.server, tkinter
    from kivy.clock import mainthread
    label = tkinter.Label()
    class Remote(http.server.BaseHTTPRequestHandler):
        def do_GET(self):
            label.after(0, self.paint)
        @mainthread
        def do_POST(self):
            label.config(text='reset')
        def paint(self):
            label.config(text='hello')
    """

  expect_clean(listed, source, """
    Functions and their threads:
      kiosk/app.py:5: app.Remote.do_GET: app.Remote.do_GET@kiosk/app.py:5
      kiosk/app.py:8: app.Remote.do_POST: main
      kiosk/app.py:10: app.Remote.paint: main

    No violations found.

    """)
}

test "a mixin's method is one entry, whatever its aliases and classes" with scenarios {
  listed = """
    background watchdog.events.*.on_*
    main-only pygame.display.*
    """

  source = """
    import pygame
    from watchdog import events
    class Repaints:
        def repaint(self, event):
            pygame.display.flip()
        on_created = on_modified = repaint
    class Watcher(events.FileSystemEventHandler):
        def describe(self):
            return 'slides'
    class Slides(Repaints, Watcher):
        pass
    class Films(Repaints, Watcher):
        pass
    """

  expect_violations(listed, source, """
    Functions and their threads:
      kiosk/app.py:4: app.Repaints.repaint: app.Repaints.repaint@kiosk/app.py:4
      kiosk/app.py:8: app.Watcher.describe: (none known)

    Violations:
      kiosk/app.py:5:24: pygame.display.flip() updates the screen from app.Repaints.repaint@kiosk/app.py:4
        kiosk/app.py:4: a library starts app.Repaints.repaint

    Hand these to the main thread:
      kiosk/app.py:5:24: pygame.display.flip()

    1 violation, which 1 handoff would cure.

    """)
}

test "a decorator's wrapper is the entry" with scenarios {
  listed = """
    background can.Listener.on_message_received
    main-only tkinter.*.config
    """

  source = """
    import can, tkinter
    def counted(method):
        def wrapper(self, message):
            method(self, message)
        return wrapper
    class Crank(can.Listener):
        def __init__(self):
            self.dial = tkinter.Label()
        @counted
        def on_message_received(self, message):
            self.dial.config(text=message)
    can.Notifier(can.Bus(), [Crank()])
    """

  expect_violations(listed, source, """
    Functions and their threads:
      kiosk/app.py:2: app.counted: main
      kiosk/app.py:3: app.counted.wrapper: app.counted.wrapper@kiosk/app.py:3
      kiosk/app.py:7: app.Crank.__init__: main
      kiosk/app.py:10: app.Crank.on_message_received: app.counted.wrapper@kiosk/app.py:3

    Violations:
      kiosk/app.py:11:19: self.dial.config() updates the screen from app.counted.wrapper@kiosk/app.py:3
        kiosk/app.py:3: a library starts app.counted.wrapper
        kiosk/app.py:4:9: method() runs app.Crank.on_message_received

    Hand these to the main thread:
      kiosk/app.py:11:19: self.dial.config()

    1 violation, which 1 handoff would cure.

    """)
}

test "there's no report if a library's entry is main-only" with scenarios {
  expect_refusal(
    "background app.on_*\nmain-only {each("app.*", "*.on_*")}",
    "def on_scan(): pass\nasync def on_card(): pass",
    "a library's call can't be handed off, but it's main-only: app.on_card, app.on_scan",
  )
}

test "there's no report if a method that a library calls is main-only" with scenarios {
  expect_refusal(
    "background Leap.Listener.on_frame\nmain-only app.Hands.*\n",
    "import Leap\nclass Hands(Leap.Listener):\n    def on_frame(self, controller):\n        pass\n",
    "a library's call can't be handed off, but it's main-only: app.Hands.on_frame",
  )
}

test "a background line can't name an assignment" with scenarios {
  expect_refusal(
    "main-only *.text=\nbackground *.on_message=\n",
    "def on_message():\n    pass\n",
    "calls:2: background takes just one name, which can't end with =",
  )
}
