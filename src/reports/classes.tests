// Reports on the exhibit's classes, and on what they inherit.
import server/scenarios
import ../main { expect_clean, expect_violations, flip_calls, label_calls }

test "an enum's member is an instance of its class" with scenarios {
  source = """
    import enum, threading, tkinter
    label = tkinter.Label()
    class Mode(enum.Enum):
        HOT = 1
        def paint(self):
            label.config(text=self.name)
    def poll():
        mode = Mode.HOT
        mode.paint()
    threading.Thread(target=poll).start()
    """

  expect_violations(label_calls, source, """
    Functions and their threads:
      kiosk/app.py:5: app.Mode.paint: app.poll@kiosk/app.py:10
      kiosk/app.py:7: app.poll: app.poll@kiosk/app.py:10

    Violations:
      kiosk/app.py:6:15: label.config() updates the screen from app.poll@kiosk/app.py:10
        kiosk/app.py:10:11: threading.Thread() starts app.poll
        kiosk/app.py:9:10: mode.paint() runs app.Mode.paint

    Hand these to the main thread:
      kiosk/app.py:6:15: label.config()

    1 violation, which 1 handoff would cure.

    """)
}

test "a library's __enter__ gives the exhibit's own object" with scenarios {
  source = """
    import threading, screen, serial
    def show():
        screen.flip()
    class Scale(serial.Serial):
        def weigh(self):
            show()
    def poll():
        with Scale() as scale:
            scale.weigh()
    threading.Thread(target=poll).start()
    show()
    """

  expect_violations(flip_calls, source, """
    Functions and their threads:
      kiosk/app.py:2: app.show: main, app.poll@kiosk/app.py:10
      kiosk/app.py:5: app.Scale.weigh: app.poll@kiosk/app.py:10
      kiosk/app.py:7: app.poll: app.poll@kiosk/app.py:10

    Violations:
      kiosk/app.py:3:12: screen.flip() updates the screen from app.poll@kiosk/app.py:10
        kiosk/app.py:10:11: threading.Thread() starts app.poll
        kiosk/app.py:9:15: scale.weigh() runs app.Scale.weigh
        kiosk/app.py:6:9: show() runs app.show

    Hand these to the main thread:
      kiosk/app.py:3:12: screen.flip()

    1 violation, which 1 handoff would cure.

    """)
}

test "a mixin's super() passes a callback to the next base" with scenarios {
  source = """
    import threading, screen
    def show():
        screen.flip()
    class Sensor:
        def __init__(self, callback):
            self.callback = callback
    class Named:
        def __init__(self, name, *rest):
            super().__init__(*rest)
    class Scale(Named, Sensor):
        pass
    scale = Scale("fish", show)
    def poll():
        scale.callback()
    threading.Thread(target=poll).start()
    """

  expect_violations(flip_calls, source, """
    Functions and their threads:
      kiosk/app.py:2: app.show: app.poll@kiosk/app.py:15
      kiosk/app.py:5: app.Sensor.__init__: main
      kiosk/app.py:8: app.Named.__init__: main
      kiosk/app.py:13: app.poll: app.poll@kiosk/app.py:15

    Violations:
      kiosk/app.py:3:12: screen.flip() updates the screen from app.poll@kiosk/app.py:15
        kiosk/app.py:15:11: threading.Thread() starts app.poll
        kiosk/app.py:14:11: scale.callback() runs app.show

    Hand these to the main thread:
      kiosk/app.py:3:12: screen.flip()

    1 violation, which 1 handoff would cure.

    """)
}

test "a mixin's method hides the next base's, which it hands off" with scenarios {
  listed = """
    thread threading.Thread target
    handoff screen.later 1
    main-only screen.flip
    """

  source = """
    import threading, screen
    class View:
        def draw(self):
            screen.flip()
    class Safe:
        def draw(self):
            screen.later(super().draw)
    class Gauge(Safe, View):
        pass
    def poll():
        Gauge().draw()
    threading.Thread(target=poll).start()
    """

  expect_clean(listed, source, """
    Functions and their threads:
      kiosk/app.py:3: app.View.draw: main
      kiosk/app.py:6: app.Safe.draw: app.poll@kiosk/app.py:12
      kiosk/app.py:10: app.poll: app.poll@kiosk/app.py:12

    No violations found.

    """)
}

test "a mixin's __init__ doesn't hide an earlier thread class's" with scenarios {
  source = """
    import threading, tkinter
    label = tkinter.Label()
    def show():
        label.config(text='hot')
    class Named:
        def __init__(self):
            self.title = 'tank'
    class Sensor(threading.Thread, Named):
        def __init__(self):
            super().__init__(target=show)
            Named.__init__(self)
    Sensor().start()
    """

  expect_violations(label_calls, source, """
    Functions and their threads:
      kiosk/app.py:3: app.show: app.show@kiosk/app.py:10
      kiosk/app.py:6: app.Named.__init__: main
      kiosk/app.py:9: app.Sensor.__init__: main

    Violations:
      kiosk/app.py:4:11: label.config() updates the screen from app.show@kiosk/app.py:10
        kiosk/app.py:10:17: super().__init__() starts app.show

    Hand these to the main thread:
      kiosk/app.py:4:11: label.config()

    1 violation, which 1 handoff would cure.

    """)
}

test "a mixin's method only hides a listed one if the mixin comes first" with scenarios {
  listed = "{label_calls}\nmain-only tkinter.*.*"
  source = """
    import threading, tkinter
    class Saved:
        def config(self, **options):
            self.options = options
        def save(self):
            print('saved')
    class Panel(tkinter.Label, Saved): pass
    class Draft(Saved, tkinter.Label): pass
    panel = Panel()
    draft = Draft()
    def poll():
        panel.save()
        draft.config(text='hot')
        panel.config(text='hot')
    threading.Thread(target=poll).start()
    panel.pack()
    """

  expect_violations(listed, source, """
    Functions and their threads:
      kiosk/app.py:3: app.Saved.config: app.poll@kiosk/app.py:15
      kiosk/app.py:5: app.Saved.save: app.poll@kiosk/app.py:15
      kiosk/app.py:11: app.poll: app.poll@kiosk/app.py:15

    Violations:
      kiosk/app.py:14:11: panel.config() updates the screen from app.poll@kiosk/app.py:15
        kiosk/app.py:15:11: threading.Thread() starts app.poll

    Hand these to the main thread:
      kiosk/app.py:14:11: panel.config()

    1 violation, which 1 handoff would cure.

    """)
}

test "a mixin's super() reaches a listed method that comes before another mixin's" with scenarios {
  listed = """
    thread threading.Thread target
    main-only tkinter.*.config
    """

  source = """
    import threading, tkinter
    class Logged:
        def config(self):
            super().config()
    class Saved:
        def config(self):
            pass
    class Panel(Logged, tkinter.Label, Saved):
        pass
    panel = Panel()
    threading.Thread(target=panel.config).start()
    """

  expect_violations(listed, source, """
    Functions and their threads:
      kiosk/app.py:3: app.Logged.config: app.Logged.config@kiosk/app.py:11
      kiosk/app.py:6: app.Saved.config: app.Logged.config@kiosk/app.py:11

    Violations:
      kiosk/app.py:4:17: super().config() updates the screen from app.Logged.config@kiosk/app.py:11
        kiosk/app.py:11:11: threading.Thread() starts app.Logged.config

    Hand these to the main thread:
      kiosk/app.py:4:17: super().config()

    1 violation, which 1 handoff would cure.

    """)
}
