// Reports that show what `thread` and `handoff` lines do.
import server/scenarios
import ../main { expect_clean, expect_violations, flip_calls, label_calls }

test "a thread's subclass and a timer each have their own label and violation" with scenarios {
  listed = """
    thread threading.Thread target
    thread threading.Timer function 2
    main-only screen.flip
    """

  source = """
    import threading, screen
    def show():
        screen.flip()
    class Tank(threading.Thread):
        def run(self):
            show()
    Tank().start()
    threading.Timer(5, show).start()
    show()
    """

  expect_violations(listed, source, """
    Functions and their threads:
      kiosk/app.py:2: app.show: main, app.Tank.run@kiosk/app.py:7, app.show@kiosk/app.py:8
      kiosk/app.py:5: app.Tank.run: app.Tank.run@kiosk/app.py:7

    Violations:
      kiosk/app.py:3:12: screen.flip() updates the screen from app.Tank.run@kiosk/app.py:7
        kiosk/app.py:7:1: Tank() starts app.Tank.run
        kiosk/app.py:6:9: show() runs app.show
      kiosk/app.py:3:12: screen.flip() updates the screen from app.show@kiosk/app.py:8
        kiosk/app.py:8:11: threading.Timer() starts app.show

    Hand these to the main thread:
      kiosk/app.py:3:12: screen.flip()

    2 violations, which 1 handoff would cure.

    """)
}

test "assigning a button's callback starts a thread" with scenarios {
  listed = """
    thread *.when_pressed=
    main-only tkinter.Label.config
    """

  source = """
    import gpiozero, tkinter
    label = tkinter.Label()
    button = gpiozero.Button(2)
    def greet():
        label.config(text='hello')
    button.when_pressed = greet
    """

  expect_violations(listed, source, """
    Functions and their threads:
      kiosk/app.py:4: app.greet: app.greet@kiosk/app.py:6

    Violations:
      kiosk/app.py:5:11: label.config() updates the screen from app.greet@kiosk/app.py:6
        kiosk/app.py:6:8: button.when_pressed starts app.greet

    Hand these to the main thread:
      kiosk/app.py:5:11: label.config()

    1 violation, which 1 handoff would cure.

    """)
}

test "two lines with the same name each start their own work" with scenarios {
  listed = """
    thread sensors.listen on_data
    thread sensors.listen on_error
    main-only screen.flip
    """

  source = """
    import sensors, screen
    def record():
        print('data')
    def warn():
        screen.flip()
    sensors.listen(on_data=record, on_error=warn)
    """

  expect_violations(listed, source, """
    Functions and their threads:
      kiosk/app.py:2: app.record: app.record@kiosk/app.py:6
      kiosk/app.py:4: app.warn: app.warn@kiosk/app.py:6

    Violations:
      kiosk/app.py:5:12: screen.flip() updates the screen from app.warn@kiosk/app.py:6
        kiosk/app.py:6:9: sensors.listen() starts app.warn

    Hand these to the main thread:
      kiosk/app.py:5:12: screen.flip()

    1 violation, which 1 handoff would cure.

    """)
}

test "a second thread line that fits a call adds its work" with scenarios {
  listed = """
    thread *.schedule 1
    thread clock.Clock.schedule 2
    main-only screen.flip
    """

  source = """
    import clock, screen
    def show():
        screen.flip()
    timer = clock.Clock()
    timer.schedule(5, show)
    show()
    """

  expect_violations(listed, source, """
    Functions and their threads:
      kiosk/app.py:2: app.show: main, app.show@kiosk/app.py:5

    Violations:
      kiosk/app.py:3:12: screen.flip() updates the screen from app.show@kiosk/app.py:5
        kiosk/app.py:5:7: timer.schedule() starts app.show

    Hand these to the main thread:
      kiosk/app.py:3:12: screen.flip()

    1 violation, which 1 handoff would cure.

    """)
}

test "a second handoff line that fits a call adds its work" with scenarios {
  listed = "{flip_calls}\nhandoff *.post 1\nhandoff app.post 2"
  source = """
    import threading, screen
    pending = []
    def show():
        screen.flip()
    def post(delay, job):
        if threading.current_thread() is threading.main_thread():
            job()
        else:
            pending.append(job)
    def poll():
        post(0, show)
    threading.Thread(target=poll).start()
    """

  expect_clean(listed, source, """
    Functions and their threads:
      kiosk/app.py:3: app.show: main
      kiosk/app.py:5: app.post: app.poll@kiosk/app.py:12
      kiosk/app.py:10: app.poll: app.poll@kiosk/app.py:12

    No violations found.

    """)
}

test "the exhibit's own thread start passes its work a callback" with scenarios {
  listed = "{flip_calls}\nthread app.spawn 1"
  source = """
    import threading, screen
    def show():
        screen.flip()
    def spawn(job):
        threading.Thread(target=job, args=(show,)).start()
    def weigh(report):
        report()
    spawn(weigh)
    show()
    """

  expect_violations(listed, source, """
    Functions and their threads:
      kiosk/app.py:2: app.show: main, app.weigh@kiosk/app.py:8
      kiosk/app.py:4: app.spawn: main
      kiosk/app.py:6: app.weigh: app.weigh@kiosk/app.py:8

    Violations:
      kiosk/app.py:3:12: screen.flip() updates the screen from app.weigh@kiosk/app.py:8
        kiosk/app.py:8:1: spawn() starts app.weigh
        kiosk/app.py:7:5: report() runs app.show

    Hand these to the main thread:
      kiosk/app.py:3:12: screen.flip()

    1 violation, which 1 handoff would cure.

    """)
}

test "a handoff's body gets the widgets in a list" with scenarios {
  listed = "{label_calls}\nhandoff app.post"
  source = """
    import threading, tkinter
    label = tkinter.Label()
    def post(job, busy):
        for widget in busy:
            widget.config(text='wait')
        label.after(0, job)
    def show():
        label.config(text='hot')
    def poll():
        post(show, [label])
    threading.Thread(target=poll).start()
    """

  expect_violations(listed, source, """
    Functions and their threads:
      kiosk/app.py:3: app.post: app.poll@kiosk/app.py:11
      kiosk/app.py:7: app.show: main
      kiosk/app.py:9: app.poll: app.poll@kiosk/app.py:11

    Violations:
      kiosk/app.py:5:16: widget.config() updates the screen from app.poll@kiosk/app.py:11
        kiosk/app.py:11:11: threading.Thread() starts app.poll
        kiosk/app.py:10:5: post() runs app.post

    Hand these to the main thread:
      kiosk/app.py:5:16: widget.config()

    1 violation, which 1 handoff would cure.

    """)
}

test "a handoff's body gets the widget that's paired with a job, but not the job" with scenarios {
  listed = "{label_calls}\nhandoff app.post 1"
  source = """
    import threading, tkinter
    label = tkinter.Label()
    def post(jobs):
        for widget, job in jobs:
            widget.config(text='wait')
            label.after(0, job)
    def show():
        label.config(text='hot')
    def poll():
        post([(label, show)])
    threading.Thread(target=poll).start()
    """

  expect_violations(listed, source, """
    Functions and their threads:
      kiosk/app.py:3: app.post: app.poll@kiosk/app.py:11
      kiosk/app.py:7: app.show: main
      kiosk/app.py:9: app.poll: app.poll@kiosk/app.py:11

    Violations:
      kiosk/app.py:5:16: widget.config() updates the screen from app.poll@kiosk/app.py:11
        kiosk/app.py:11:11: threading.Thread() starts app.poll
        kiosk/app.py:10:5: post() runs app.post

    Hand these to the main thread:
      kiosk/app.py:5:16: widget.config()

    1 violation, which 1 handoff would cure.

    """)
}
