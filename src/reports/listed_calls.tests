// Reports that show what `thread` and `handoff` lines do.
import server/scenarios
import ../main { expect_clean, expect_violations, flip_calls, label_calls }

test "a second thread line that fits a call adds its work" with scenarios {
  listed = """
    thread *.schedule 1
    thread clock.Clock.schedule 2
    main-only screen.flip
    """

  source = """
    import clock, screen
    def show():
        screen.flip()
    timer = clock.Clock()
    timer.schedule(5, show)
    show()
    """

  expect_violations(listed, source, """
    Functions and their threads:
      kiosk/app.py:2: app.show: main, app.show@kiosk/app.py:5

    Violations:
      kiosk/app.py:3:12: screen.flip() updates the screen from app.show@kiosk/app.py:5
        kiosk/app.py:5:7: timer.schedule() starts app.show

    Hand these to the main thread:
      kiosk/app.py:3:12: screen.flip()

    1 violation, which 1 handoff would cure.

    """)
}

test "a second handoff line that fits a call adds its work" with scenarios {
  listed = "{flip_calls}\nhandoff *.post 1\nhandoff app.post 2"
  source = """
    import threading, screen
    pending = []
    def show():
        screen.flip()
    def post(delay, job):
        if threading.current_thread() is threading.main_thread():
            job()
        else:
            pending.append(job)
    def poll():
        post(0, show)
    threading.Thread(target=poll).start()
    """

  expect_clean(listed, source, """
    Functions and their threads:
      kiosk/app.py:3: app.show: main
      kiosk/app.py:5: app.post: app.poll@kiosk/app.py:12
      kiosk/app.py:10: app.poll: app.poll@kiosk/app.py:12

    No violations found.

    """)
}

test "the exhibit's own thread start passes its work a callback" with scenarios {
  listed = "{flip_calls}\nthread app.spawn 1"
  source = """
    import threading, screen
    def show():
        screen.flip()
    def spawn(job):
        threading.Thread(target=job, args=(show,)).start()
    def weigh(report):
        report()
    spawn(weigh)
    show()
    """

  expect_violations(listed, source, """
    Functions and their threads:
      kiosk/app.py:2: app.show: main, app.weigh@kiosk/app.py:8
      kiosk/app.py:4: app.spawn: main
      kiosk/app.py:6: app.weigh: app.weigh@kiosk/app.py:8

    Violations:
      kiosk/app.py:3:12: screen.flip() updates the screen from app.weigh@kiosk/app.py:8
        kiosk/app.py:8:1: spawn() starts app.weigh
        kiosk/app.py:7:5: report() runs app.show

    Hand these to the main thread:
      kiosk/app.py:3:12: screen.flip()

    1 violation, which 1 handoff would cure.

    """)
}

test "a handoff's body gets the widgets in a list" with scenarios {
  listed = "{label_calls}\nhandoff app.post"
  source = """
    import threading, tkinter
    label = tkinter.Label()
    def post(job, busy):
        for widget in busy:
            widget.config(text='wait')
        label.after(0, job)
    def show():
        label.config(text='hot')
    def poll():
        post(show, [label])
    threading.Thread(target=poll).start()
    """

  expect_violations(listed, source, """
    Functions and their threads:
      kiosk/app.py:3: app.post: app.poll@kiosk/app.py:11
      kiosk/app.py:7: app.show: main
      kiosk/app.py:9: app.poll: app.poll@kiosk/app.py:11

    Violations:
      kiosk/app.py:5:16: widget.config() updates the screen from app.poll@kiosk/app.py:11
        kiosk/app.py:11:11: threading.Thread() starts app.poll
        kiosk/app.py:10:5: post() runs app.post

    Hand these to the main thread:
      kiosk/app.py:5:16: widget.config()

    1 violation, which 1 handoff would cure.

    """)
}

test "a handoff's body gets the widget that's paired with a job, but not the job" with scenarios {
  listed = "{label_calls}\nhandoff app.post 1"
  source = """
    import threading, tkinter
    label = tkinter.Label()
    def post(jobs):
        for widget, job in jobs:
            widget.config(text='wait')
            label.after(0, job)
    def show():
        label.config(text='hot')
    def poll():
        post([(label, show)])
    threading.Thread(target=poll).start()
    """

  expect_violations(listed, source, """
    Functions and their threads:
      kiosk/app.py:3: app.post: app.poll@kiosk/app.py:11
      kiosk/app.py:7: app.show: main
      kiosk/app.py:9: app.poll: app.poll@kiosk/app.py:11

    Violations:
      kiosk/app.py:5:16: widget.config() updates the screen from app.poll@kiosk/app.py:11
        kiosk/app.py:11:11: threading.Thread() starts app.poll
        kiosk/app.py:10:5: post() runs app.post

    Hand these to the main thread:
      kiosk/app.py:5:16: widget.config()

    1 violation, which 1 handoff would cure.

    """)
}
