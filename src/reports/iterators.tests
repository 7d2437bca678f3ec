// Reports on work that's done as an iterator's items are drawn.
import server/scenarios
import ../main { expect_clean, expect_violations, flip_calls, label_calls }

test "a worker can take its jobs from iter(jobs.get, None)" with scenarios {
  source = """
    import queue, threading, tkinter
    label = tkinter.Label()
    jobs = queue.Queue()
    def show():
        label.config(text='hot')
    def work():
        for job in iter(jobs.get, None):
            job()
    jobs.put(show)
    threading.Thread(target=work).start()
    """

  expect_violations(label_calls, source, """
    Functions and their threads:
      kiosk/app.py:4: app.show: app.work@kiosk/app.py:10
      kiosk/app.py:6: app.work: app.work@kiosk/app.py:10

    Violations:
      kiosk/app.py:5:11: label.config() updates the screen from app.work@kiosk/app.py:10
        kiosk/app.py:10:11: threading.Thread() starts app.work
        kiosk/app.py:8:9: job() runs app.show

    Hand these to the main thread:
      kiosk/app.py:5:11: label.config()

    1 violation, which 1 handoff would cure.

    """)
}

test "a job from iter(next_job, None) can be handed off" with scenarios {
  listed = "{label_calls}\nhandoff *.after 2"
  source = """
    import threading, tkinter
    label = tkinter.Label()
    def show():
        label.config(text='hot')
    def next_job():
        return show
    def work():
        for job in iter(next_job, None):
            label.after(0, job)
    threading.Thread(target=work).start()
    """

  expect_clean(listed, source, """
    Functions and their threads:
      kiosk/app.py:3: app.show: main
      kiosk/app.py:5: app.next_job: app.work@kiosk/app.py:10
      kiosk/app.py:7: app.work: app.work@kiosk/app.py:10

    No violations found.

    """)
}

test "a map's function also runs on the thread that loops over it" with scenarios {
  source = """
    import serial, threading, tkinter
    label = tkinter.Label()
    def show(line):
        label.config(text=line)
    readings = map(show, serial.Serial())
    def poll():
        for reading in readings:
            print(reading)
    threading.Thread(target=poll).start()
    """

  expect_violations(label_calls, source, """
    Functions and their threads:
      kiosk/app.py:3: app.show: main, app.poll@kiosk/app.py:9
      kiosk/app.py:6: app.poll: app.poll@kiosk/app.py:9

    Violations:
      kiosk/app.py:4:11: label.config() updates the screen from app.poll@kiosk/app.py:9
        kiosk/app.py:9:11: threading.Thread() starts app.poll
        kiosk/app.py:7:20: readings.__iter__() runs app.show

    Hand these to the main thread:
      kiosk/app.py:4:11: label.config()

    1 violation, which 1 handoff would cure.

    """)
}

test "a generator expression's first iterable is only worked out where it's written"
    with scenarios {
  listed = "thread threading.Thread target"
  source = """
    import serial, threading
    def connect():
        return serial.Serial()
    def parse(line):
        return int(line)
    def is_high(level):
        return level > 9
    levels = (parse(line) for line in connect())
    peaks = filter(is_high, levels)
    def poll():
        print(next(peaks))
    threading.Thread(target=poll).start()
    """

  expect_clean(listed, source, """
    Functions and their threads:
      kiosk/app.py:2: app.connect: main
      kiosk/app.py:4: app.parse: main, app.poll@kiosk/app.py:12
      kiosk/app.py:6: app.is_high: main, app.poll@kiosk/app.py:12
      kiosk/app.py:10: app.poll: app.poll@kiosk/app.py:12

    No violations found.

    """)
}

test "a dataclass's generator runs its callback on the thread that resumes it" with scenarios {
  source = """
    import dataclasses, threading, screen
    def show():
        screen.flip()
    @dataclasses.dataclass
    class Tank:
        on_wave: object
        def waves(self):
            yield self.on_wave()
    waves = Tank(show).waves()
    def poll():
        next(waves)
    threading.Thread(target=poll).start()
    """

  expect_violations(flip_calls, source, """
    Functions and their threads:
      kiosk/app.py:2: app.show: app.poll@kiosk/app.py:12
      kiosk/app.py:7: app.Tank.waves: app.poll@kiosk/app.py:12
      kiosk/app.py:10: app.poll: app.poll@kiosk/app.py:12

    Violations:
      kiosk/app.py:3:12: screen.flip() updates the screen from app.poll@kiosk/app.py:12
        kiosk/app.py:12:11: threading.Thread() starts app.poll
        kiosk/app.py:11:5: next() runs app.Tank.waves
        kiosk/app.py:8:20: self.on_wave() runs app.show

    Hand these to the main thread:
      kiosk/app.py:3:12: screen.flip()

    1 violation, which 1 handoff would cure.

    """)
}
