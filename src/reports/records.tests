// Reports on callbacks and widgets that are kept in records.
import server/scenarios
import ../main { expect_clean, expect_violations, label_calls }

test "a widget is found in a SimpleNamespace, and isn't mistaken for the field beside it"
    with scenarios {
  source = """
    import threading, tkinter, types, serial
    ui = types.SimpleNamespace(score=tkinter.Label(), port=serial.Serial())
    def poll():
        ui.port.config()
        ui.score.config(text='9')
    threading.Thread(target=poll).start()
    """

  expect_violations(label_calls, source, """
    Functions and their threads:
      kiosk/app.py:3: app.poll: app.poll@kiosk/app.py:6

    Violations:
      kiosk/app.py:5:14: ui.score.config() updates the screen from app.poll@kiosk/app.py:6
        kiosk/app.py:6:11: threading.Thread() starts app.poll

    Hand these to the main thread:
      kiosk/app.py:5:14: ui.score.config()

    1 violation, which 1 handoff would cure.

    """)
}

test "a callback in a SimpleNamespace can be handed off" with scenarios {
  listed = "{label_calls}\nhandoff *.after 2"
  source = """
    import threading, tkinter, types
    label = tkinter.Label()
    def show():
        label.config(text='hot')
    def log():
        print('wave')
    hooks = types.SimpleNamespace(draw=show, note=log)
    def poll():
        hooks.note()
        label.after(0, hooks.draw)
    threading.Thread(target=poll).start()
    """

  expect_clean(listed, source, """
    Functions and their threads:
      kiosk/app.py:3: app.show: main
      kiosk/app.py:5: app.log: app.poll@kiosk/app.py:11
      kiosk/app.py:8: app.poll: app.poll@kiosk/app.py:11

    No violations found.

    """)
}

test "a named tuple's callbacks each run on the thread that takes them out" with scenarios {
  source = """
    import collections, threading, tkinter
    label = tkinter.Label()
    Sensor = collections.namedtuple('Sensor', 'on_wave on_reset')
    def show():
        label.config(text='hot')
    def clear():
        label.config(text='')
    tank = Sensor(show, on_reset=clear)
    def poll():
        tank.on_wave()
    threading.Thread(target=poll).start()
    _, reset = tank
    reset()
    """

  expect_violations(label_calls, source, """
    Functions and their threads:
      kiosk/app.py:4: app.show: app.poll@kiosk/app.py:11
      kiosk/app.py:6: app.clear: main
      kiosk/app.py:9: app.poll: app.poll@kiosk/app.py:11

    Violations:
      kiosk/app.py:5:11: label.config() updates the screen from app.poll@kiosk/app.py:11
        kiosk/app.py:11:11: threading.Thread() starts app.poll
        kiosk/app.py:10:10: tank.on_wave() runs app.show

    Hand these to the main thread:
      kiosk/app.py:5:11: label.config()

    1 violation, which 1 handoff would cure.

    """)
}

test "logging a callback doesn't run it" with scenarios {
  listed = "{label_calls}\nhandoff *.after 2"
  source = """
    import collections, logging, threading, tkinter
    label = tkinter.Label()
    log = logging.getLogger('tank')
    Sensor = collections.namedtuple('Sensor', 'pin on_wave')
    def show():
        label.config(text='hot')
    tank = Sensor(4, show)
    def poll():
        logging.info('%s', tank)
        log.debug('posting %s', tank.on_wave)
        label.after(0, tank.on_wave)
    threading.Thread(target=poll).start()
    """

  expect_clean(listed, source, """
    Functions and their threads:
      kiosk/app.py:5: app.show: main
      kiosk/app.py:8: app.poll: app.poll@kiosk/app.py:12

    No violations found.

    """)
}
