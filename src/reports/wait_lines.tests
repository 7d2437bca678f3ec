// Reports that show what `waits` lines do to the suggestions.
import server/scenarios
import ../main { expect_refusal, expect_violations, flip_calls, label_calls }

const scale_setup = """
  import threading, tkinter, time, serial
  label = tkinter.Label()
  port = serial.Serial()
  """

const scale_loop = """
  def step():
      port.readline()
      label.config(text='a')
      label.config(fg='red')
  def poll():
      while True:
          step()
  threading.Thread(target=poll).start()
  """

fn expect_scale_report(wait_line: Str, source: Str, report: Str) {
  expect_violations("{label_calls}\n{wait_line}\n", "{scale_setup}\n{source}\n", report)
}

test "a call that reads the scale isn't suggested" with scenarios {
  expect_scale_report("waits serial.Serial.readline", scale_loop, """
    Functions and their threads:
      kiosk/app.py:4: app.step: app.poll@kiosk/app.py:11
      kiosk/app.py:8: app.poll: app.poll@kiosk/app.py:11

    Violations:
      kiosk/app.py:6:11: label.config() updates the screen from app.poll@kiosk/app.py:11
        kiosk/app.py:11:11: threading.Thread() starts app.poll
        kiosk/app.py:10:9: step() runs app.step
      kiosk/app.py:7:11: label.config() updates the screen from app.poll@kiosk/app.py:11
        kiosk/app.py:11:11: threading.Thread() starts app.poll
        kiosk/app.py:10:9: step() runs app.step

    Hand these to the main thread:
      kiosk/app.py:6:11: label.config()
      kiosk/app.py:7:11: label.config()

    2 violations, which 2 handoffs would cure.

    """)
}

test "a call of the exhibit's own listed wait isn't suggested" with scenarios {
  expect_scale_report("waits app.step", scale_loop, """
    Functions and their threads:
      kiosk/app.py:4: app.step: app.poll@kiosk/app.py:11
      kiosk/app.py:8: app.poll: app.poll@kiosk/app.py:11

    Violations:
      kiosk/app.py:6:11: label.config() updates the screen from app.poll@kiosk/app.py:11
        kiosk/app.py:11:11: threading.Thread() starts app.poll
        kiosk/app.py:10:9: step() runs app.step
      kiosk/app.py:7:11: label.config() updates the screen from app.poll@kiosk/app.py:11
        kiosk/app.py:11:11: threading.Thread() starts app.poll
        kiosk/app.py:10:9: step() runs app.step

    Hand these to the main thread:
      kiosk/app.py:6:11: label.config()
      kiosk/app.py:7:11: label.config()

    2 violations, which 2 handoffs would cure.

    """)
}

test "a call beside the wait can still be suggested" with scenarios {
  source = """
    def show():
        label.config(text='a')
        label.config(fg='red')
    def step():
        port.readline()
        show()
    def poll():
        while True:
            step()
    threading.Thread(target=poll).start()
    """

  expect_scale_report("waits *.readline", source, """
    Functions and their threads:
      kiosk/app.py:4: app.show: app.poll@kiosk/app.py:13
      kiosk/app.py:7: app.step: app.poll@kiosk/app.py:13
      kiosk/app.py:10: app.poll: app.poll@kiosk/app.py:13

    Violations:
      kiosk/app.py:5:11: label.config() updates the screen from app.poll@kiosk/app.py:13
        kiosk/app.py:13:11: threading.Thread() starts app.poll
        kiosk/app.py:12:9: step() runs app.step
        kiosk/app.py:9:5: show() runs app.show
      kiosk/app.py:6:11: label.config() updates the screen from app.poll@kiosk/app.py:13
        kiosk/app.py:13:11: threading.Thread() starts app.poll
        kiosk/app.py:12:9: step() runs app.step
        kiosk/app.py:9:5: show() runs app.show

    Hand these to the main thread:
      kiosk/app.py:9:5: show()

    2 violations, which 1 handoff would cure.

    """)
}

test "a listed wait is found through a callback" with scenarios {
  source = """
    def retry(read):
        return read()
    def step():
        retry(port.read_until)
        label.config(text='a')
        label.config(fg='red')
    def poll():
        while True:
            step()
    threading.Thread(target=poll).start()
    """

  expect_scale_report("waits serial.*.read*", source, """
    Functions and their threads:
      kiosk/app.py:4: app.retry: app.poll@kiosk/app.py:13
      kiosk/app.py:6: app.step: app.poll@kiosk/app.py:13
      kiosk/app.py:10: app.poll: app.poll@kiosk/app.py:13

    Violations:
      kiosk/app.py:8:11: label.config() updates the screen from app.poll@kiosk/app.py:13
        kiosk/app.py:13:11: threading.Thread() starts app.poll
        kiosk/app.py:12:9: step() runs app.step
      kiosk/app.py:9:11: label.config() updates the screen from app.poll@kiosk/app.py:13
        kiosk/app.py:13:11: threading.Thread() starts app.poll
        kiosk/app.py:12:9: step() runs app.step

    Hand these to the main thread:
      kiosk/app.py:8:11: label.config()
      kiosk/app.py:9:11: label.config()

    2 violations, which 2 handoffs would cure.

    """)
}

test "a listed wait is found on a port that the exhibit's own thread start passes" with scenarios {
  listed = "{flip_calls}\nthread app.spawn 1\nwaits serial.Serial.readline"
  source = """
    import threading, screen, serial
    def spawn(job):
        threading.Thread(target=job, args=(serial.Serial(),)).start()
    def step(port):
        port.readline()
        screen.flip()
        screen.flip()
    def weigh(port):
        while True:
            step(port)
    spawn(weigh)
    """

  expect_violations(listed, source, """
    Functions and their threads:
      kiosk/app.py:2: app.spawn: main
      kiosk/app.py:4: app.step: app.weigh@kiosk/app.py:11
      kiosk/app.py:8: app.weigh: app.weigh@kiosk/app.py:11

    Violations:
      kiosk/app.py:6:12: screen.flip() updates the screen from app.weigh@kiosk/app.py:11
        kiosk/app.py:11:1: spawn() starts app.weigh
        kiosk/app.py:10:9: step() runs app.step
      kiosk/app.py:7:12: screen.flip() updates the screen from app.weigh@kiosk/app.py:11
        kiosk/app.py:11:1: spawn() starts app.weigh
        kiosk/app.py:10:9: step() runs app.step

    Hand these to the main thread:
      kiosk/app.py:6:12: screen.flip()
      kiosk/app.py:7:12: screen.flip()

    2 violations, which 2 handoffs would cure.

    """)
}

test "starting a thread that waits isn't waiting" with scenarios {
  source = """
    def drain():
        port.readline()
    def step():
        threading.Thread(target=drain).start()
        label.config(text='a')
        label.config(fg='red')
    def poll():
        while True:
            step()
    threading.Thread(target=poll).start()
    """

  expect_scale_report("waits serial.Serial.readline", source, """
    Functions and their threads:
      kiosk/app.py:4: app.drain: app.drain@kiosk/app.py:7
      kiosk/app.py:6: app.step: app.poll@kiosk/app.py:13
      kiosk/app.py:10: app.poll: app.poll@kiosk/app.py:13

    Violations:
      kiosk/app.py:8:11: label.config() updates the screen from app.poll@kiosk/app.py:13
        kiosk/app.py:13:11: threading.Thread() starts app.poll
        kiosk/app.py:12:9: step() runs app.step
      kiosk/app.py:9:11: label.config() updates the screen from app.poll@kiosk/app.py:13
        kiosk/app.py:13:11: threading.Thread() starts app.poll
        kiosk/app.py:12:9: step() runs app.step

    Hand these to the main thread:
      kiosk/app.py:12:9: step()

    2 violations, which 1 handoff would cure.

    """)
}

test "a waits line that fits no call is listed as never applied" with scenarios {
  expect_scale_report("waits socket.socket.recv", scale_loop, """
    Functions and their threads:
      kiosk/app.py:4: app.step: app.poll@kiosk/app.py:11
      kiosk/app.py:8: app.poll: app.poll@kiosk/app.py:11

    Violations:
      kiosk/app.py:6:11: label.config() updates the screen from app.poll@kiosk/app.py:11
        kiosk/app.py:11:11: threading.Thread() starts app.poll
        kiosk/app.py:10:9: step() runs app.step
      kiosk/app.py:7:11: label.config() updates the screen from app.poll@kiosk/app.py:11
        kiosk/app.py:11:11: threading.Thread() starts app.poll
        kiosk/app.py:10:9: step() runs app.step

    Hand these to the main thread:
      kiosk/app.py:10:9: step()

    Declarations that were never applied:
      line 3: waits socket.socket.recv

    2 violations, which 1 handoff would cure.

    """)
}

test "a waits line can't name an argument" with scenarios {
  expect_refusal(
    "waits *.recv\nwaits serial.Serial.read 1\n",
    scale_setup,
    "calls:2: waits takes just one name, which can't end with =",
  )
}
