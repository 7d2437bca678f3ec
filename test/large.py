#!/usr/bin/env python3
"""Runs the built program, $PROGRAM, on about 50,000 lines: 200 sensor threads and a very deep chain.

Then it adds 1,000 classes in families 10 deep, whose methods a library calls, and then a listed wait that
every route leads to. Last, a second exhibit has a stack of mixins, a listed queue and its own thread start.
"""

import shutil
from pathlib import Path

import checker

SENSORS, STAGES, DEPTH = 200, 100, 5000
FAMILIES, GENERATIONS = 100, 10
DIAMONDS = 40


def chain(length, last_call):
    links = "".join(f"def f{at}(value):\n    f{at + 1}(value)\n" for at in range(length))
    start = "threading.Thread(target=f0, args=(1,))"
    return f"import threading, display\n{links}def f{length}(value):\n    {last_call}\n{start}\n"


def expect_violations(count, handoffs="1 handoff"):
    run = checker.run(timeout=60)
    assert run.returncode == 1, run.stderr
    assert run.stdout.endswith(f"{count:,} violations, which {handoffs} would cure.\n"), run.stdout[-500:]


kiosk = Path("kiosk")
kiosk.mkdir()
Path("calls").write_text("thread threading.Thread target\nmain-only pygame.display.*\n")
(kiosk / "display.py").write_text("import pygame\ndef show(value):\n    pygame.display.flip()\n")
(kiosk / "deep.py").write_text(chain(DEPTH, "display.show(value)"))
for number in range(SENSORS):
    (kiosk / f"sensor{number}.py").write_text(chain(STAGES, "display.show(value)"))

expect_violations(SENSORS + 1)

heirs = "".join(f"class C{at + 1}(C{at}, Saved):\n    def on_{at + 1}(self):\n        self.paint()\n" for at in range(GENERATIONS))
for number in range(FAMILIES):
    first = "class Saved: pass\nclass C0(serial.Reader):\n    def paint(self):\n        display.show(1)\n"
    (kiosk / f"family{number}.py").write_text(f"import serial, display\n{first}{heirs}")
with open("calls", "a") as calls:
    calls.write("background serial.Reader.on_*\n")
expect_violations(SENSORS + 1 + FAMILIES * GENERATIONS)

# Handing off step() would cure both its updates, until its read is listed.
step = "def step():\n    port.readline()\n    pygame.display.flip()\n    pygame.display.update()\n"
(kiosk / "display.py").write_text(f"import pygame, serial\nport = serial.Serial()\n{step}def show(value):\n    step()\n")
expect_violations(2 * (SENSORS + 1 + FAMILIES * GENERATIONS))
with open("calls", "a") as calls:
    calls.write("waits serial.Serial.readline\nwaits *.recv\n")
expect_violations(2 * (SENSORS + 1 + FAMILIES * GENERATIONS), "2 handoffs")

# Each thread is passed a queue, and draws the gauge in it by way of every mixin's super().
forward = "    def draw(self): super().draw()\n"
source = """\
import pygame, queue, serial, threading
def spawn(job, gauges): threading.Thread(target=job, args=(gauges,)).start()
def poll(gauges, take=lambda gauges: gauges.get()):
    with take(gauges) as gauge: gauge.draw()
class C0(serial.Serial):
    def draw(self): pygame.display.flip()
"""
for at in range(DIAMONDS):
    source += f"class A{at}(C{at}):\n{forward}class B{at}(C{at}):\n{forward}class C{at + 1}(A{at}, B{at}): pass\n"
    source += f"q{at} = queue.Queue()\nq{at}.put(C{at + 1}())\nspawn(poll, q{at})\n"
shutil.rmtree(kiosk)
kiosk.mkdir()
(kiosk / "app.py").write_text(source)
with open("calls", "a") as calls:
    calls.write("thread app.spawn 1\nhandoff queue.Queue.put_nowait\n")
expect_violations(DIAMONDS)
