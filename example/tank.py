import threading
import serial
from display import Gauge


def watch(on_wave):
    for line in serial.Serial("COM3"):
        on_wave(int(line))
    gauge.after(0, gauge.say_goodbye)


gauge = Gauge()
gauge.show(0)
gauge.pack()
threading.Thread(target=watch, args=(gauge.show,)).start()
gauge.mainloop()
