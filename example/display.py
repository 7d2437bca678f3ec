import tkinter as tk


class Gauge(tk.Label):
    def show(self, height):
        self.config(text=f"{height} cm")
        self["fg"] = "red" if height > 30 else "blue"

    def say_goodbye(self):
        self.config(text="The tank is off")
