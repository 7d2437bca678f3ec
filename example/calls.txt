thread     threading.Thread  target
handoff    *.after           2
main-only  tkinter.*.*
