thread     threading.Thread  target 2
handoff    *.after           2
main-only  tkinter.*.*
