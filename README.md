# Two Threads, One Core

An emulator of a core that two hardware threads share. It measures how fetch policies and queue
limits let a background job slow an urgent one.
