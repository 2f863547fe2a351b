# Time clock punch drain

A TCP server that collects stored punches from time clocks exactly once, and closes a pay period only after every clock has confirmed delivery through the cutoff.
