#!/usr/bin/env python3
"""Starts the built program, $PROGRAM, on a year of a store's log, and checks what it learned."""
import fcntl
import os
import pty
import random
import re
import select
import struct
import subprocess
import termios
import time

# People come in waves and shop for 32 minutes on average. Four in five pay, at lanes to spare.
random.seed(1)
now = int(time.time())
start = now - 365 * 86400
events = [(start, f"lane {lane} open") for lane in range(1, 9)]
for second in range(start, now, 5):
    if random.random() < (0.3 if second // 7200 % 2 else 0.08):
        events.append((second, "enter"))
        paid = second + int(random.gammavariate(4, 8 * 60)) + 60
        if random.random() < 0.8 and paid < now:
            events.append((paid, f"lane {random.randint(1, 8)} sale 60s"))
# The largest head counts, as often as they can stand, teach it nothing.
events += [(second, "999 waiting") for second in range(start, now, 61)]
events.sort()
with open("store.log", "w") as log:
    for second, action in events:
        log.write(f"{time.strftime('%Y-%m-%dT%H:%M:%SZ', time.gmtime(second))} {action}\n")

keyboard, terminal = pty.openpty()
fcntl.ioctl(terminal, termios.TIOCSWINSZ, struct.pack("4H", 24, 80, 0, 0))
began = time.time()
program = subprocess.Popen([os.environ["PROGRAM"], "store.log"], stdin=terminal, stdout=terminal)
os.close(terminal)

try:
    screen = b""
    while b"quit" not in screen:
        assert select.select([keyboard], [], [], 300)[0], screen
        screen += os.read(keyboard, 65536)
    print(f"{len(events)} lines were read in {time.time() - began:.1f} s")

    os.write(keyboard, b"q")
    try:
        while os.read(keyboard, 65536):
            pass
    except OSError:
        pass  # On Linux, this is how a read says that the program has closed the terminal.
    assert program.wait() == 0
finally:
    program.kill()

learned = re.search(rb"(\d+) min a trip, (\d+)% pay \(learned\)", screen)
assert learned and 28 <= int(learned[1]) <= 36 and 76 <= int(learned[2]) <= 84, screen
# A space may be drawn by moving the cursor.
assert b"Counted 999 at" in re.sub(rb"\x1b\[\d+;\d+H", b" ", screen), screen
assert b"skipped" not in screen, screen
print(learned[0].decode())
