"""Runs the built program, $PROGRAM, on a pseudo-terminal. The scripts beside this file share it."""
import atexit
import fcntl
import os
import pty
import select
import struct
import subprocess
import termios
import time


class Program:
    def __init__(self, *arguments, launcher=()):
        self.keyboard, terminal = pty.openpty()
        fcntl.ioctl(terminal, termios.TIOCSWINSZ, struct.pack("4H", 24, 80, 0, 0))
        command = [*launcher, os.environ["PROGRAM"], *arguments]
        self.process = subprocess.Popen(command, stdin=terminal, stdout=terminal)
        atexit.register(self.process.kill)
        os.close(terminal)
        self.output = b""
        self.wait_for("READY")

    def read(self, seconds):
        """Takes what it has drawn, and returns False once it has closed the terminal."""
        if not select.select([self.keyboard], [], [], seconds)[0]:
            return True
        try:
            chunk = os.read(self.keyboard, 1 << 16)
        except OSError:
            return False  # This is how Linux reports it.
        self.output += chunk
        return bool(chunk)

    def wait_for(self, word):
        deadline = time.monotonic() + 30
        while word.encode() not in self.output:
            assert self.read(0.1) and time.monotonic() < deadline, (word, self.output[-2000:])

    def press(self, keys):
        self.output = b""
        os.write(self.keyboard, keys.encode())

    def quit(self):
        self.press("\x11")
        deadline = time.monotonic() + 30
        while self.read(0.1):
            assert time.monotonic() < deadline, "it didn't quit"
        assert self.process.wait() == 0
