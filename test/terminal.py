"""Runs the built program, $PROGRAM, on a pseudo-terminal."""
import fcntl
import os
import pty
import select
import struct
import subprocess
import termios

from keys import ESCAPE, REDRAW


class Terminal:
    def __init__(self, *arguments):
        self.keyboard, screen = pty.openpty()
        fcntl.ioctl(screen, termios.TIOCSWINSZ, struct.pack("4H", 24, 80, 0, 0))
        command = [os.environ["PROGRAM"], *arguments]
        self.program = subprocess.Popen(command, stdin=screen, stdout=screen)
        os.close(screen)
        self.wait_for("Interviews")

    def read(self):
        if not select.select([self.keyboard], [], [], 60)[0]:
            self.program.kill()
            raise TimeoutError("the program stopped drawing")
        return os.read(self.keyboard, 65536)

    def wait_for(self, expected):
        drawn = b""
        while expected.encode() not in drawn:
            drawn += self.read()

    def press(self, keys, expected):
        """Types the keys, and waits for the text to be drawn."""
        # Only changed cells are sent, so this asks for the whole screen.
        os.write(self.keyboard, (keys + REDRAW).encode())
        self.wait_for(expected)

    def suspend(self):
        """Presses Esc by itself, since with a key right behind it, it would be read as Alt."""
        os.write(self.keyboard, ESCAPE.encode())
        self.wait_for("suspended")

    def quit(self):
        os.write(self.keyboard, b"q")
        try:
            while self.read():
                pass
        except OSError:
            pass  # On Linux, this is how a read says that the program has closed the terminal.
        assert self.program.wait(10) == 0
