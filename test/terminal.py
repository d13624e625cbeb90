"""Runs the built program on a terminal of its own, for the scripts beside this file."""
import fcntl
import os
import pty
import struct
import subprocess
import termios


class Terminal:
    def __init__(self, results, grouping, columns, rows, cwd=None, env=None):
        """Starts the program, and waits for its first screen."""
        self.keyboard, terminal = pty.openpty()
        fcntl.ioctl(terminal, termios.TIOCSWINSZ, struct.pack("4H", rows, columns, 0, 0))
        self.program = subprocess.Popen(
            [os.environ["PROGRAM"], results, grouping],
            cwd=cwd,
            env=env,
            stdin=terminal,
            stdout=terminal,
            stderr=terminal,
            # As its controlling terminal, this one sends the program SIGHUP when it closes.
            start_new_session=True,
            preexec_fn=lambda: fcntl.ioctl(0, termios.TIOCSCTTY, 0),
        )
        os.close(terminal)
        self.read_until(b"quit")

    def press(self, keys):
        os.write(self.keyboard, keys)

    def read_until(self, text):
        output = b""
        while text not in output:
            output += os.read(self.keyboard, 65536)

    def read_rest(self):
        """Returns all that the program prints from now until it ends."""
        output = b""
        try:
            while more := os.read(self.keyboard, 65536):
                output += more
        except OSError:
            pass  # On Linux, this is how a read says that the program has closed the terminal.
        return output.decode()

    def close(self):
        """Closes the terminal, and returns the program's exit code."""
        os.close(self.keyboard)
        return self.program.wait(30)
