#!/usr/bin/env python3
"""Pastes into the built program on a real terminal, which cuts lines as no simulated one does."""
import os
import pty
import select
import signal

TAGS = "heap 2000\n" + "alloc tag 1\n" * 2000
LONG_FREE = "free" + "".join(f" tag#{number}" for number in range(11, 711))
REFUSAL = "a line of 4,095 bytes or more may have been cut, so it wasn't run."
DROPPED = "The lines after it weren't run."


class Talk:
    """The program at a terminal. It's busy loading its trace until `load` is called."""

    def __enter__(self):
        os.mkfifo("trace")
        self.unread = b""
        self.pid, self.terminal = pty.fork()
        if self.pid == 0:
            signal.signal(signal.SIGINT, signal.SIG_DFL)
            os.execve(os.environ["PROGRAM"], ["heapsplit", "trace"], {"TERM": "xterm"})
        self.trace = open("trace", "w")
        return self

    def __exit__(self, *_):
        os.kill(self.pid, signal.SIGKILL)
        os.waitpid(self.pid, 0)
        os.close(self.terminal)
        os.remove("trace")

    def load(self):
        self.trace.write(TAGS)
        self.trace.close()
        self.read_to("heap>")

    def type(self, text):
        assert os.write(self.terminal, text.encode()) == len(text)

    def read_to(self, text):
        while text.encode() not in self.unread:
            has_output = select.select([self.terminal], [], [], 30)[0]
            assert has_output, f"expected {text!r} in {self.unread[-1000:]}"
            self.unread += os.read(self.terminal, 4096)
        before, _, self.unread = self.unread.partition(text.encode())
        return before.decode()

    def begin_long_answer(self):
        """The program can't finish printing this until `end_long_answer` reads it."""
        self.type("\x1b[200~" + "map\r" * 2000 + "help\x1b[201~\r")
        self.read_to("After step")

    def end_long_answer(self):
        self.read_to("starts a comment.")
        self.read_to("heap>")

    def expect_freed(self, count):
        self.type("why 1\r")
        self.read_to("Wanted: 1B, after step ")
        freed = int(self.read_to(".").replace(",", "")) - 2000
        assert freed == count, f"{freed} blocks were freed, and not {count}"


def while_loading(talk, text):
    talk.type(text)
    talk.load()


def while_answering(talk, text):
    talk.load()
    talk.begin_long_answer()
    talk.type(text)
    talk.end_long_answer()


def at_the_prompt(talk, text):
    talk.load()
    talk.type(text)


def check(paste, text, reply, freed):
    with Talk() as talk:
        paste(talk, text)
        talk.read_to(reply)
        talk.expect_freed(freed)


check(at_the_prompt, LONG_FREE + "\r", "in 1,300 blocks", 700)
for paste in while_loading, while_answering:
    check(paste, LONG_FREE + "\r", REFUSAL, 0)
    check(paste, LONG_FREE, REFUSAL, 0)
    check(paste, "free" + "tag#1".rjust(4090) + "\r", "in 1,999 blocks", 1)

for paste in while_loading, while_answering, at_the_prompt:
    check(paste, "free tag#1\rfree tag#2\rfree tag#3\r", "in 1,997 blocks", 3)
    check(paste, "free tag#1\rfree nope\rfree tag\r", DROPPED, 1)
    check(paste, "free tag#1\rfree nope\r" + "map\r" * 1500 + "free tag", DROPPED, 1)

check(while_loading, LONG_FREE + "\rfree tag\r", DROPPED, 0)

# Ctrl-C ends a wait at once, even behind more than the terminal can hold.
with Talk() as talk:
    talk.type(LONG_FREE + "\x03")
    signal.alarm(30)
    assert os.waitid(os.P_PID, talk.pid, os.WEXITED | os.WNOWAIT).si_status == signal.SIGINT
