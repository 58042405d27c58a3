#!/usr/bin/env python3
"""Holds $PROGRAM up with write leases and slow syncs, which the simulator can't interrupt."""
import fcntl
import os
import signal
import subprocess
import sys
import tempfile
import time
from concurrent.futures import ThreadPoolExecutor
from contextlib import contextmanager
from pathlib import Path

FILES = "scans.log list.txt instructions.txt kept/scans.log kept/list.txt kept/refused.txt".split()
WITHDRAWN = "STOP: loadwatch isn't following this truck.\n"
DONE = "DONE: the trailer matches the list.\n"
RELOAD = "1. RELOAD C\n"
FOUR_MOVES = """\
1. UNLOAD C and SET ASIDE to reload
2. UNLOAD B and SET ASIDE to stay behind
3. FETCH D and load it
4. RELOAD C
"""


class Bay:
    """A truck's folder, whose instructions say DONE for A, B and C."""

    def __init__(self):
        self.path = Path(tempfile.mkdtemp(dir="."))
        self.save("LIST 1/A/B/C/END 1")
        self.scan("LOAD A/LOAD B/LOAD C")
        self.run_once()
        (self.path / "kept/refused.txt").touch()

    def save(self, lines):
        (self.path / "list.txt").write_text(lines.replace("/", "\n") + "\n")

    def scan(self, lines):
        with open(self.path / "scans.log", "a") as log:
            log.write(lines.replace("/", "\n") + "\n")

    def change_other_than(self, name):
        """Makes DONE untrue without touching that file, and returns the right moves."""
        if name == "scans.log":
            self.save("LIST 2/A/D/C/END 2")
            return FOUR_MOVES
        self.scan("UNLOAD C")
        return RELOAD

    def orders(self):
        """The instructions below their heading, or None if they're gone."""
        try:
            with open(os.open(self.path / "instructions.txt", os.O_NONBLOCK)) as file:
                return file.read().split("\n\n")[-1]
        except FileNotFoundError:
            return None
        except BlockingIOError:
            return "the leased file"

    def expect(self, seconds, *allowed):
        deadline = time.monotonic() + seconds
        while (orders := self.orders()) not in allowed:
            assert time.monotonic() < deadline, f"expected {allowed}, but got {orders!r}"
            time.sleep(0.02)

    def run_once(self):
        subprocess.run([os.environ["PROGRAM"], self.path, "--once"], check=True, timeout=60)

    @contextmanager
    def running(self, *options, sync_seconds=0):
        command = [os.environ["PROGRAM"], self.path, *options]
        if sync_seconds:
            delay = f"inject=fsync:delay_enter={int(sync_seconds * 1e6)}"
            command = ["strace", "-Dfqq", "-o/dev/null", "-efsync", "-e", delay, *command]
        process = subprocess.Popen(command, stderr=subprocess.DEVNULL)
        try:
            time.sleep(1)
            yield process
        finally:
            process.kill()
            process.wait()

    def lease(self, name):
        """Returns the file with a write lease on it, which lasts until it's closed."""
        file = open(self.path / name)
        for _ in range(5000):
            try:
                fcntl.fcntl(file, fcntl.F_SETLEASE, fcntl.F_WRLCK)
                return file
            except BlockingIOError:  # The watcher has it open just now.
                time.sleep(0.001)
        raise AssertionError(f"couldn't lease {name}")


def give_up_when_asked(leased, delay_seconds):
    deadline = time.monotonic() + 6
    while fcntl.fcntl(leased, fcntl.F_GETLEASE) == fcntl.F_WRLCK and time.monotonic() < deadline:
        time.sleep(0.005)
    time.sleep(delay_seconds)
    fcntl.fcntl(leased, fcntl.F_SETLEASE, fcntl.F_UNLCK)


def expect_stop_at_exit(bay, process):
    process.terminate()

    # It sends itself the signal, and exits with 143 if strace holds that up. To a shell they're one.
    assert process.wait(30) in (-signal.SIGTERM, 143), f"it exited with {process.returncode}"
    bay.expect(0, WITHDRAWN, None)


def kept_lease(bay, name):
    with bay.running():
        with bay.lease(name):
            moves = bay.change_other_than(name)
            bay.expect(5, WITHDRAWN, None)
        bay.expect(3, moves)


def signal_under_lease(bay, name):
    with bay.running() as watcher, bay.lease(name):
        bay.change_other_than(name)
        time.sleep(1)
        expect_stop_at_exit(bay, watcher)


def signal_under_slow_syncs(bay, after_seconds):
    with bay.running(sync_seconds=6) as watcher:
        bay.scan("UNLOAD C")
        time.sleep(after_seconds)
        expect_stop_at_exit(bay, watcher)


def prompt_lease(bay, name):
    with bay.running(), bay.lease(name) as leased:
        moves = bay.change_other_than(name)
        give_up_when_asked(leased, 0.1)
        for _ in range(200):
            bay.expect(0, DONE, moves)
            time.sleep(0.005)
        bay.expect(3, moves)


def leases_that_add_up(bay, seconds_each):
    with bay.running(), ThreadPoolExecutor(len(FILES)) as holders:
        leases = [bay.lease(name) for name in FILES if name != "instructions.txt"]
        (bay.path / "draft").write_text("LIST 2\nA\nD\nC\nEND 2\n")
        leases.append(bay.lease("draft"))
        (bay.path / "draft").rename(bay.path / "list.txt")
        for leased in leases:
            holders.submit(give_up_when_asked, leased, seconds_each)
        bay.expect(5, WITHDRAWN, None, FOUR_MOVES)


def lease_between_a_read_and_a_save(bay, name):
    # The watcher reads the instructions just after it has kept the scan, and then syncs twice.
    with bay.running(sync_seconds=0.4):
        bay.scan("UNLOAD C")
        time.sleep(1.3)
        with bay.lease(name):
            bay.expect(3.7, WITHDRAWN, None, RELOAD)


def departure_under_lease(bay, name):
    bay.save("LIST 2/A/END 2")
    bay.scan("SEAL S7/DEPART S7")
    with bay.lease(name) as leased, bay.running():
        bay.expect(4, WITHDRAWN, None)
        leased.close()
        bay.expect(3, "GONE: the truck left without matching revision 2.\n")
        assert "Note" not in (bay.path / "manifest.txt").read_text()


def lease_after_departure(bay, name):
    bay.scan("SEAL S7/DEPART S7")
    bay.run_once()
    with bay.running():
        with bay.lease(name):
            bay.change_other_than(name)
            bay.expect(5, WITHDRAWN, None)
        bay.expect(3, "GONE: the truck left matching revision 1.\n")


def once_under_lease(bay, is_stopped):
    moves = bay.change_other_than("scans.log")
    with bay.lease("scans.log") as leased, bay.running("--once") as run:
        time.sleep(2)
        if is_stopped:
            return expect_stop_at_exit(bay, run)
        leased.close()
        assert run.wait(30) == 0
        bay.expect(0, moves)


SCENES = [
    *[(play, name) for play in [kept_lease, signal_under_lease, prompt_lease] for name in FILES],
    *[(lease_after_departure, name) for name in ["list.txt", "manifest.txt", "kept/shipment.json"]],
    *[(once_under_lease, is_stopped) for is_stopped in [False, True]],
    (leases_that_add_up, 1.1),
    (departure_under_lease, "list.txt"),
]

if subprocess.run("strace true", shell=True, capture_output=True).returncode == 0:
    # The signal comes during the sync at the start, or either of the first save's two.
    SCENES[:0] = [(signal_under_slow_syncs, seconds) for seconds in [0, 7, 13]]
    SCENES.append((lease_between_a_read_and_a_save, "instructions.txt"))
else:
    Path(os.environ["SKIP_FILE"]).write_text("the scenes with slow syncs need strace")


def passes(scene):
    play, argument = scene
    try:
        play(Bay(), argument)
        return True
    except AssertionError as failure:
        sys.stdout.write(f"{play.__name__}({argument}): {failure}\n")
        return False


signal.signal(signal.SIGIO, signal.SIG_IGN)  # That's how Linux asks for a lease back.
with ThreadPoolExecutor(8) as pool:
    sys.exit(not all(list(pool.map(passes, SCENES))))
