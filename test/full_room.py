#!/usr/bin/env python3
"""Runs the built daemon with the largest room, over real sockets, and freezes and kills it."""
import json
import os
import pathlib
import resource
import signal
import socket
import subprocess
import time

PROGRAM = os.environ["PROGRAM"]
STUDENTS = [f"{number:064}" for number in range(2000)]
SECTIONS = [{"name": f"s{n}", "minutes": 1440, "questions": 1000} for n in range(20)]
CHOICE = "x" * 256
daemons = []


def run(*words):
    return subprocess.run([PROGRAM, *words], capture_output=True, text=True, timeout=60)


def supervise(*words):
    outcome = run(*words)
    assert outcome.returncode == 0, outcome.stderr
    return outcome.stdout


def start_daemon(*options):
    with open("daemon.log", "w") as log:
        daemons.append(subprocess.Popen([PROGRAM, "serve", *options], stderr=log))
    for _ in range(300):
        with open("daemon.log") as log:
            if log.read().count("ready for") == 2:
                return daemons[-1]
        time.sleep(0.1)
    raise AssertionError("the daemon didn't start")


def start_exam(name, students):
    with open("exam.json", "w") as file:
        json.dump({"name": name, "sections": SECTIONS, "students": students}, file)
    codes = dict(line.split() for line in supervise("load", "exam.json").splitlines())
    supervise("start")
    return codes


class Terminal:
    def __init__(self, student, code, name="pc"):
        self.socket = socket.socket(socket.AF_UNIX)
        self.socket.connect("terminals.sock")
        self.socket.settimeout(60)
        self.replies = self.socket.makefile()
        self.send(f"SIGNIN {student} {code} {name}")

    def send(self, line):
        self.socket.sendall(f"{line}\n".encode())

    def hear(self):
        return self.replies.readline().strip()

    def hang_up(self):
        self.replies.close()
        self.socket.close()


def seat_everyone(codes):
    terminals = [Terminal(student, code) for student, code in codes.items()]
    for terminal in terminals:
        assert terminal.hear().startswith("OK section s0 ")
    return terminals


def full_room_survives_a_kill():
    daemon = start_daemon()
    assert run("serve").returncode == 3, "a second daemon has to refuse the same data"
    codes = start_exam("large", STUDENTS)
    terminals = seat_everyone(codes)
    questions = range(996, 1001)
    for question in questions:
        for terminal in terminals:
            terminal.send(f"ANSWER s0 {question} {CHOICE}")
        for terminal in terminals:
            assert terminal.hear().startswith("OK section s0 ")

    reason = "x" * 100_000
    declared = supervise("declare", *STUDENTS, "--from", "0:00:00", "--reason", reason)
    assert declared == "declared outage 1\n"
    slip = f"{STUDENTS[-1]} s0 1000 {CHOICE.upper()}"
    assert supervise("enter", *slip.split()) == f"entered {slip}\n"

    daemon.kill()
    daemon.wait()
    terminals.clear()
    daemon = start_daemon("--allowance", "1s")
    terminals = seat_everyone(codes)
    expected = [f"{student} s0 {n} {CHOICE}" for student in STUDENTS for n in questions]
    assert supervise("answers").splitlines() == expected[:-1] + [slip]
    assert CHOICE.upper() in supervise("report", STUDENTS[-1])
    report = supervise("report")
    assert "allowance 0:10:00" in report, "an exam has to keep its policy"
    assert "room-outage" in report
    _, start, end, _, students, why = report.splitlines()[-1].split()
    assert (start, end, students.split(","), why) == ("0:00:00", "now", STUDENTS, reason)
    assert supervise("lift", "1") == "lifted outage 1\n"
    supervise("end")
    assert supervise("report").count("finished") == len(STUDENTS)
    daemon.terminate()
    assert daemon.wait(20) == 0


def a_freeze_is_restored():
    daemon = start_daemon("--silence", "2s", "--allowance", "0s")
    [terminal] = seat_everyone(start_exam("small", ["asha"]))
    daemon.send_signal(signal.SIGSTOP)
    time.sleep(4)
    daemon.send_signal(signal.SIGCONT)
    terminal.send("CHECKIN")
    assert terminal.hear() == "OK section s0 86400"
    supervise("end")
    daemon.terminate()
    assert daemon.wait(20) == 0


def answer_everywhere(codes, name, choice):
    terminals = [Terminal(student, code, name) for student, code in codes.items()]
    for terminal in terminals:
        terminal.send(f"ANSWER s0 1 {choice}")
    return terminals


def the_last_connection_wins_after_a_stall(daemon, size, hangs_up):
    codes = start_exam(f"stall-{size}-{hangs_up}", STUDENTS[:size])
    seat_everyone(codes)
    daemon.send_signal(signal.SIGSTOP)
    earlier = answer_everywhere(codes, "pc-old", "OLD")
    if hangs_up:
        for terminal in earlier:
            terminal.hang_up()
    later = answer_everywhere(codes, "pc-new", "NEW")
    time.sleep(1)
    daemon.send_signal(signal.SIGCONT)
    for terminal in later:
        assert terminal.hear().startswith("OK ") and terminal.hear().startswith("OK ")
    time.sleep(1)
    for terminal in later:
        terminal.send("CHECKIN")
    for terminal in later:
        assert terminal.hear().startswith("OK ")
    assert supervise("answers").splitlines() == [f"{student} s0 1 NEW" for student in codes]
    for student in STUDENTS[:200]:
        assert "last terminal pc-new" in supervise("report", student)
    supervise("end")


def has_socket(process):
    files = pathlib.Path(f"/proc/{process.pid}/fd").iterdir()
    return any(int(file.name) > 2 and file.is_socket() for file in files)


def start_entering(choice):
    commands = [
        subprocess.Popen([PROGRAM, "enter", "a", "s0", f"{n}", choice], stdout=subprocess.DEVNULL)
        for n in range(1, 8)
    ]
    deadline = time.monotonic() + 30
    while not all(has_socket(command) for command in commands):
        assert time.monotonic() < deadline, "a command didn't connect"
        time.sleep(0.1)
    time.sleep(1)
    return commands


def the_last_entry_wins_after_a_stall(daemon, is_killed):
    seat_everyone(start_exam(f"slips-{is_killed}", ["a"]))
    daemon.send_signal(signal.SIGSTOP)
    earlier = start_entering("OLD")
    if is_killed:
        for command in earlier:
            command.kill()
    later = start_entering("NEW")
    daemon.send_signal(signal.SIGCONT)
    assert [command.wait(60) for command in earlier] == [-signal.SIGKILL if is_killed else 0] * 7
    assert [command.wait(60) for command in later] == [0] * 7
    assert supervise("answers").splitlines() == [f"a s0 {n} NEW" for n in range(1, 8)]
    supervise("end")


def a_terminal_that_reads_nothing_holds_nobody_up():
    codes = start_exam("deaf", ["a"])
    [deaf] = seat_everyone(codes)
    deaf.send("\n".join(["CHECKIN"] * 5000))
    began = time.monotonic()
    supervise("enter", "a", "s0", "1", "A")
    seat_everyone(codes)
    assert time.monotonic() - began < 30


def stalls_keep_the_order():
    daemon = start_daemon("--data", "stalls")
    for gives_up in [True, False]:
        for size in [200, len(STUDENTS)]:
            the_last_connection_wins_after_a_stall(daemon, size, gives_up)
        the_last_entry_wins_after_a_stall(daemon, gives_up)
    a_terminal_that_reads_nothing_holds_nobody_up()


_, most_files = resource.getrlimit(resource.RLIMIT_NOFILE)
resource.setrlimit(resource.RLIMIT_NOFILE, (most_files, most_files))
try:
    full_room_survives_a_kill()
    a_freeze_is_restored()
    stalls_keep_the_order()
finally:
    for started in daemons:
        started.kill()
        started.wait()
