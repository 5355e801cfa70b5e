#!/usr/bin/env python3
"""Runs the built server on real sockets: the demo, the largest design, a flood, corrections and a kill.

To try other sizes by hand, set GAMES, TOUCHES for each puzzle of the flooded game, and MISFIRES
for each puzzle of the game that's corrected and the one that staff leave open.
"""
import concurrent.futures
import os
import pathlib
import socket
import subprocess
import threading
import time

PORT = int(os.environ["PORT"])
GAMES = int(os.environ.get("GAMES", 30))
TOUCHES = int(os.environ.get("TOUCHES", 200))
MISFIRES = int(os.environ.get("MISFIRES", 100))
TOKEN, KEY = os.urandom(16).hex(), os.urandom(16).hex()
ENV = dict(os.environ, CONSOLE_TOKENS=f"ann:{TOKEN}", TOKEN=TOKEN, PROP_KEY=KEY, BACKUP_SENT="none")
PUZZLES = [f"p{n}" for n in range(100)]


def start_server():
    address = f"127.0.0.1:{PORT}"
    command = [os.environ["PROGRAM"], "--listen", address, "--props", address]
    server = subprocess.Popen(command, env=ENV, stdout=subprocess.PIPE, text=True)
    assert server.stdout.readline().startswith("listening")
    return server


class Console:
    def __init__(self):
        self.stream = socket.create_connection(("127.0.0.1", PORT), timeout=120).makefile("rw")
        self.ask(f"AUTH {TOKEN}")

    def ask(self, request):
        print(request, file=self.stream, flush=True)
        reply = self.stream.readline().strip()
        assert reply.startswith("OK"), reply
        return reply

    def tables(self, request):
        """Returns the answer's sections, each as rows of words, without its header."""
        began = time.monotonic()
        text = "".join(self.stream.readline() for _ in range(int(self.ask(request).split()[1])))
        print(f"{request}: {time.monotonic() - began:.2f} s")
        return [[line.split() for line in part.splitlines()[1:]] for part in text.split("\n\n")]


def send_events(room, events):
    """Sends (puzzle, signal, id, time) events 200 at once, repeating any that aren't answered."""
    with socket.socket(type=socket.SOCK_DGRAM) as props:
        props.settimeout(0.5)
        for first in range(0, len(events), 200):
            waiting = {event[2]: event for event in events[first:first + 200]}
            deadline = time.monotonic() + 60
            while waiting:
                assert time.monotonic() < deadline, "events went unanswered"
                for puzzle, signal, event_id, at in waiting.values():
                    line = f"{KEY} {room} {puzzle} {signal} {event_id} {age(at)}"
                    props.sendto(line.encode(), ("127.0.0.1", PORT))
                try:
                    while waiting:
                        reply = props.recv(512).decode().split()
                        assert reply[0] == "OK", reply
                        waiting.pop(reply[1], None)
                except TimeoutError:
                    pass


def age(at):
    return f"{round(1000 * (time.monotonic() - at))}ms"


def largest_design(room):
    """A chain of a hundred puzzles, each of which repeats its route to fill the longest line."""
    lines = [f"DESIGN {room} 24h", "p0"]
    for before, name in zip(PUZZLES, PUZZLES[1:]):
        repeats = (4096 - len(f"{name} needs {before}")) // len(f" or {before}")
        lines.append(f"{name} needs {before}" + f" or {before}" * repeats)
    return "\n".join(lines + ["."])


def check_demo():
    demo = pathlib.Path(__file__).resolve().parent.parent / "demo" / "play.py"
    report = subprocess.run([demo, str(PORT)], env=ENV, check=True, capture_output=True, text=True)
    assert report.stdout.startswith("Version 1, 12 games, 11 escaped, 1 out-of-time\n")
    assert "\nsafe          4  portrait\n" in report.stdout


def flood_one_game(console):
    console.ask(largest_design("flood"))
    began = time.monotonic()
    console.ask("AGO 20h START flood Busy")
    events = [(p, "touch", f"{p}-{n}", began - 3600 - n) for n in range(TOUCHES) for p in PUZZLES]
    send_events("flood", events)
    print(f"{len(events)} events: {time.monotonic() - began:.2f} s")
    send_events("flood", events[:1000])


def play_many_games(console):
    """Each team touches and solves all but the last two puzzles, in order, and then staff reset the room."""
    console.ask(largest_design("hall"))
    for game in range(GAMES):
        start = time.monotonic() - 800 * (GAMES - game)
        console.ask(f"AGO {age(start)} START hall Team {game}")
        events = [(p, "solved", f"{p}-{game}", start + 7 * n + 7) for n, p in enumerate(PUZZLES[:98])]
        events += [(p, "touch", f"t-{p}-{game}", start + 7 * n + 4) for n, p in enumerate(PUZZLES[:98])]
        events.append(("p0", "reset", f"reset-{game}", start + 720))
        events.append(("p98", "solved", f"staff-{game}", start + 750))
        send_events("hall", events[::-1])


def correct_a_long_log(console):
    """A stray reset stops a game, and then every prop but the exit keeps saying that it's solved."""
    console.ask(largest_design("attic"))
    start = time.monotonic() - 25 * 3600
    console.ask(f"AGO {age(start)} START attic Unlucky")
    events = [(p, "solved", f"{p}-{n}", start + 120 + n) for n in range(MISFIRES) for p in PUZZLES[:99]]
    send_events("attic", [("p0", "reset", "stray", start + 60)] + events)

    [log] = console.tables("LOG attic")
    assert [row[3] for row in log] == ["-", "-"] + ["staff"] * len(events)
    began = time.monotonic()
    assert console.ask(f"STRIKE attic {log[1][0]}") == "OK game 1 out-of-time 1440:00"
    print(f"STRIKE attic: {time.monotonic() - began:.2f} s")
    assert console.ask("VOID attic 1") == "OK game 1 void 1440:00"


def resume_with_puzzles_left_open(console):
    """In one stop, every prop keeps saying that it's solved, and every other one is then reset."""
    console.ask(largest_design("shed"))
    start = time.monotonic() - 25 * 3600
    console.ask(f"AGO {age(start)} START shed Jammed")
    console.ask(f"AGO {age(start + 60)} STOP shed")
    events = [(p, "solved", f"{p}-{n}", start + 120 + n) for n in range(MISFIRES) for p in PUZZLES]
    send_events("shed", events + [(p, "reset", p, start + 24 * 3600) for p in PUZZLES[::2]])

    began = time.monotonic()
    assert console.ask("RESUME shed") == "OK game 1 playing 1:00"
    print(f"RESUME shed: {time.monotonic() - began:.2f} s")
    _, puzzles, stretches, _ = console.tables("GAME shed")
    assert [row[7] for row in puzzles] == ["unfinished", "skipped"] * 49 + ["unfinished", "locked"]
    assert stretches[0] == ["0:00", "1:00", "p0", "(bottleneck)"]
    assert [row[2] for row in puzzles[1:99:2]] == ["1:00"] * 49


def check_corrections(console):
    [log] = console.tables("LOG attic")
    assert [row[3] for row in log] == ["-", "struck"] + ["-"] * (99 * MISFIRES)
    assert console.ask(f"RESTORE attic {log[1][0]}") == "OK game 1 void 1:00"
    assert console.ask("UNVOID attic 1") == "OK game 1 stopped 1:00"
    assert [row[4:] for row in console.tables("LOG flood")[0]] == [["START", "Busy"]]


def check_report_while_props_send(console):
    waits, is_done = [], threading.Event()

    def keep_sending():
        while not is_done.wait(0.01):
            began = time.monotonic()
            send_events("cellar", [("door", "touch", f"live-{len(waits)}", began)])
            waits.append(time.monotonic() - began)

    sender = concurrent.futures.ThreadPoolExecutor().submit(keep_sending)
    try:
        puzzles = console.tables("REPORT hall")[1]
        touched = console.tables("GAME flood")[1]
        assert len(console.tables("GAMES hall")[0]) == min(GAMES, 50)
    finally:
        is_done.set()
        sender.result()

    print(f"a prop's longest wait: {max(waits, default=0):.3f} s")
    games = str(GAMES)
    expected = [[games, "0", "0", "0", "0"]] * 98 + [["0", "0", games, "0", "0"], ["0"] * 4 + [games]]
    assert [row[3:8] for row in puzzles] == expected
    assert [row[5] for row in touched] == [str(TOUCHES)] * 100
    assert [row[2] for row in puzzles] == ["0:03"] * 98 + ["-"] * 2

    # Only the flooded game's first puzzle is solvable, so the touches of the others are early.
    assert [row[4] != "-" for row in touched] == [True] + [False] * 99


server = start_server()
try:
    check_demo()
    flood_one_game(Console())
    play_many_games(Console())
    correct_a_long_log(Console())
    resume_with_puzzles_left_open(Console())
    server.kill()
    server.wait()

    server = start_server()
    check_report_while_props_send(Console())
    check_corrections(Console())
    server.terminate()
    assert server.wait(20) == 0
finally:
    server.kill()
