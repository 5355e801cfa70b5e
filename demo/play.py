#!/usr/bin/env python3
"""Tells a running server about twelve made-up games in the cellar, and prints its report.

Usage: TOKEN=... PROP_KEY=... demo/play.py PORT
"""
import os
import pathlib
import random
import socket
import sys

address = ("127.0.0.1", int(sys.argv[1]))
console = socket.create_connection(address).makefile("rw")
props = socket.socket(type=socket.SOCK_DGRAM)
props.settimeout(1)
dice = random.Random(7)


def ask(request):
    print(request, file=console, flush=True)
    reply = console.readline().strip()
    if not reply.startswith("OK"):
        sys.exit(f"the server said: {reply}")
    return reply


def send_event(puzzle, signal, age):
    """Does what a prop does, and repeats the event with one id until there's a reply."""
    event_id = os.urandom(6).hex()
    for waited in range(10):
        line = f"{os.environ['PROP_KEY']} cellar {puzzle} {signal} {event_id} {age + waited}s"
        props.sendto(line.encode(), address)
        try:
            while (reply := props.recv(512).decode().split())[1] != event_id:
                pass  # It answers an earlier event.
        except TimeoutError:
            continue
        if reply[0] == "OK":
            return
        sys.exit(f"the server said: {' '.join(reply)}")
    sys.exit("the server doesn't answer")


def made_up_game():
    """Returns the minute of each solution, and the hints."""
    solved = {"diary": dice.uniform(2, 8), "portrait": dice.uniform(6, 32)}
    solved["clock"] = solved["diary"] + dice.uniform(3, 9)
    solved["safe"] = max(solved["clock"], solved["portrait"]) + dice.uniform(5, 40)
    solved["vent"] = solved["portrait"] + dice.uniform(10, 45)
    if dice.random() < 0.3:  # The safe's code can be guessed from the clock alone.
        solved["safe"] = solved["clock"] + 1
    solved["door"] = min(solved["safe"], max(solved["vent"], solved["clock"])) + dice.uniform(6, 18)
    hints = [(15, "portrait", "Look around"), (22, "portrait", "Lift the frame")]
    return solved, [hint for hint in hints if hint[0] < min(solved[hint[1]], solved["door"])]


ask(f"AUTH {os.environ['TOKEN']}")
version = ask((pathlib.Path(__file__).parent / "cellar.txt").read_text().strip()).split()[-1]
for team in range(1, 13):
    def age(minute):
        return round(60 * ((13 - team) * 90 - minute))

    ask(f"AGO {age(0)}s START cellar@{version} Team {team}")
    solved, hints = made_up_game()
    for puzzle, minute in solved.items():
        if minute < min(solved["door"] + 1, 60):
            send_event(puzzle, "touch", age(minute * dice.uniform(0.5, 1)))
            send_event(puzzle, "solved", age(minute))
        send_event(puzzle, "solved", age(70))  # Staff try each prop, and then reset it.
        send_event(puzzle, "reset", age(71))
    for minute, puzzle, text in hints:
        ask(f"AGO {age(minute)}s HINT cellar {puzzle} {text}")

for _ in range(int(ask("REPORT cellar").split()[1])):
    print(console.readline(), end="")
