#!/usr/bin/env python3
"""Runs README.md's example on the built server, and compares what it prints with the `#` lines."""
import os
import pathlib
import re
import subprocess

project = pathlib.Path(__file__).resolve().parent.parent
example = "".join(re.findall(r"```bash\n(.*?)```", (project / "README.md").read_text(), re.DOTALL))
example = example.replace("stet build\n", "").replace("tmp/main", '"$PROGRAM"')
example = example.replace("7400", os.environ["PORT"])
expected = "".join(line[2:] + "\n" for line in example.splitlines() if line.startswith("#"))


def without_dates_and_seconds(text):
    return re.sub(r":\d\d\b", ":ss", re.sub(r"\d{4}-\S+Z", "DATE", text))


# The server is stopped even if the example fails. Its data goes in this script's own folder.
script = f"set -e; trap 'kill $! 2>/dev/null || true; wait' EXIT; trap exit TERM\n{example}"
env = dict(os.environ, TMPDIR=os.getcwd())
command = ["timeout", "60", "bash", "-c", script]
printed = subprocess.run(command, cwd=project, env=env, stdout=subprocess.PIPE, text=True, check=True).stdout
assert without_dates_and_seconds(printed) == without_dates_and_seconds(expected), printed
