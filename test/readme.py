#!/usr/bin/env python3
"""Runs the example in README.md on the built server, which has to reply as shown."""
import re
from pathlib import Path

from server import connect, running_server


def without_time(row):
    return re.sub(r"sealed=\S+", "sealed=", row)


readme = (Path(__file__).parent.parent / "README.md").read_text(encoding="utf-8")
section = readme.split("\n## From import to seal\n")[1].split("\n## ")[0]
example = [line.removeprefix("    ") for line in section.splitlines() if line.startswith("    ")]
assert "OK sealed" in example

with running_server(), connect(timeout=30) as client:
    replies = client.makefile(encoding="utf-8")
    for line in example:
        if line.startswith("> "):
            client.sendall(f"{line.removeprefix('> ')}\n".encode())
        else:
            row = replies.readline().rstrip("\n")
            assert without_time(row) == without_time(line), (row, line)
