#!/usr/bin/env python3
"""Pipes input to the built server and closes only the sending side, which a scene can't do.

The test runner sets PROGRAM and PORT.
"""
import socket

from server import TOKEN, connect, running_server

UNFINISHED = "ERR syntax the last line had no newline, and wasn't run"


def pipe(requests):
    """Signs in, sends the bytes, and returns the rows that come before the server closes."""
    with connect(timeout=30) as client:
        client.sendall(f"LOGIN {TOKEN}\n".encode() + requests)
        client.shutdown(socket.SHUT_WR)
        hello, *rows = client.makefile(encoding="utf-8").read().splitlines()
    assert hello == "OK hello ana", hello
    return rows


def expect(requests, expected):
    rows = pipe(requests)
    assert rows == expected, (requests[-80:], rows[-3:])


def stock(part):
    return [row.split()[1] for row in pipe(f"STOCK {part}\n".encode())[:-1]]


def no_final_newline():
    first, second = (b"IMPORT %s NUT 5 2026-01-10 2026-06-10" % name for name in [b"A1", b"A2"])
    for ending, last_rows in [(second, [UNFINISHED]), (b"", []), (b"  ", [])]:
        expect(first + b"\n" + ending, ["OK imported"] + last_rows)
        assert stock("NUT") == ["A1"]
        expect(b"VOID A1\n", ["OK voided"])


def cut_at_every_byte():
    """Each request that was begun gets one reply, and just the finished ones are run."""
    lines = [
        (b"IMPORT B1 PIN 5 2026-01-10 2026-06-10\n", ["OK imported"], ["B1"]),
        (b" \t \r\n", [], []),
        (b"  IMPORT B2 PIN 5 2026-01-10 2026-06-10 \r\n", ["OK imported"], ["B2"]),
        ("发票\n".encode(), ["ERR unknown there is no such command"], []),
        (b"QUIT\n", ["OK bye"], []),
    ]
    sent, replies, imported = b"", [], []
    for line, reply, entries in lines:
        for begun in (line[:size] for size in range(len(line))):
            expect(sent + begun, replies + ([UNFINISHED] if begun.strip() else []))
            assert stock("PIN") == imported
            for entry in imported:
                expect(f"VOID {entry}\n".encode(), ["OK voided"])
        sent, replies, imported = sent + line, replies + reply, imported + entries
    expect(sent + b"nothing is read after QUIT", replies)


def longest_input():
    expect(b"STOCK X\n" * 5_000 + b"STOCK X".ljust(64 << 10), ["OK end"] * 5_000 + [UNFINISHED])


with running_server():
    no_final_newline()
    cut_at_every_byte()
    longest_input()
