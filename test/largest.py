#!/usr/bin/env python3
"""Runs the largest shipments and clearances on the built server, with many clerks at once.

The test runner sets PROGRAM and PORT. With --slow, it also runs the cases that take minutes.
"""
import sys
import time
from concurrent.futures import ThreadPoolExecutor

from server import TOKEN, connect, running_server

MAX_BATCHES, MAX_PARTS, MAX_SIZE = 500, 500, 100_000
MAX_ENTRIES, PAGE_SIZE = 500, 1_000


def name(prefix, number):
    """Returns a name of the greatest length."""
    return prefix + str(number).zfill(40 - len(prefix))


class Clerk:
    def __init__(self):
        self.socket = connect(timeout=120)
        self.replies = self.socket.makefile(encoding="utf-8")
        self.ask(f"LOGIN {TOKEN}")

    def ask(self, request, expected="OK"):
        self.socket.sendall(f"{request}\n".encode())
        rows = []
        for row in self.replies:
            rows.append(row.rstrip("\n"))
            if row.startswith(("OK", "ERR")):
                break
        assert rows and rows[-1].startswith(expected), (request[:80], rows[-1:])
        return rows


def ask_together(requests):
    def work(share):
        clerk = Clerk()
        for request in share:
            clerk.ask(request)

    with ThreadPoolExecutor(50) as pool:
        list(pool.map(work, [requests[i::50] for i in range(50)]))


def count(rows, kind):
    return sum(row.startswith(kind + " ") for row in rows)


def seal(clerk, shipment):
    started = time.monotonic()
    code = clerk.ask(f"MATCH {shipment}", "OK ready code=")[-1].split("=")[1]
    rows = clerk.ask(f"SEAL {shipment} {code}", "OK sealed")
    print(f"{shipment}: {len(rows)} rows matched and sealed in {time.monotonic() - started:.1f} s")
    return [row for row in rows if not row.startswith(("NEARING", "MORE"))]


def open_shipment(clerk, shipment, parts, batches):
    """Each batch has a product of its own, and needs one of every part."""
    recipe = " ".join(f"{part} 1" for part in parts)
    products = [name(shipment, i) for i in range(batches)]
    clerk.ask(f"OPEN {shipment} 2026-06-01")
    ask_together([f"RECIPE {product} 2026-01-01 {recipe}" for product in products])
    ask_together([f"BATCH {shipment} {product} 2026-03-01 1" for product in products])
    return products


def most_needs(clerk):
    parts = [name("A", i) for i in range(MAX_PARTS)]
    batches = MAX_SIZE // MAX_PARTS // 2
    ask_together([f"IMPORT {part} {part} 1000 2026-01-01 2026-06-30" for part in parts])
    open_shipment(clerk, "OVER", parts, MAX_BATCHES)
    clerk.ask("MATCH OVER", "ERR limit")
    open_shipment(clerk, "NEEDS", parts, batches)
    rows = seal(clerk, "NEEDS")
    assert count(rows, "NEED") + count(rows, "DRAW") == MAX_SIZE
    assert clerk.ask(f"ENTRY {parts[-1]}")[0].endswith(f"remaining={1000 - batches}")
    declared = f"DECLARED NEEDS date=2026-06-01 exported={batches} scrapped=0"
    assert clerk.ask(f"LEDGER {parts[-1]}")[1:] == [declared, "OK end"]
    clerk.ask(f"AMEND {parts[-1]} {10**12} 2026-03-02 9999-12-31", "ERR dates")
    amended = clerk.ask(f"AMEND {parts[-1]} {10**12} 2026-03-01 9999-12-31")
    assert amended[0].endswith(f"remaining={10**12 - batches}")
    clerk.ask(f"AMEND {parts[-1]} {batches} 0001-01-01 0001-01-01")
    assert clerk.ask(f"LEDGER {parts[-1]}")[1:] == [f"{declared} late=739767", "OK end"]
    return rows


def most_draws(clerk):
    """Every batch needs the same part, and takes it from many entries of one piece each."""
    part, units = name("B", 0), MAX_SIZE // MAX_BATCHES - 1
    entries = MAX_BATCHES * units
    ask_together([f"IMPORT {name('B', i)} {part} 1 2026-01-01 2026-06-30" for i in range(entries)])
    products = open_shipment(clerk, "DRAWS", [part], MAX_BATCHES)
    ask_together([f"BATCH DRAWS {product} 2026-03-01 {units}" for product in products])
    rows = seal(clerk, "DRAWS")
    assert count(rows, "TOTAL") == entries and clerk.ask(f"STOCK {part}") == ["OK end"]
    assert count(clerk.ask(f"LEDGER {name('B', entries - 1)}"), "DECLARED") == 1
    return rows


def most_explanations(clerk):
    parts = [name("C", i) for i in range(MAX_SIZE // MAX_BATCHES)]
    open_shipment(clerk, "SHORT", parts, MAX_BATCHES)
    rows = clerk.ask("MATCH SHORT", f"OK resolving unexplained={MAX_SIZE}")
    shortages = [row.removeprefix("SHORT ") for row in rows if row.startswith("SHORT ")]
    ask_together([f"EXPLAIN SHORT {shortage} duty_paid {'x' * 200}" for shortage in shortages])
    rows = seal(clerk, "SHORT")
    assert count(rows, "EXPLAINED") == MAX_SIZE
    return rows


def largest_clearances(clerk):
    """Records more than a page of them, reverses one, and amends an entry that they all name."""
    entries = [name("L", i) for i in range(MAX_ENTRIES)]
    documents = [name("D", i) for i in range(PAGE_SIZE + 1)]
    lines = " ".join(f"{entry} 999000999.000999" for entry in entries)
    ask_together([f"IMPORT {entry} {entry} {10**12} 2026-01-01 2026-06-30" for entry in entries])
    ask_together([f"CLEAR {document} duty_paid 2026-07-01 {lines}" for document in documents])
    assert clerk.ask(f"ENTRY {entries[-1]}")[0].endswith("paid=999999999999.999999 open=0.000001")
    clerk.ask(f"REVERSE {documents[-1]} {'x' * 200}")
    clerk.ask(f"AMEND {entries[0]} 999000999000.998999 2026-07-01 2026-07-01", "ERR excess")
    clerk.ask(f"AMEND {entries[0]} 999000999000.999 2026-07-02 2026-07-02", "ERR dates")
    amended = clerk.ask(f"AMEND {entries[0]} 999000999000.999 2026-07-01 2026-07-01")
    assert amended[0].endswith(" open=0")
    return read_clearances(clerk)


def read_clearances(clerk):
    rows = clerk.ask(f"CLEARANCE {name('D', PAGE_SIZE)}", "OK reversed")
    assert count(rows, "LINE") == MAX_ENTRIES
    for request, kind in [("CLEARANCES", "CLEARANCE"), (f"LEDGER {name('L', 0)}", "CLEARED")]:
        first = clerk.ask(request)
        second = clerk.ask(first[-2].removeprefix("MORE "))
        assert (count(first, kind), count(second, kind)) == (PAGE_SIZE, 1)
        assert second[-2].endswith(" reversed")
        rows += first + second
    return rows


def amend_past_reversals(clerk):
    """One clearance that stands behind all the reversed ones still limits the date."""
    amend = f"AMEND {name('L', 0)} {10**12} 2026-07-02 2026-07-02"
    ask_together([f"REVERSE {name('D', i)} wrong entry" for i in range(PAGE_SIZE - 1)])
    clerk.ask(amend, f"ERR dates clearance {name('D', PAGE_SIZE - 1)},")
    clerk.ask(f"REVERSE {name('D', PAGE_SIZE - 1)} {'.' * 65_000}", "ERR syntax")
    clerk.ask(f"REVERSE {name('D', PAGE_SIZE - 1)} {'.' * 199}x")
    started = time.monotonic()
    clerk.ask(amend, "OK amended")
    print(f"amended past {PAGE_SIZE + 1} reversed clearances in {time.monotonic() - started:.2f} s")


def run_server(work):
    with running_server():
        return work(Clerk())


cases = {"NEEDS": most_needs}
if "--slow" in sys.argv:
    cases |= {"DRAWS": most_draws, "SHORT": most_explanations}

sealed = run_server(lambda clerk: {shipment: case(clerk) for shipment, case in cases.items()})
shown = run_server(lambda clerk: {shipment: clerk.ask(f"SHOW {shipment}") for shipment in cases})
assert shown == sealed, "a declaration changed after a restart"

cleared = run_server(largest_clearances)
assert run_server(read_clearances) == cleared, "a clearance changed after a restart"
run_server(amend_past_reversals)
