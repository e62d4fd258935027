#!/usr/bin/env python3
# Runs the built demo over a real socket, on its sample, on a listing the size of a whole market,
# on text that could control a terminal, and on listings that don't end.
import contextlib
import itertools
import random
import socket
import string
import subprocess
import tempfile
from pathlib import Path

SAMPLE_CHAINS = """\
ACME
  ACME (standard)
    2027-01-15
      call    40.000  put
      call    42.500  -
    2027-02-19
      -       40.000  put
  ACME1 (delivers 150 ACME)
    2027-01-15
      -       42.500  put
BOLT
  ACME2 (delivers 40 BOLT + 310.00 USD)
    2027-01-15
      call    40.000  -
  BOLT (standard)
    2027-01-15
      call     7.125  put
Unknown underlying
  ACME3 (not in the table)
    2027-01-15
      call    40.000  -
Rejected
  ACME:2027-02-30:C:40.000: the expiry isn't a real date, written as 2027-01-15
"""


def free_port():
    with socket.socket() as probe:
        probe.bind(("127.0.0.1", 0))
        return str(probe.getsockname()[1])


def print_chains(folder, symbols, table):
    port = free_port()
    serve = [folder / "feed", "--port", port, "--symbols", symbols]
    with subprocess.Popen(serve, stderr=subprocess.PIPE, text=True) as feed:
        try:
            assert "listening" in feed.stderr.readline()
            subscribe = [folder / "chains", "--feed", f"127.0.0.1:{port}", "--table", table]
            return subprocess.check_output(subscribe, encoding="utf-8", timeout=120)
        finally:
            feed.kill()


def check_whole_market(folder):
    """Sends 1.5 million contracts out of order. Each adjusted root belongs to the next company."""
    names = ["".join(name) for name in itertools.product(string.ascii_uppercase, repeat=3)][:2500]
    expiries = [f"2027-{month:02}-15" for month in range(1, 11)]
    strikes = [f"{n * 5}.{n * 125 % 1000:03}" for n in range(1, 31)]
    rows, symbols, expected = ["root,underlying,deliverable"], [], []
    for at, name in enumerate(names):
        adjusted = f"{names[at - 1]}1"
        rows.append(f"{adjusted},{name},150 {name}")
        expected.append(name)
        for root, terms in sorted([(name, "standard"), (adjusted, f"delivers 150 {name}")]):
            expected.append(f"  {root} ({terms})")
            side, call, put = ("C", "call", "-") if root == name else ("P", "-", "put")
            for expiry in expiries:
                expected.append(f"    {expiry}")
                symbols += [f"{root}:{expiry}:{side}:{strike}" for strike in strikes]
                expected += [f"      {call:4} {strike:>9}  {put}" for strike in strikes]

    random.Random(1).shuffle(symbols)
    (folder / "symbols.txt").write_text("\n".join(symbols))
    (folder / "table.csv").write_text("\n".join(rows))
    printed = print_chains(folder, folder / "symbols.txt", folder / "table.csv")
    assert printed.splitlines() == expected


def check_control_characters(folder):
    """Neither the feed nor the table can erase what was printed, or add a line to it."""
    symbols = "ACME1:2027-01-15:C:1.000\n\x1b[2J\rBOLT\u202e\n"
    table = 'root,underlying,deliverable\nACME1,ACME,"150 ACME\vBOLT"\n'
    (folder / "symbols.txt").write_bytes(symbols.encode())
    (folder / "table.csv").write_bytes(table.encode())
    printed = print_chains(folder, folder / "symbols.txt", folder / "table.csv")
    assert printed.splitlines() == [
        "ACME",
        "  ACME1 (delivers 150 ACME\ufffdBOLT)",
        "    2027-01-15",
        "      call     1.000  -",
        "Rejected",
        "  \ufffd[2J\ufffdBOLT\ufffd: it isn't written as ROOT:EXPIRY:SIDE:STRIKE",
    ], repr(printed)


def check_flood(folder, byte, refusal):
    """Sends one byte over and over, up to a gigabyte, and expects the demo to refuse it."""
    with socket.create_server(("127.0.0.1", 0)) as listener:
        listener.settimeout(60)
        feed = f"127.0.0.1:{listener.getsockname()[1]}"
        subscribe = [folder / "chains", "--feed", feed, "--table", "demo/adjustments.csv"]
        with subprocess.Popen(subscribe, stderr=subprocess.PIPE, text=True) as chains:
            try:
                with listener.accept()[0] as subscriber, contextlib.suppress(ConnectionError):
                    subscriber.settimeout(60)
                    for _ in range(1000):
                        subscriber.sendall(byte * 1_000_000)
                _, logged = chains.communicate(timeout=60)
            finally:
                chains.kill()

    assert chains.returncode == 1 and refusal in logged, logged


with tempfile.TemporaryDirectory() as name:
    folder = Path(name)
    subprocess.check_call(["stet", "build", "demo/feed.stet", "-o", folder / "feed"])
    subprocess.check_call(["stet", "build", "demo/main.stet", "-o", folder / "chains"])
    assert print_chains(folder, "demo/symbols.txt", "demo/adjustments.csv") == SAMPLE_CHAINS
    check_control_characters(folder)
    check_whole_market(folder)
    check_flood(folder, b"\n", "more than 5000000 lines")
    check_flood(folder, b"A", "more than 200000000 bytes")
