#!/usr/bin/env python3
"""Books from before seals recover, and are refused where their files show that they don't belong.

The last version without seals made the books in unsealed_books.tar.gz. `closed` has had OFFERS, and
`other` has had as many with other prices. Each of the rest is `closed` after one of REQUESTS, which was
answered and then killed: once it was `logged`, before each write of the `copy` of its checkpoint, once
that was `copied`, or once it was `done` but for removing the log.
"""
import os
import shutil
import subprocess
from pathlib import Path

PROGRAM = os.environ["PROGRAM"]
OFFERS = "sell 1 100 5\nsell 2 110 5 7\nbuy 3 90 5\n"
REQUESTS = ["buy 4 100 5", "reprice 3 100", "cancel 1", "withdraw 7"]
READS = "levels\nmatches\nshow 1\nshow 2\nshow 3\nwaiting 7\ncheck\n"
BOOKS, BOOK = Path("books"), Path("book")


def run(lines):
    done = subprocess.run([PROGRAM, BOOK, "run"], input=lines, capture_output=True, text=True)
    return done.returncode, done.stdout


def put_back(name):
    shutil.rmtree(BOOK, ignore_errors=True)
    shutil.copytree(BOOKS / name, BOOK)


def unbroken_book(request):
    """Returns what READS prints for a book that this version makes."""
    shutil.rmtree(BOOK, ignore_errors=True)
    subprocess.run([PROGRAM, BOOK, "create"], check=True)
    assert run(f"{OFFERS}{request}\n")[0] == 0
    return run(READS)


def is_refused():
    """Whether the book can't even be opened. That has to leave its files as they were."""
    before = {path: path.read_bytes() for path in BOOK.iterdir()}
    if run("")[0] != 4:
        return False
    assert {path: path.read_bytes() for path in BOOK.iterdir()} == before
    return True


def kill_once_answered(request):
    pipe = subprocess.PIPE
    with subprocess.Popen([PROGRAM, BOOK, "run"], stdin=pipe, stdout=pipe, text=True) as process:
        print(request, file=process.stdin, flush=True)
        assert process.stdout.readline()
        process.kill()


def check_crashes(request):
    whole = unbroken_book(request)
    names = [path.name for path in BOOKS.glob(f"{request.split()[0]}-*")]
    assert len(names) >= 7
    for name in names:
        put_back(name)
        assert run(READS) == whole, f"{name} didn't recover"

        put_back(name)
        (BOOK / "checkpoint").unlink(missing_ok=True)
        is_half_copied = name[-1] in "123456789"
        assert is_refused() == is_half_copied, f"{name} was misjudged without its checkpoint"
        assert is_half_copied or run(READS) == whole, f"{name} needed its checkpoint"


def check_new_log(request):
    whole = unbroken_book(request)
    put_back("closed")
    kill_once_answered(request)
    shutil.copy(BOOKS / "other/pages", BOOK)
    assert is_refused(), "a new log was replayed on another old book"
    shutil.copy(BOOKS / "closed/pages", BOOK)
    assert run(READS) == whole, "a new log wasn't replayed on the old backup that it follows"


subprocess.run(["tar", "-xzf", Path(__file__).with_name("unsealed_books.tar.gz")], check=True)
for request in REQUESTS:
    check_new_log(request)
    check_crashes(request)
