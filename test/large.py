#!/usr/bin/env python3
"""A series of 100,000 invoices, or as many as the argument says, and a draft of 50 MB."""
import json, os, subprocess, sys, time

COUNT = int(sys.argv[1]) if len(sys.argv) > 1 else 100_000


def draft(order, series="FT", **rest):
    return json.dumps({"series": series, "date": "2025-01-31", "order": str(order)} | rest)


def check(what, arguments, text, code, output):
    start = time.monotonic()
    command = [os.environ["PROGRAM"], *arguments.split()]
    result = subprocess.run(command, input=text, capture_output=True, text=True)
    print(f"{what}: {time.monotonic() - start:.2f} s")
    assert (result.returncode, result.stdout) == (code, output), (result.stdout, result.stderr)


os.makedirs("books/FT")
for number in range(1, COUNT + 1):
    with open(f"books/FT/{number:06}.json", "w") as file:
        file.write(draft(number))

issue = "issue books -"
check("setting up a series' folder", "init books/FT", "", 2, "")
check("setting up the books", "init books", "", 0, "")
check("building the register", issue, draft("a"), 0, f"{COUNT + 1}\n")
check("a new order", issue, draft("b"), 0, f"{COUNT + 2}\n")
check("a retry", issue, draft(7), 0, "7\n")
check("an order that another series has", issue, draft(COUNT, "NC"), 1, "")
check("a large draft", issue, draft("c", "NC", scan="x" * 50_000_000), 0, "1\n")
check("a reference of a million accents", issue, draft("e" + "\u0301\u0323" * 500_000), 2, "")
report = f"FT: the last number is {COUNT + 2}\nNC: the last number is 1\nno problems\n"
check("the audit", "audit books", "", 0, report)
