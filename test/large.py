#!/usr/bin/env python3
"""A series of 100,000 invoices, or as many as the argument says, a draft of 50 MB, and an order
with that many documents."""
import json, os, shutil, subprocess, sys, time

COUNT = int(sys.argv[1]) if len(sys.argv) > 1 else 100_000


def draft(order, series="FT", **rest):
    return json.dumps({"series": series, "date": "2025-01-31", "order": str(order)} | rest)


def check(what, arguments, text, code, output):
    start = time.monotonic()
    command = [os.environ["PROGRAM"], *arguments.split()]
    result = subprocess.run(command, input=text, capture_output=True, text=True)
    print(f"{what}: {time.monotonic() - start:.2f} s")
    assert (result.returncode, result.stdout) == (code, output), (result.stdout, result.stderr)


os.makedirs("books/FT")
for number in range(1, COUNT + 1):
    with open(f"books/FT/{number:06}.json", "w") as file:
        file.write(draft(number))

issue = "issue books -"
check("setting up a series' folder", "init books/FT", "", 2, "")
check("setting up the books", "init books", "", 0, "")
check("building the register", issue, draft("a"), 0, f"{COUNT + 1}\n")
check("a new order", issue, draft("b"), 0, f"{COUNT + 2}\n")
check("a retry", issue, draft(7), 0, "7\n")
check("an order that another series has", issue, draft(COUNT, "NC"), 1, "")
check("a large draft", issue, draft("c", "NC", scan="x" * 50_000_000), 0, "1\n")
check("a reference of a million accents", issue, draft("e" + "\u0301\u0323" * 500_000), 2, "")
report = f"FT: the last number is {COUNT + 2}\nNC: the last number is 1\nno problems\n"
check("the audit", "audit books", "", 0, report)

check("a credit note", issue, draft(7, "NC", cancels="FT/000007.json"), 0, "2\n")
check("a replacement", issue, draft(7, replaces="FT/000007.json"), 0, f"{COUNT + 3}\n")

check("closing the series", "close books FT", "", 0, f"{COUNT + 3}\n")
check("a new order in it", issue, draft("d"), 1, "")
check("a retry in it", issue, draft(7), 0, "7\n")
report = f"FT: closed, and the last number is {COUNT + 3}\nNC: the last number is 2\nno problems\n"
check("the audit of it", "audit books", "", 0, report)

shutil.rmtree("books/.register/FT")
with open(f"books/FT/{COUNT + 4:06}.json", "w") as file:
    file.write(draft("d"))
check("a stray in it, with no register", issue, draft("d"), 1, "")
check("rebuilding that", issue, draft(7), 0, "7\n")
check("closing it again", "close books FT", "", 0, f"{COUNT + 3}\n")

os.makedirs("chain/FT")
os.makedirs("chain/NC")
lines = []
for number in range(1, COUNT // 2 + 1):
    name = f"{number:06}.json"
    with open(f"chain/FT/{name}", "w") as file:
        file.write(draft("a", replaces=f"FT/{number - 1:06}.json" if number > 1 else None))
    with open(f"chain/NC/{name}", "w") as file:
        file.write(draft("a", "NC", cancels=f"FT/{name}"))
    lines += [f"FT/{name} 2025-01-31 cancelled\n", f"NC/{name} 2025-01-31 credit note\n"]

issue, last = "issue chain -", COUNT // 2
check("setting up a long chain", "init chain", "", 0, "")
check("its history with no register", "history chain a", "", 0, "".join(lines))
check("its next replacement", issue, draft("a", replaces=f"FT/{name}"), 0, f"{last + 1}\n")
check("its first credit note's retry", issue, draft("a", "NC", cancels="FT/000001.json"), 0, "1\n")
check("a second credit note", issue, draft("a", "X", cancels=f"FT/{name}"), 1, "")
lines.append(f"FT/{last + 1:06}.json 2025-01-31 standing\n")
check("its history", "history chain a", "", 0, "".join(lines))
report = f"FT: the last number is {last + 1}\nNC: the last number is {last}\nno problems\n"
check("its audit", "audit chain", "", 0, report)
