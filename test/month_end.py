#!/usr/bin/env python3
"""Real writers on a real disk: they race, are killed at random instants, and retry."""
import collections, datetime, itertools, json, os, random, signal, subprocess, time
from concurrent.futures import ThreadPoolExecutor

PROGRAM = os.environ["PROGRAM"]
ORDERS = 300
REFUSED = 1
exit_codes = []  # of the writers that were sent a kill
job_numbers = itertools.count()


def draft(order, series, cents=100, date="2025-01-31", **correction):
    fields = {"series": series, "date": date, "order": f"PO-{order}", "cents": cents}
    return json.dumps(fields | correction | {"padding": "x" * 20_000})


def submit(index, text, refusal):
    """Returns the draft's number, or None if it's refused. The first few tries are killed."""
    path = f"draft-{index}.json"
    with open(path, "w") as file:
        file.write(text)

    command = [PROGRAM, "issue", "books", path]
    chance = random.Random(index)
    printed = set()
    for _ in range(chance.randrange(4)):
        writer = subprocess.Popen(command, stdout=subprocess.PIPE, stderr=subprocess.DEVNULL)
        time.sleep(0.02 * chance.random() ** 2)
        writer.kill()
        printed.update(writer.communicate()[0].split())
        exit_codes.append(writer.returncode)

    last = subprocess.run(command, capture_output=True, timeout=120)
    if last.returncode == REFUSED:
        assert not printed and not last.stdout and refusal in last.stderr, last
        return None

    assert last.returncode == 0 and not last.stderr, last
    assert printed <= {last.stdout.strip()}, (printed, last)
    return int(last.stdout)


def audit():
    report = subprocess.run([PROGRAM, "audit", "books"], capture_output=True, text=True)
    assert report.returncode == 0, report


def race(texts, refusal):
    """Submits the drafts twelve at a time, with audits beside them, and returns their numbers."""
    exit_codes.clear()
    with ThreadPoolExecutor(12) as writers:
        futures = [writers.submit(submit, next(job_numbers), text, refusal) for text in texts]
        while not futures[-1].done():
            audit()
            time.sleep(0.05)
        numbers = [future.result() for future in futures]

    print(collections.Counter(exit_codes))
    assert -signal.SIGKILL in exit_codes and set(exit_codes) <= {0, REFUSED, -signal.SIGKILL}
    return numbers


def issued(series):
    """Returns the number of each invoice in the series, by its contents."""
    invoices = {}
    for number, name in enumerate(sorted(set(os.listdir(f"books/{series}")) - {".closed"}), 1):
        assert name == f"{number:06}.json", f"{series} has a hole before {name}"
        with open(f"books/{series}/{name}") as file:
            assert invoices.setdefault(file.read(), number) == number, f"{name} is a duplicate"
    return invoices


os.mkdir("books")
subprocess.run([PROGRAM, "init", "books"], check=True)

# Each order comes twice as it is, once with another amount, and once in the other series.
texts = []
for order in range(ORDERS):
    series, other = ("FT", "NC") if order % 2 else ("NC", "FT")
    versions = [draft(order, series)] * 2 + [draft(order, series, 999), draft(order, other)]
    random.Random(order).shuffle(versions)
    texts += versions

numbers = race(texts, b"different contents")
invoices = issued("FT") | issued("NC")
orders = collections.Counter(json.loads(text)["order"] for text in invoices)
assert orders == {f"PO-{order}": 1 for order in range(ORDERS)}, orders
assert len(os.listdir("books/FT")) + len(os.listdir("books/NC")) == ORDERS
assert numbers == [invoices.get(text) for text in texts], "a writer was told something untrue"

# Now the date moves on every few orders, so a writer that's slow or killed is overtaken by a later
# one. Each order comes twice, and every tenth is a month late.
texts = []
for order in range(ORDERS, 2 * ORDERS):
    days = order // 4 - (30 if order % 10 == 9 else 0)
    date = datetime.date(2025, 1, 1) + datetime.timedelta(days)
    texts += [draft(order, "FR", date=str(date))] * 2

numbers = race(texts, b"the latest date in FR")
invoices = issued("FR")
dates = [json.loads(text)["date"] for text in invoices]
refused = [json.loads(text)["date"] for text in texts if text not in invoices]
print(f"{len(dates)} orders were issued, on {len(set(dates))} dates")
assert dates == sorted(dates), "a date goes backward"
assert refused and max(refused) < dates[-1], "a draft was refused, though none is later"
assert numbers == [invoices.get(text) for text in texts], "a writer was told something untrue"

submit(next(job_numbers), texts[-4], b"the latest date in FR")
assert os.listdir("books/.pending") == []

# Some orders are cancelled, billed again and cancelled again, each time by rivals in three series.
standing = {}
for series in ["FT", "NC"]:
    for text, number in issued(series).items():
        standing[int(json.loads(text)["order"][3:])] = f"{series}/{number:06}.json"

chains = {order: [standing[order]] for order in range(ORDERS // 5)}
for field, back in [("cancels", -1), ("replaces", -2), ("cancels", -1)]:
    texts = [
        draft(order, series, **{field: chain[back]})
        for order, chain in chains.items()
        for series in random.Random(order).sample(["AB", "AB", "FT", "NC"], 4)
    ]
    numbers = race(texts, b"already has a different")
    invoices = issued("AB") | issued("FT") | issued("NC")
    assert numbers == [invoices.get(text) for text in texts], "a writer was told something untrue"
    for order, chain in chains.items():
        [winner] = {text for text in texts[4 * order : 4 * order + 4] if text in invoices}
        chain.append(f"{json.loads(winner)['series']}/{invoices[winner]:06}.json")

for order, chain in chains.items():
    lines = subprocess.check_output([PROGRAM, "history", "books", f"PO-{order}"], text=True)
    states = ["cancelled", "credit note"] * 2
    assert lines.splitlines() == [f"{path} 2025-01-31 {state}" for path, state in zip(chain, states)]

submit(next(job_numbers), winner, b"")
assert os.listdir("books/.pending") == []
audit()


# Each year is closed twice at once, in the middle of its writers. Another series goes on beside it.
def close(series, has_begun):
    has_begun.result()
    return int(subprocess.check_output([PROGRAM, "close", "books", series], timeout=120))


for year in range(2015, 2025):
    series = f"FT{year}"
    texts = [draft(f"{year}-{order}", series if order % 4 else "GO") for order in range(60)]
    with ThreadPoolExecutor(12) as writers, ThreadPoolExecutor(2) as closers:
        futures = [writers.submit(submit, next(job_numbers), text, b"is closed") for text in texts]
        closes = [closers.submit(close, series, futures[1]) for _ in range(2)]

    invoices = issued(series)
    assert [future.result() for future in closes] == [len(invoices)] * 2, "an invoice came later"
    print(f"{series} was closed at {len(invoices)} of 45")
    invoices |= issued("GO")
    numbers = [future.result() for future in futures]
    assert numbers == [invoices.get(text) for text in texts], "a writer was told something untrue"
    assert None not in numbers[::4], "another series was held up"

audit()
