#!/usr/bin/env python3
"""Runs a large appeal through the built program, and checks the printed mail against the export.

GIFTS sets how many gifts there are.
"""
import csv
import os
import random
import re
import subprocess
import time
from pathlib import Path

COUNT = int(os.environ.get("GIFTS", 10_000))
rng = random.Random(1)


def thanks(*arguments):
    command = [os.environ["PROGRAM"], *arguments]
    return subprocess.run(command, check=True, capture_output=True, text=True).stdout


def new_gift(number, first_day):
    donor = rng.randrange(COUNT // 2)
    is_memorial = rng.random() < 0.1
    return {
        "gift_id": f"g{number}",
        "date": f"2026-12-{first_day + rng.randrange(10):02}",
        "amount": f"{rng.randrange(1, 1100)}.{rng.randrange(100):02}",
        "status": "paid",
        "donor_id": f"d{donor}",
        "name": f"{'Secret' if donor % 7 == 0 else 'Donor'} {donor}",
        "anonymous": "yes" if donor % 7 == 0 else "",
        "no_mail": "yes" if rng.random() < 0.05 else "",
        "in_memory_of": "Joe" if is_memorial else "",
        "family_name": "Sue" if is_memorial else "",
    }


def run(gifts, today, *options):
    with open("gifts.csv", "w", newline="") as file:
        writer = csv.DictWriter(file, gifts[0].keys())
        writer.writeheader()
        writer.writerows(gifts)
    started = time.monotonic()
    last_line = thanks("run", "gifts.csv", "--today", today, *options).splitlines()[-1]
    print(f"{len(gifts)} gifts, {time.monotonic() - started:.1f} s: {last_line}")
    return last_line


def pages(pattern):
    """Finds the pages of every batch, mailed or kept, in order of name."""
    return sorted(Path("office/outbox").rglob(pattern), key=lambda path: path.name)


def check_letters(gifts, batch):
    asking = {gift["donor_id"] for gift in gifts if gift["no_mail"]}
    names = {gift["name"] for gift in gifts if gift["donor_id"] in asking}
    letters = list(Path("office/outbox", batch).rglob("thanks-*"))
    assert any(path.parent.name == "keep" for path in letters)
    for path in letters:
        greeting = re.search(r"Dear (.*),", path.read_text())
        assert (path.parent.name == "keep") == bool(greeting and greeting[1] in names)


def check_mail(gifts):
    valid = {}
    for path in pages("receipt-*"):
        text = path.read_text()
        name = re.search(r"from:\n(.*)", text)[1]
        lines = re.findall(r"^(\d{4}-\d\d-\d\d) +(\S+) +\$(\S+)$", text, re.M)
        valid[re.search(r"RECEIPT (\d+)", text)[1]] = [
            (gift, name, date, amount.replace(",", "")) for date, gift, amount in lines
        ]
        for cancelled in re.findall(r"replaces receipt (\d+)", text):
            valid.pop(cancelled, None)
    for path in pages("cancelled-*"):
        valid.pop(re.search(r"cancelled receipt (\d+)", path.read_text())[1], None)

    printed = sorted(line for lines in valid.values() for line in lines)
    paid = [gift for gift in gifts if gift["status"] == "paid"]
    assert printed == sorted((g["gift_id"], g["name"], g["date"], g["amount"]) for g in paid)

    notices = [path.read_text() for path in Path("office/outbox").glob("*/memorial-*")]
    assert notices and not any("$" in text or "Secret" in text for text in notices)


def check_statements(gifts):
    valid = {}
    for path in pages("statement-*"):
        text = path.read_text()
        lines = re.findall(r"^(\d{4}-\d\d-\d\d) +(\S+) +\$(\S+) +(\d+)$", text, re.M)
        number, *replaced = re.findall(r"S\d{6}", text)
        valid[number] = [
            (gift, date, amount.replace(",", ""), receipt) for date, gift, amount, receipt in lines
        ]
        for cancelled in replaced:
            valid.pop(cancelled, None)
    for path in pages("cancelled-S*"):
        valid.pop(re.search(r"cancelled statement (S\d+)", path.read_text())[1], None)

    receipts = {row["gift_id"]: row["receipt"] for row in valid_rows("receipts")}
    by_donor = {}
    for g in sorted(gifts, key=lambda gift: (gift["date"], gift["gift_id"])):
        if g["status"] == "paid":
            line = (g["gift_id"], g["date"], g["amount"], receipts[g["gift_id"]])
            by_donor.setdefault(g["donor_id"], []).append(line)
    assert sorted(valid.values()) == sorted(by_donor.values())

    listed = [(row["statement"], row["gift_id"]) for row in valid_rows("statements")]
    assert listed == [(number, line[0]) for number, lines in valid.items() for line in lines]


def valid_rows(register):
    return [row for row in csv.DictReader(thanks(register).splitlines()) if not row["cancelled"]]


thanks("init", "Harbor Shelter")
gifts = [new_gift(number, 1) for number in range(COUNT * 9 // 10)]
run(gifts, "2026-12-10")
check_mail(gifts)
check_letters(gifts, "0001")

for gift in rng.sample(gifts, COUNT // 50):
    gift["status"] = "bounced"
for gift in rng.sample(gifts, COUNT // 50):
    gift["amount"] = "12.34"
for gift in rng.sample(gifts, COUNT // 10):
    gift["no_mail"] = "" if gift["no_mail"] else "yes"
for gift in gifts:
    if gift["donor_id"].endswith("13"):
        gift["donor_id"] = "merged " + gift["donor_id"]
gifts += [new_gift(number, 11) for number in range(len(gifts), COUNT)]
run(gifts, "2026-12-24")
check_mail(gifts)
assert run(gifts, "2026-12-25") == "Nothing to send"

run(gifts, "2027-01-10", "--statements", "2026")
check_statements(gifts)

for gift in rng.sample(gifts, COUNT // 50):
    gift["status"] = "refunded"
for gift in rng.sample(gifts, COUNT // 50):
    gift["donor_id"] = rng.choice(gifts)["donor_id"]
run(gifts, "2027-01-11")
check_statements(gifts)
assert run(gifts, "2027-01-12") == "Nothing to send"

# Each record hands a gift to the next, so one long chain links them all, and then each gives again.
donors = {gift["donor_id"]: gift for gift in gifts}
for gift, donor in zip(donors.values(), list(donors)[1:]):
    gift["donor_id"] = donor
for donor in donors:
    gifts.append(new_gift(len(gifts), 21) | {"donor_id": donor, "anonymous": ""})
batch = Path("office", run(gifts, "2027-01-13").split()[-1])
check_statements(gifts)
assert not list(batch.rglob("*-welcome.txt"))
assert not re.search("Donor|Secret", (batch / "memorial-001.txt").read_text())
