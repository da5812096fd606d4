#!/usr/bin/env python3
"""Pipes a month of heartbeats from 500 stores through $PROGRAM, and checks every store's figures
and strip against the outages that were put in, and the repair list against the faults."""
import os
import random
import re
import subprocess
import xml.etree.ElementTree as xml

STORES, INTERVAL, PERIOD = 500, 5, 31 * 1440
MONITOR_SILENT = range(40_000, 40_500)
OUTAGE_COLORS = "#b3141f", "#e8808a"

rng = random.Random(2)
outages = []
for store in range(STORES):
    starts = [day * 1440 + rng.randrange(1, 200) * INTERVAL for day in rng.sample(range(25), store % 4)]
    own = [range(start, start + rng.randrange(3, 30) * INTERVAL) for start in starts]
    outages.append(own + [range(38_000, 38_090)] * (store % 10 == 7))

# When each store's server b is silent: an update stops it in one region, and a few die for good.
faults = [[range(39_000, 39_200)] * (store % 10 == 3) for store in range(STORES)]
for store in range(0, STORES, 25):
    faults[store].append(range(39_500 + store, PERIOD))

# Where c replaces b: when c is first heard, and when b is unplugged. Some of these c die later.
swaps = {store: (39_200, 39_000) for store in range(3, STORES, 20)}
swaps |= {store: (10_000, PERIOD) for store in range(5, STORES, 10)}


def in_service(store, minute):
    return "c" if store in swaps and minute >= swaps[store][0] else "b"


def clock(minute):
    return f"2027-01-{1 + minute // 1440:02} {minute // 60 % 24:02}:{minute % 60:02}"


def alone(fault):
    return len(fault) - len(MONITOR_SILENT) * (MONITOR_SILENT.start in fault)


with open("stores.csv", "w") as file:
    file.write("store,region,hours,replaced\n")
    file.writelines(f"S{store},R{store % 10},24/7,{'b > c' * (store in swaps)}\n" for store in range(STORES))

command = [os.environ["PROGRAM"], "-", "--stores", "stores.csv", "--svg", "strips.svg", "--faults"]
command += ["--from", "2027-01-01", "--until", "2027-02-01", "--interval", str(INTERVAL)]
with open("report", "w") as report:
    program = subprocess.Popen(command, stdin=subprocess.PIPE, stdout=report, text=True)
    program.stdin.write("time,store,server\n")
    for minute in range(PERIOD):
        if minute in MONITOR_SILENT:
            continue
        stamp = clock(minute).replace(" ", "T") + ":10Z"
        program.stdin.write(f"{stamp},monitor,\n")
        if minute % INTERVAL == 0:
            up = [store for store in range(STORES) if not any(minute in one for one in outages[store])]
            both = (store for store in up if not any(minute in one for one in faults[store]))
            program.stdin.write("".join(f"{stamp},S{store},a\n" for store in up))
            program.stdin.write("".join(f"{stamp},S{store},{in_service(store, minute)}\n" for store in both))
            retired = (store for store in up if store in swaps and swaps[store][0] <= minute < swaps[store][1])
            program.stdin.write("".join(f"{stamp},S{store},b\n" for store in retired))
    program.stdin.close()
    assert program.wait() == 0

printed, repairs = open("report").read().split("\nServer faults: 70, not back: 20\n")
rows = [line.split() for line in printed.splitlines() if re.match(r"S\d", line)]
assert sorted(int(row[0][1:]) for row in rows) == list(range(STORES))
assert [row[1] for row in rows[:50]] == ["R7"] * 50 and "Regional: R7" in printed
for name, _, *minutes, _, _, availability in rows:
    down = sum(map(len, outages[int(name[1:])]))
    unknown = len(MONITOR_SILENT)
    one_server = sum(map(alone, faults[int(name[1:])]))
    assert list(map(int, minutes)) == [PERIOD - one_server - down - unknown, one_server, down, 0, unknown], name
    assert (availability == "100.00%") == (down == 0), name

listed = sorted((one.stop < PERIOD, one.start, store, one) for store in range(STORES) for one in faults[store])
assert [" ".join(line.split()) for line in repairs.splitlines() if re.match(r"S\d", line)] == [
    f"S{store} {in_service(store, began)} {clock(began)} {clock(one.stop) if is_back else 'not back'}"
    f" {alone(one)} {alone(one)} 0 {1 if is_back else '-'}"
    for is_back, began, store, one in listed
]
assert repairs.splitlines()[-1].split()[:7] == f"1 {clock(39_000)} 50 0 Regional: R3".split()

strips = [group for group in xml.parse("strips.svg").getroot() if group.find("{*}title") is not None]
assert [strip.find("{*}text").text for strip in strips] == [row[0] for row in rows]
for strip, row in zip(strips, rows):
    paths = strip.findall("{*}path")
    marks = [[tuple(map(int, mark)) for mark in re.findall(r"M(\d+) \d+h(\d+)", path.get("d"))] for path in paths]
    [(left, width)] = marks[0]
    for outage in outages[int(row[0][1:])]:
        x = left + outage.start * width // PERIOD
        assert paths[-1].get("fill") in OUTAGE_COLORS, row[0]
        assert any(start <= x < start + length and length >= 3 for start, length in marks[-1]), row[0]
    texts = [text.text for text in strip.findall("{*}text")]
    assert row[-1] in texts, row[0]
    store = int(row[0][1:])
    warnings = [text for text in texts if text.endswith("not back")]
    assert warnings == [f"{in_service(store, PERIOD)} not back"] * (store % 25 == 0), row[0]
