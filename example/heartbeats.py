"""Prints an invented week of heartbeats, from Monday 4 January 2027, for stores.csv."""
import csv
import pathlib
import random

MON, TUE, WED, THU, FRI, SAT, SUN = range(7)


def at(day, hour, minute=0):
    return (day * 24 + hour) * 60 + minute


# A store or a region, its silent servers, the first silent minute, and the length in minutes.
FAULTS = [
    ("North", "ab", at(TUE, 13, 10), 215),  # A cable is cut.
    ("Midlands", "ab", at(WED, 1, 15), 120),  # Planned work.
    ("Exeter", "ab", at(FRI, 4, 30), 235),  # Planned work that overruns into opening hours.
    ("Dundee", "b", at(MON, 18, 40), 2500),  # A dead disk.
    ("Leeds", "a", at(TUE, 13, 10), 600),  # One server doesn't come back after the cut.
    ("Bath", "ab", at(SUN, 11, 2), 3),  # The shortest outage that can be seen.
    ("Derby", "ab", at(SAT, 23, 30), 300),  # A power cut while the store is closed.
    ("Inverness", "ab", at(THU, 11, 0), 420),  # It fails while the monitor is silent.
    ("Coventry", "a", at(SUN, 3, 0), 12),  # A reboot.
    ("York", "ab", at(SAT, 9, 30), 75),  # These three share a carrier.
    ("Truro", "ab", at(SAT, 9, 31), 70),
    ("Aberdeen", "ab", at(SAT, 9, 31), 90),
    ("Bristol", "b", at(FRI, 14, 20), 10_000),  # A server that never comes back.
    ("Scotland", "a", at(SAT, 2, 0), 380),  # An update stops a server in each store that gets it.
    ("Plymouth", "a", at(SAT, 2, 2), 520),
]
MONITOR_SILENT = range(at(THU, 9, 20), at(THU, 13, 5))

rng = random.Random(1)
with open(pathlib.Path(__file__).with_name("stores.csv")) as file:
    stores = list(csv.DictReader(file))
servers = [(store, name, int(rng.random() * 60)) for store in stores for name in "ab"]

print("time,store,server")
for minute in range(at(SUN, 24)):
    if minute in MONITOR_SILENT:
        continue
    stamp = f"2027-01-{4 + minute // 1440:02}T{minute // 60 % 24:02}:{minute % 60:02}"
    silent = [fault for fault in FAULTS if 0 <= minute - fault[2] < fault[3]]
    for store, name, second in servers:
        places = store["store"], store["region"]
        is_silent = any(place in places and name in names for place, names, _, _ in silent)
        is_lost = rng.random() < 0.002
        if not is_silent and not is_lost:
            print(f"{stamp}:{second:02}Z,{store['store']},{name}")
