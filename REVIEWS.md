# Reviews

## 2027-01-07, at 90f74e8
One bug, and six cases for the owner to decide. All were seen in the built program.

### Bug: a store reads "Healthy", with no fault, hours after both of its servers died
Leeds has `b > c`. Both a and c die for good at 02:00. The retired b is still plugged in, and is
heard for two minutes in every ten.

    printf 'store,region,hours,replaced\nLeeds,North,24/7,b > c\n' > tmp/s.csv
    python3 - > tmp/log.csv <<'END'
    print("time,store,server")
    for m in range(720):
        t = f"2027-01-04T{m // 60:02}:{m % 60:02}:10Z"
        print(f"{t},monitor,")
        if m < 120: print(f"{t},Leeds,a")
        if 30 <= m < 120: print(f"{t},Leeds,c")
        if m < 30 or (m >= 130 and m % 10 < 2): print(f"{t},Leeds,b")
    END
    tmp/main tmp/log.csv --stores tmp/s.csv --from 2027-01-04 --until 2027-01-04T12:00 \
      --faults --svg tmp/strips.svg

**The right answer** is 120 healthy minutes, as neither server is heard after 02:00. A retired
server never hides a failure of the one that replaced it (the ticket, and rule 13 in NOTES.md).
README.md says that if only a retired server is heard, the store reads "One server" and both of its
servers have a fault. That would be 118 minutes on one server, with a and c not back. Those minutes
aren't healthy however question 1 below is answered.

**The program** prints `Healthy 238`, `One server 0`, `Cut off 482` and `Server faults: 0, not
back: 0`, and the picture has no "not back" label. If b is heard for three minutes in every ten, it
does print 120 healthy minutes and both faults.

- It also happens with `--interval 5`, when b is heard once every 20 minutes.
- It needs no replacement. If b dies for good at 02:00, and a is then heard for two minutes in every
  ten, the figures are the same, and the dead b isn't on the repair list.

### For the owner to decide
README.md, NOTES.md or the ticket allows each of these, but it could hurt a user. The period is
00:00 to 12:00, and the store is always open.

1. **Should a store with no working server read 100%?** This is the open question in NOTES.md. With
   `b > c`, a dies at 01:00 and c at 02:00, and the retired b keeps sending. The store reads 100.00%
   with no incident. With b unplugged it reads 16.66%, with an outage of ten hours. Without
   `--faults`, the report and the SVG are byte for byte those of a run in which c never fails. That
   is hard to square with "a retired server never hides a failure of the one that replaced it".
2. **Should a retirement carry over to a later log?** If c took over and died before this log
   begins, the log has only a and the retired b. So b is taken to be in service: 720 healthy minutes
   and no fault. Anyone who runs each day's or week's log by itself can meet this.
3. **Should one trial heartbeat retire a server for good?** c is heard once, at 00:30, and a and b
   work throughout. The store has 689 minutes on one server, and c is "not back".
4. **Should a log without the monitor's own heartbeats get a warning?** If every store is cut off
   for 140 minutes, that time is unknown and each reads 100.00%. With those heartbeats, it's a
   "Whole chain" incident and each reads 80.55%.
5. **Should a minute that the monitor's heartbeat skips shorten an outage?** The monitor logs every
   60.5 seconds, and two stores' servers every hour (`--interval 60`). An outage that's 298 minutes
   with a punctual monitor becomes 238, and the rest reads as healthy, apart from two unknown
   minutes. With `--interval 15`, 253 becomes 238.
6. **Should a server that dies in a window be listed, if the window outlasts the period?** b dies at
   01:00, as a window begins that lasts until midnight. The repair list says "not back: 0".

### What else was tried, with no bug found
- **Files:** a byte order mark, CRLF, padded and quoted cells, blank lines, repeated columns, short
  and long rows, odd `replaced` cells and many forms of time. Logs that were empty, cut short,
  doubled, reversed or shuffled, and the report piped back in. Each was read rightly or refused with
  its line number.
- **Names** with markup, control characters, line breaks and wide letters. The SVG stayed well
  formed. The example's picture was looked at in a browser.
- **Swaps** at intervals of 1, 5, 15 and 60 minutes, some with `--misses 1`, and one in a window.
- **Opening hours:** 320 random schedules in eight zones, mostly over clock changes, against Python's
  zoneinfo. Only Havana differed, where the two copies of the zone database give different offsets.
- **Output** through a link, to standard output and to a full device.
- **Size:** a week of 1,000 stores took 7 s with the newest row first. With a fifth of the
  heartbeats lost and `--misses 1`, it took 15 s and 1.9 GB to print 2.4 million lines. The largest
  option values, and periods from a minute to the year 9999, caused no panic.
