# Reviews

## 2027-01-07, at fe6cba7
A second review, which looked where the one below didn't. One more bug, and five more cases for the
owner to decide. All were seen in the built program. The code hasn't changed, so that review's bug
and cases are still open.

### Bug: a monitor that never stops is called silent for ten hours, and a five-hour outage reads 100%
The monitor logs its own heartbeat every 61 seconds, as a loop that sleeps for a minute might. The
servers send theirs every hour. Leeds is cut off from 02:00 to 07:00, and York is heard throughout.

    printf 'store,region,hours\nLeeds,North,24/7\nYork,North,24/7\n' > tmp/s.csv
    python3 - > tmp/log.csv <<'END'
    print("time,store,server")
    for s in range(12 * 3600):
        t = f"2027-01-04T{s // 3600:02}:{s // 60 % 60:02}:{s % 60:02}Z"
        if s % 61 == 0: print(f"{t},monitor,")
        if s % 3600 == 10:
            print(f"{t},York,a\n{t},York,b")
            if not 2 <= s // 3600 < 7: print(f"{t},Leeds,a\n{t},Leeds,b")
    END
    tmp/main tmp/log.csv --stores tmp/s.csv --from 2027-01-04 --until 2027-01-04T12:00 \
      --interval 60 --svg tmp/strips.svg

**The right answer** is an incident at Leeds of about 300 minutes, and about 58% for that store. The
monitor was never quiet for longer than its usual 61 seconds, and a store that stays unheard while
the monitor listens is shown as cut off (rule 8 in NOTES.md). With the monitor every 60 seconds, the
program prints 300 minutes and 58.33%. With the monitor's rows left out, it prints 300 and 54.61%.

**The program** gives Leeds `Cut off 0`, `Unknown 599` and `100.00%`, with no incident and no red on
its strip. It says that the monitor was silent from 02:01 for 9h 59m. The log has 589 of the
monitor's own heartbeats in that time.

- It also happens with 20 stores that send on the quarter hour (`--interval 15`), and a monitor that
  logs every 65 seconds. The store with the outage reads 100.00%, with 620 minutes unknown.
- It needs no drift. Let the monitor log on the minute, up to 0.3 seconds early or late. For those
  20 stores, the store with the outage has all 720 minutes unknown. For 200 stores that send every
  five minutes by the clock, it has 497 unknown, and 62 of its 300 minutes cut off.
- It didn't happen when the 20 stores' heartbeats were spread over the quarter hour.

NOTES.md says that a heartbeat which slips into the next minute is missed, and that a monitor's
brief return is still a silence. Those lines allow each step, and case 5 below is a mild form of
this. It's a bug because the result breaks rule 8, and because following README.md's advice to log
the monitor's heartbeats turns a right report into a wrong one.

### For the owner to decide
These go on from the six below. Unless an example is named, the period is 00:00 to 12:00, and the
stores are always open.

7. **Should the monitor's own heartbeats count if they're slower than the servers'?** The servers
   send every minute, and the whole chain is cut off for five hours. If the monitor logs every
   minute, that's a "Whole chain" incident, and each store reads 58.33%. If it logs every two
   minutes and misses none, it's "silent" for 4h 59m, and each store reads 100.00%.
8. **Should a store be cut off when each of its servers misses three heartbeats?** With
   `--interval 15`, a sends ten seconds after the quarter hour and b fifty. A region's line is down
   from 01:00:30 to 01:45:30, so each store loses six heartbeats in a row. Each reads 100.00%, with
   no incident, and all of the region's servers are on the repair list as a shared fault. With
   `--interval 1`, an outage of three minutes does the same.
9. **Should a store be blamed for the wait after its window?** A region's window is 01:00 to 02:00,
   and the work ends at 01:56. With `--interval 15`, the next heartbeats are due at 02:10, and they
   arrive. That's a "Regional" incident of ten minutes, and each store reads 98.50%. The same wait
   is excused after a silent monitor.
10. **Should a second `--maintenance` be refused?** Only the last file is used, with no warning.
    With the example's two windows in a file each, and Exeter's given first, Exeter is cut off for
    235 minutes and not 85.
11. **Should a comma in `replaced` be refused?** `"a > e, b > c"`, with a comma for the `;`, is read
    as one line whose second name is `e, b`. So c is taken to replace a. After a clean swap of b for
    c at 01:00, the store has 660 minutes on one server, and b is "not back".

### What else was tried, with no bug found
- **Known answers:** 900 logs made to the second, each with a real regional outage, failed servers
  or crashes of the monitor, and a swap in every store. Intervals were 1 to 10 minutes, and
  `--misses` 2 to 4. Each had the right number of incidents and faults, and the right region.
- **Order:** 400 random sets of overlapping incidents. The stores that README.md says are adjacent
  always were.
- **The picture:** the axis labels of 420 periods, from a minute to a year, in five zones and over
  clock changes, against Python's zoneinfo. A crowded picture was looked at in a browser.
- **Text:** lines that end in CR alone, Latin-1, UTF-16, gzip, stray quotes, two logs joined with
  both headers, and odd hours, zones and times. Each was read rightly or refused.
- **Files:** inputs from pipes, a log rotated during a run, `--svg` as a hard link to the log, and
  four runs saving one picture at once. A failed run kept the old picture. The example's downtime a
  day at a time added up to the week's.
- **Size:** 10,000 stores with a short log took 1 s, and 3,000 with a year of nightly windows each
  took 9 s. `--together 1440` was no slower than the default, on a report of 26 MB.

## 2027-01-07, at 90f74e8
One bug, and six cases for the owner to decide. All were seen in the built program.

### Bug: a store reads "Healthy", with no fault, hours after both of its servers died
Leeds has `b > c`. Both a and c die for good at 02:00. The retired b is still plugged in, and is
heard for two minutes in every ten.

    printf 'store,region,hours,replaced\nLeeds,North,24/7,b > c\n' > tmp/s.csv
    python3 - > tmp/log.csv <<'END'
    print("time,store,server")
    for m in range(720):
        t = f"2027-01-04T{m // 60:02}:{m % 60:02}:10Z"
        print(f"{t},monitor,")
        if m < 120: print(f"{t},Leeds,a")
        if 30 <= m < 120: print(f"{t},Leeds,c")
        if m < 30 or (m >= 130 and m % 10 < 2): print(f"{t},Leeds,b")
    END
    tmp/main tmp/log.csv --stores tmp/s.csv --from 2027-01-04 --until 2027-01-04T12:00 \
      --faults --svg tmp/strips.svg

**The right answer** is 120 healthy minutes, as neither server is heard after 02:00. A retired
server never hides a failure of the one that replaced it (the ticket, and rule 13 in NOTES.md).
README.md says that if only a retired server is heard, the store reads "One server" and both of its
servers have a fault. That would be 118 minutes on one server, with a and c not back. Those minutes
aren't healthy however question 1 below is answered.

**The program** prints `Healthy 238`, `One server 0`, `Cut off 482` and `Server faults: 0, not
back: 0`, and the picture has no "not back" label. If b is heard for three minutes in every ten, it
does print 120 healthy minutes and both faults.

- It also happens with `--interval 5`, when b is heard once every 20 minutes.
- It needs no replacement. If b dies for good at 02:00, and a is then heard for two minutes in every
  ten, the figures are the same, and the dead b isn't on the repair list.

### For the owner to decide
README.md, NOTES.md or the ticket allows each of these, but it could hurt a user. The period is
00:00 to 12:00, and the store is always open.

1. **Should a store with no working server read 100%?** This is the open question in NOTES.md. With
   `b > c`, a dies at 01:00 and c at 02:00, and the retired b keeps sending. The store reads 100.00%
   with no incident. With b unplugged it reads 16.66%, with an outage of ten hours. Without
   `--faults`, the report and the SVG are byte for byte those of a run in which c never fails. That
   is hard to square with "a retired server never hides a failure of the one that replaced it".
2. **Should a retirement carry over to a later log?** If c took over and died before this log
   begins, the log has only a and the retired b. So b is taken to be in service: 720 healthy minutes
   and no fault. Anyone who runs each day's or week's log by itself can meet this.
3. **Should one trial heartbeat retire a server for good?** c is heard once, at 00:30, and a and b
   work throughout. The store has 689 minutes on one server, and c is "not back".
4. **Should a log without the monitor's own heartbeats get a warning?** If every store is cut off
   for 140 minutes, that time is unknown and each reads 100.00%. With those heartbeats, it's a
   "Whole chain" incident and each reads 80.55%.
5. **Should a minute that the monitor's heartbeat skips shorten an outage?** The monitor logs every
   60.5 seconds, and two stores' servers every hour (`--interval 60`). An outage that's 298 minutes
   with a punctual monitor becomes 238, and the rest reads as healthy, apart from two unknown
   minutes. With `--interval 15`, 253 becomes 238.
6. **Should a server that dies in a window be listed, if the window outlasts the period?** b dies at
   01:00, as a window begins that lasts until midnight. The repair list says "not back: 0".

### What else was tried, with no bug found
- **Files:** a byte order mark, CRLF, padded and quoted cells, blank lines, repeated columns, short
  and long rows, odd `replaced` cells and many forms of time. Logs that were empty, cut short,
  doubled, reversed or shuffled, and the report piped back in. Each was read rightly or refused with
  its line number.
- **Names** with markup, control characters, line breaks and wide letters. The SVG stayed well
  formed. The example's picture was looked at in a browser.
- **Swaps** at intervals of 1, 5, 15 and 60 minutes, some with `--misses 1`, and one in a window.
- **Opening hours:** 320 random schedules in eight zones, mostly over clock changes, against Python's
  zoneinfo. Only Havana differed, where the two copies of the zone database give different offsets.
- **Output** through a link, to standard output and to a full device.
- **Size:** a week of 1,000 stores took 7 s with the newest row first. With a fifth of the
  heartbeats lost and `--misses 1`, it took 15 s and 1.9 GB to print 2.4 million lines. The largest
  option values, and periods from a minute to the year 9999, caused no panic.
