# Notes

## Rules that must always hold
1. Each store's minutes in all states add up exactly to the reporting period.
2. Time when the monitor was silent is shown as unknown, and no store is blamed or credited for it.
3. A store is never shown as cut off in a minute when one of its heartbeats arrived, even a retired server's.
4. A store with counted downtime never reads 100%.
5. Even the shortest outage stays visible on its store's strip.
6. Every cut-off minute is in an outage, which belongs to exactly one incident that names its store. An incident's outages began together, and the incidents' downtime adds up to the stores'.
7. Every store has exactly one strip, however they're ordered.
8. Downtime is never hidden: a store that stays unheard while the monitor listens is shown as cut off, unless it's in maintenance.
9. Every minute that a store spent on one server is in a fault of each server that was silent then, exactly once.
10. No server is charged a minute in which it was heard, or in which its store was cut off, in maintenance or unknown.
11. Asking for faults changes no figure, incident, mark or order of stores.
12. A retired server never hides a failure of the one that replaced it.
13. A swap with no gap in heartbeats costs the store nothing: no fault, and no minute on one server.
14. A monitor that logs about once a minute, always on time, never hides an outage.
15. However often its line drops, a store never reads healthy once a dead server has been overdue for (`--misses` + 2) × `--interval` minutes in all, while neither the store nor the monitor was silent.
16. A store or a server that's overdue in a window's last minute, and is heard less than an interval after the window ends, is never charged for that wait.

## Other rules

### Input
- A time in `--from`, `--until` or a window has to be a whole minute. One that the clocks skip or repeat needs an offset.
- Opening hours follow the store's wall clock, and a day's hours can be given only once. Hours past midnight belong to the day on which they began.
- A `;` at the end of a `replaced` cell is an empty name, and a name with `>` or `;` in it can't be given.
- `--svg` names an input even through a link, or as the file that standard input is redirected from.

### Silences and windows
- The monitor's heartbeats count in whole seconds, and its rows in the same second are one. The median of an even number of gaps is the longer of the middle two.
- Each row of the maintenance file is extended by itself, even if it touches or overlaps another. A retired server's heartbeat ends the store's wait, and not its replacement's.

### Incidents and faults
- A window or a silent monitor in the middle doesn't split an outage or a fault, and an outage doesn't split a fault. One that began in a window and outlasts it begins when the window ends.
- The fullest groups are formed first, so a stray failure doesn't split a large one. A group reads "by" a time if any member of its first minute does.
- An incident's length runs from its first cut-off minute in the period to its last, and its reach counts only the stores that have one. So a regional outage that began earlier reads "Single store" if only one store is still cut off.
- A minute when both servers were silent, but the store wasn't, is in a fault of each.
- The faults that aren't back, and then the rest, go by `Began`, then as the stores are listed, then by the server's name as printed. That's `(unnamed)` if neither the log nor `replaced` names it.

### The picture
- It lists the 20 incidents with the most stores and then the most downtime, and the 20 shared faults with the most stores, keeping the earliest of equals. It cuts a long reach or list of stores short with "…". The printed report has them all in full.
- A server is labeled "not back" only if it has such a fault in the period, and under that fault's name. The picture grows wider to fit the labels.
- Where marks overlap on a strip, an outage covers all others. Next come one server, maintenance and unknown, so a short unknown time may show only on the monitor's row.
- Closed hours aren't shaded when the period is longer than about 100 days.
