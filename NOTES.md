# Notes

## Rules that must always hold
1. Each store's minutes in all states add up exactly to the reporting period.
2. Time when the monitor was silent is shown as unknown, and no store is blamed or credited for it.
3. A store is never shown as cut off in a minute when one of its heartbeats arrived, even a retired server's.
4. A store with counted downtime never reads 100%.
5. Even the shortest outage stays visible on its store's strip.
6. Every outage belongs to exactly one incident, and an incident's outages began together.
7. Every store has exactly one strip, however they're ordered.
8. Downtime is never hidden: a store that stays unheard while the monitor listens is shown as cut off, unless it's in maintenance.
9. Every cut-off minute is in an incident that names its store, and the incidents' downtime adds up to the stores'.
10. Every minute that a store spent on one server is in a fault of each server that was silent then, exactly once.
11. No server is charged a minute in which it was heard, or in which its store was cut off, in maintenance or unknown.
12. Asking for faults changes no figure, incident, mark or order of stores.
13. A retired server never hides a failure of the one that replaced it.
14. A swap with no gap in heartbeats costs the store nothing: no fault, and no minute on one server.
15. If the `replaced` column is missing or empty, it changes no report or picture.
16. A monitor that logs about once a minute, always on time, never hides an outage.
17. However often its line drops, a store never reads healthy once a dead server has been overdue for (`--misses` + 2) × `--interval` minutes in all, while the store was neither cut off nor unknown.
18. A store or a server that's overdue in a window's last minute, and is heard less than an interval after the window ends, is never charged for that wait.

## Other rules
- Time before the log's first heartbeat and after its last is unknown.
- Heartbeats outside the period are used too, so an outage that began earlier keeps its true start.
- The monitor's own interval is the median gap between its own heartbeats, and applies from the first of them to the last. So if one is late while few stores are heard, that time is unknown. Everywhere else, "the interval" is the servers'.
- To tell whether the monitor is on time, fractions of a second are dropped, and its rows in the same second are one heartbeat. The median of an even number of gaps is the longer of the middle two.
- A monitor that's slower than the servers can still be called silent at each end of a whole-chain outage, between the last store that's heard and its own next heartbeat, and between its last and the first store that's back.
- Without the monitor's own heartbeats, a monitor that keeps crashing for less than `--interval` can show as stores being cut off.
- Times count in whole minutes, so a heartbeat that slips into the next minute is missed. Two lost heartbeats and a late one are an outage, and with `--misses 1` the late one is enough.
- A monitor that comes back for less than the interval plus two minutes is still taken to be silent, even if its own heartbeats are on time then.
- A heartbeat that was due in the minute just before or after a silence of the monitor doesn't count as missed. After a silence, only whole intervals count.
- A server is judged in the same way on time when its store was heard, so a store's outage doesn't also show as a failed server. With `--misses 1`, the server that's due first can still show as failed just before the outage.
- Toward a server's overdue minutes in all, a store that's wholly silent in a window is taken as cut off, so those minutes don't count. The minutes next to an outage or a silent monitor do.
- If a store's first missed heartbeat was due in the minute before the monitor fell silent, it isn't cut off in that minute. A store that was already cut off stays so.
- A store that's heard at most an interval after the minute in which the monitor came back is taken to have recovered during the silence. So is a server that's heard that soon after its store came back.
- A store that stays unheard for longer is down from the moment the monitor comes back. So one whose planned work begins just after that gets a short outage before its window.
- A line of names in `replaced` is one server. It's the first name's until a later one is heard, and from the minute of a name's first heartbeat every name before it is retired. That's for good, even if the new server was only tried out, and a name that's first heard after a later one is never in service.
- A retired server's heartbeats don't count for its replacement. They still show that its store was reached and that the monitor was listening.
- A name in no line takes a place that no line has, and is a third server if there's none.
- An empty name, a line of one name, a name that's given twice or a third line in `replaced` stops the run, with its line number. So does a `;` at the end of the cell. A name with `>` or `;` in it can't be given.
- A server or a listed store that the log never names is silent throughout. To excuse a store that hasn't opened yet, give it a maintenance window.
- A row with an unlisted store, a third server or a bad time stops the run, with its line number.
- A column such as `Zone` or `timezone` is ignored like any other, so those stores' hours are read in `--zone` without a warning.
- A time in `--from`, `--until` or a window has to be a whole minute. One that the clocks skip or repeat needs an offset.
- The report's times have no offset, so 01:30 on the night when the clocks go back could be either.
- Opening hours follow the store's wall clock, and a day's hours can be given only once. Hours past midnight belong to the day on which they began.
- Only a store that's cut off has an outage. A failure of one server is a fault, and faults are never grouped with outages.
- Each row of the maintenance file is extended by itself, even if it touches or overlaps another. A retired server's heartbeat ends the store's wait, and not its replacement's.
- The minutes that are added to a window cover the whole store. So they also excuse its other server, even a dead one.
- An outage that outlasts a maintenance window begins when the window ends. A window or a silent monitor in the middle of an outage doesn't split it.
- An incident's start reads "by" a time if the monitor came back to find its first store cut off. Stores that were found that way at one time are grouped.
- An incident's length runs from its first cut-off minute in the period to its last. An incident that hit every store is called "Whole chain".
- Stores that recovered before `--from` don't count toward an incident's reach. A regional outage that began earlier reads "Single store" if only one store is still cut off when the period begins.
- The fullest groups of outages are formed first, so a stray failure doesn't split a large incident.
- A fault is one silence of one server that has a "One server" minute in the period. An outage, a window or a silent monitor in the middle doesn't split it.
- A server with no fault in the period is neither listed nor labeled as "not back". That goes for one that died after the period, and for one whose store was cut off, in maintenance or unknown for all of its silence in the period.
- A fault and its "not back" label have the name that was in service when it began. A replacement's first heartbeat ends it, and is its `Heard again`.
- A fault begins at its silence's first "One server" minute, even before the period, so one that outlasts a window begins when the window ends. That reads "by" a time if the store was unknown or cut off in the minute before.
- A minute when both servers were silent, too briefly to cut the store off, counts for both.
- Faults that aren't back are listed first. Each part is in order of `Began`, then as the stores are listed, then by the server's name as printed, which is `(unnamed)` if neither the log nor `replaced` names it.
- Faults are grouped by `Began` just as outages are, and a group that hit two or more stores is shared. It reads "by" a time if any fault of its first minute does.
- The picture numbers the 20 incidents with the most stores, and then the most downtime. The printed report has them all.
- The picture cuts a long reach short with "…". The printed report has all of it.
- With `--faults`, the picture lists the 20 shared faults with the most stores, the earliest of equals, as "Shared 1" and so on. It grows wider to fit the names of servers that aren't back.
- Where marks overlap on a strip, an outage covers all others. Next come one server, maintenance and unknown, so a short unknown time may show only on the monitor's row.
- Closed hours aren't shaded when the period is longer than about 100 days.
- `--stores`, `--maintenance` and `--svg` are refused a second time even with the same file. Any other option that's repeated has its last value.
- `--svg` is refused if it names one of the inputs, even through a link or as the file that standard input is redirected from. A file that another program pipes in can't be recognized.
