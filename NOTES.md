# Notes

## Open questions about the spec
Nobody could be asked, so each has the answer that the program gives today.

- **Is a store that's down to one server available?** Yes: it can still trade. Only time when it's cut off is downtime.
- **How is a silent monitor told from the whole chain being cut off?** From the stores' heartbeats alone it can't be, so time when nobody was heard is unknown. If the log also has the monitor's own heartbeats, at least as often as the servers', a chain-wide outage is seen and counted.
- **How short is the shortest outage?** Three missed heartbeats in a row, unless `--misses` says otherwise. Fewer are taken for lost messages.
- **Does a maintenance window hide all of its time?** No, only the minutes when a server was silent. Healthy minutes in a window still count as available.
- **What makes an outage regional?** It takes at least two stores of one region, and at least half of them.
- **Should the monitor be required to log its own heartbeats?** They're optional. Without them, a crash that's shorter than `--interval` is taken for lost heartbeats, so a monitor that keeps crashing can still show as stores being cut off.
- **Is a store down from the moment the monitor comes back, if it isn't heard again for long?** Yes, though it may have worked for up to an interval more. So a store whose planned work begins just after the monitor's return gets a short outage before its window.
- **Should stores that recovered before `--from` count toward an incident's reach?** They don't. A regional outage that began earlier reads "Single store" if only one store is still cut off when the period begins.
- **Should a heartbeat that's a few seconds late be forgiven?** No: times count in whole minutes, so one that slips into the next minute is missed. Two lost heartbeats and a late one are an outage, and with `--misses 1` the late one is enough.
- **Should unknown time be painted over maintenance and one server?** It isn't. On a month's strip, ten unknown minutes beside a store's maintenance show only on the monitor's row.
- **Should the report's times have an offset when the clocks go back?** They have none, so that night's 01:30 could be either.
- **Should a column such as `Zone` or `timezone` be refused?** It's ignored like any other, so those stores' hours are read in `--zone` without a warning.

## Rules that must always hold
1. Each store's minutes in all states add up exactly to the reporting period.
2. Time when the monitor was silent is shown as unknown, and no store is blamed or credited for it.
3. A store is never shown as cut off in a minute when one of its heartbeats arrived.
4. A store with counted downtime never reads 100%.
5. Even the shortest outage stays visible on its store's strip.
6. Every outage belongs to exactly one incident, and an incident's outages began together.
7. Every store has exactly one strip, however they're ordered.
8. Downtime is never hidden: a store that stays unheard while the monitor listens is shown as cut off, unless it's in maintenance.
9. Every cut-off minute is in an incident that names its store, and the incidents' downtime adds up to the stores'.

## Other rules
- Time before the log's first heartbeat and after its last is unknown.
- Heartbeats outside the period are used too, so an outage that began earlier keeps its true start.
- The monitor's own interval is the median gap between its own heartbeats, and applies from the first of them to the last. So if they pause while few stores are heard, that time is unknown. Everywhere else, "the interval" is the servers'.
- A monitor that comes back for less than the interval plus two minutes is still taken to be silent.
- A heartbeat that was due in the minute just before or after a silence of the monitor doesn't count as missed. After a silence, only whole intervals count.
- A server is judged in the same way on time when its store was heard, so a store's outage doesn't also show as a failed server. With `--misses 1`, the server that's due first can still show as failed just before the outage.
- If a store's first missed heartbeat was due in the minute before the monitor fell silent, it isn't cut off in that minute. A store that was already cut off stays so.
- A store that's heard at most an interval after the minute in which the monitor came back is taken to have recovered during the silence. So is a server that's heard that soon after its store came back.
- A server or a listed store that the log never names is silent throughout. To excuse a store that hasn't opened yet, give it a maintenance window.
- A row with an unlisted store, a third server or a bad time stops the run, with its line number.
- A time in `--from`, `--until` or a window has to be a whole minute. One that the clocks skip or repeat needs an offset.
- Opening hours follow the store's wall clock, and a day's hours can be given only once. Hours past midnight belong to the day on which they began.
- Only a store that's cut off has an outage. Failures of one server are drawn, but aren't grouped into incidents.
- An outage that outlasts a maintenance window begins when the window ends. A window or a silent monitor in the middle of an outage doesn't split it.
- An incident's start reads "by" a time if the monitor came back to find its first store cut off. Stores that were found that way at one time are grouped.
- An incident's length runs from its first cut-off minute in the period to its last. An incident that hit every store is called "Whole chain".
- The fullest groups of outages are formed first, so a stray failure doesn't split a large incident.
- The picture numbers the 20 incidents with the most stores, and then the most downtime. The printed report has them all.
- Where marks overlap on a strip, an outage covers all others. Next come one server, maintenance and unknown, so a short unknown time may show only on the monitor's row.
- Closed hours aren't shaded when the period is longer than about 100 days.
- `--svg` is refused if it names one of the inputs, even through a link or as the file that standard input is redirected from. A file that another program pipes in can't be recognized.
