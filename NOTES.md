# Notes

## Open questions about the spec
Nobody could be asked, so each has the answer that the program gives today.

- **Is a store that's down to one server available?** Yes: it can still trade. Only time when it's cut off is downtime.
- **How is a silent monitor told from the whole chain being cut off?** From the stores' heartbeats alone it can't be, so time when nobody was heard is unknown. If the log also has the monitor's own heartbeats, a chain-wide outage is seen and counted.
- **How short is the shortest outage?** Three missed heartbeats in a row, unless `--misses` says otherwise. Fewer are taken for lost messages.
- **Does a maintenance window hide all of its time?** No, only the minutes when a server was silent. Healthy minutes in a window still count as available.
- **What makes an outage regional?** It takes at least two stores of one region, and at least half of them.

## Rules that must always hold
1. Each store's minutes in all states add up exactly to the reporting period.
2. Time when the monitor was silent is shown as unknown, and no store is blamed or credited for it.
3. A store is never shown as cut off in a minute when one of its heartbeats arrived.
4. A store with counted downtime never reads 100%.
5. Even the shortest outage stays visible on its store's strip.
6. Every outage belongs to exactly one incident, and an incident's outages began together.
7. Every store has exactly one strip, however they're ordered.
