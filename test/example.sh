#!/bin/sh
# Runs README.md's example, and checks the report against the faults that the example invents.
set -eu
example=$(dirname "$0")/../example

python3 "$example/heartbeats.py" > heartbeats.csv
"$PROGRAM" heartbeats.csv --stores "$example/stores.csv" --maintenance "$example/maintenance.csv" \
  --from 2027-01-04 --until 2027-01-11 --zone Europe/London --faults --svg strips.svg > report

# Leeds loses one more minute than its neighbors, to a lost heartbeat as its one server comes back.
cat > expected <<'END'
Incident  Began                Length  Open, down  Reach             Stores
       1  2027-01-05 13:10     3h 36m        1076  Regional: North   Carlisle, Durham, Leeds, Newcastle, York
       2  by 2027-01-07 13:05  4h 55m         295  Single store      Inverness
       3  2027-01-08 07:00     1h 25m          85  Single store      Exeter
       4  2027-01-09 09:30     1h 31m         235  Scattered stores  Aberdeen, Truro, York
       5  2027-01-09 23:30      5h 0m           0  Single store      Derby
       6  2027-01-10 11:02         3m           3  Single store      Bath

Monitor silent    Length
2027-01-07 09:20  3h 45m

Server faults: 10, not back: 1

Store      Server  Began                Heard again       One server  Open  Cut off  Shared
Bristol    b       2027-01-08 14:20     not back                3460  2020        0       -
Dundee     b       2027-01-04 18:40     2027-01-06 12:20        2500  1420        0       -
Leeds      a       by 2027-01-05 16:46  2027-01-05 23:10         384   384        0       -
Aberdeen   a       2027-01-09 02:00     2027-01-09 08:20         380    80        0       1
Dundee     a       2027-01-09 02:00     2027-01-09 08:20         380    80        0       1
Edinburgh  a       2027-01-09 02:00     2027-01-09 08:20         380   380        0       1
Glasgow    a       2027-01-09 02:00     2027-01-09 08:20         380    80        0       1
Inverness  a       2027-01-09 02:00     2027-01-09 08:20         380    20        0       1
Plymouth   a       2027-01-09 02:02     2027-01-09 10:42         520   222        0       1
Coventry   a       2027-01-10 03:00     2027-01-10 03:12          12     0        0       -

Shared  Began             Faults  Not back  Reach                                Stores
     1  2027-01-09 02:00       6         0  Regional: Scotland, and 1 elsewhere  Aberdeen, Dundee, Edinburgh, Glasgow, Inverness, Plymouth
END
sed -n '/^Incident/,$p' report | diff expected -

# The report has every line that README.md quotes from it.
sed -n '/^```text$/,/^```$/{/^```/!p;}' "$example/../README.md" > quoted
[ -s quoted ]
if grep -vxFf report quoted; then echo "README.md's lines above are out of date"; exit 1; fi

cmp strips.svg "$example/strips.svg" || { echo "example/strips.svg is out of date"; exit 1; }
