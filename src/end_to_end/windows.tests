// What a maintenance window excuses, and what it doesn't.
import server/scenarios
import ./command { Answer, Files, heard_at, log_of, period, stores_of, windows_of }

with scenarios

test "neither an outage nor planned work is a fault" {
  files = Files {
    stores: stores_of(["Leeds,North,24/7", "York,North,24/7"]),
    windows: windows_of(["York,2027-01-04 09:11,2027-01-04 09:18"]),
    log: log_of([
      ("Leeds,a", "xxxx......xxxxxxxxxxxx"),
      ("Leeds,b", "xxxx.......xxxxxxxxxxx"),
      ("York,a", "xxxxxxxxxxxx.....xxxxx"),
      ("York,b", "xxxxxxxxxxxxxxxxxxxxxx"),
    ]),
  }

  expected = """
    2027-01-04 09:00 until 2027-01-04 09:20, UTC (20 minutes)

    Store  Region  Healthy  One server  Cut off  Maintenance  Unknown  Open, up  Open, down  Availability
    Leeds  North        14           0        6            0        0        14           6        70.00%
    York   North        15           0        0            5        0        15           0       100.00%

    Incident  Began             Length  Open, down  Reach         Stores
           1  2027-01-04 09:04      6m           6  Single store  Leeds

    Server faults: 0, not back: 0

    """
  expect files.run("{period("09:00", "09:20")} --faults") == Answer { stdout: expected }
}

test "an outage that outlasts a window begins when the window ends" {
  files = Files {
    stores: stores_of([
      "Ayr,North,Mon 09:00-10:00",
      "Rye,South,24/7",
      "Oban,North,Mon 09:00-09:08",
    ]),
    windows: windows_of(["Ayr,2027-01-04 09:04,2027-01-04 09:08"]),
    log: log_of([
      ("Ayr,a", "xxxxx.....xxxxxxxxxxxxxx"),
      ("Oban,a", "xxxxxxxxxxxxxxxxxxxxxxxx"),
      ("Rye,a", "xxxxxxxxxxxxxxxxxxxxxxxx"),
    ]),
  }

  expect files.run(period("09:00", "09:24")).rows("Incident")
    == ["1 2027-01-04 09:08 2m 2 Single store Ayr"]
}

test "a fault begins when its window ends, and both servers can have one at once" {
  files = Files {
    stores: stores_of(["Leeds,North,24/7", "York,North,24/7"]),
    windows: windows_of(["Leeds,2027-01-04 09:02,2027-01-04 09:12"]),
    log: log_of([
      ("Leeds,a", "xxx.....................xxx"),
      ("Leeds,b", "xxxxxxxxxxxxxxxxxxxxxxxxxxx"),
      ("York,a", "x.......xxxxxxxxxxxxxxxxxxx"),
      ("York,b", "xxxxxx......xxxxxxxxxxxxxxx"),
    ]),
  }

  expected = """
    2027-01-04 09:00 until 2027-01-04 09:20, UTC (20 minutes)

    Store  Region  Healthy  One server  Cut off  Maintenance  Unknown  Open, up  Open, down  Availability
    Leeds  North         3           8        0            9        0        11           0       100.00%
    York   North         9          11        0            0        0        20           0       100.00%

    Server faults: 3, not back: 0

    Store  Server  Began             Heard again       One server  Open  Cut off  Shared
    York   a       2027-01-04 09:01  2027-01-04 09:08           7     7        0       -
    York   b       2027-01-04 09:06  2027-01-04 09:12           6     6        0       -
    Leeds  a       2027-01-04 09:12  2027-01-04 09:24           8     8        0       -

    """
  expect files.run("{period("09:00", "09:20")} --faults") == Answer { stdout: expected }
}

test "the wait for a heartbeat after a window isn't charged, unless it takes a whole interval" {
  leeds = heard_at([0, 10, 85, 100, 115])
  york = heard_at([0, 90, 105])
  files = Files {
    stores: stores_of(["Leeds,North,24/7", "York,North,24/7", "Hull,North,24/7"]),
    windows: windows_of(["region:North,2027-01-04 09:15,2027-01-04 10:15"]),
    log: log_of([
      ("monitor,", "x".repeat(120)),
      ("Leeds,a", leeds),
      ("Leeds,b", leeds),
      ("York,a", york),
      ("York,b", york),
      ("Hull,a", heard_at([0, 15, 30, 45, 60, 75, 90, 105])),
      ("Hull,b", heard_at([0, 14, 89, 104, 119])),
    ]),
  }

  expected = """
    2027-01-04 09:00 until 2027-01-04 11:00, UTC (120 minutes)

    Store  Region  Healthy  One server  Cut off  Maintenance  Unknown  Open, up  Open, down  Availability
    Leeds  North        60           0        0           60        0        60           0       100.00%
    York   North        45           0       15           60        0        45          15        75.00%
    Hull   North        60           0        0           60        0        60           0       100.00%

    Incident  Began             Length  Open, down  Reach         Stores
           1  2027-01-04 10:15     15m          15  Single store  York

    Server faults: 0, not back: 0

    """
  expect files.run("{period("09:00", "11:00")} --interval 15 --faults")
    == Answer { stdout: expected }
}

test "with --misses 1, a server that first falls overdue after a window is charged" {
  files = Files {
    stores: stores_of(["Leeds,North,24/7", "York,North,24/7"]),
    windows: windows_of(["*,2027-01-04 10:00,2027-01-04 10:15"]),
    log: log_of([
      ("Leeds,a", heard_at([45, 60, 75, 90, 105])),
      ("Leeds,b", heard_at([46, 61, 88, 103])),
      ("York,a", heard_at([45, 60, 75, 90, 105])),
      ("York,b", heard_at([59, 88, 103])),
    ]),
  }

  expected = """
    2027-01-04 10:00 until 2027-01-04 10:45, UTC (45 minutes)

    Store  Region  Healthy  One server  Cut off  Maintenance  Unknown  Open, up  Open, down  Availability
    Leeds  North        33          12        0            0        0        45           0       100.00%
    York   North        31           0        0           14        0        31           0       100.00%

    Server faults: 1, not back: 0

    Store  Server  Began             Heard again       One server  Open  Cut off  Shared
    Leeds  b       2027-01-04 10:16  2027-01-04 10:28          12    12        0       -

    """
  expect files.run("{period("10:00", "10:45")} --interval 15 --misses 1 --faults")
    == Answer { stdout: expected }
}
