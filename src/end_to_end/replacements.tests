// What changes when the column "replaced" says that one server replaced another.
import server/scenarios
import ./command { Answer, Files, log_of, period, stores_of, windows_of, with_replaced }

with scenarios

test "a server that died and was replaced has one fault, until its replacement is heard" {
  files = Files {
    stores: stores_of(["Leeds,North,Mon-Sat 09:10-22:00,b > c"], with_replaced),
    log: log_of([
      ("Leeds,a", "xxxxxxxxxxxxxxxxxxxx"),
      ("Leeds,b", "xxxxx..............."),
      ("Leeds,c", "..............xxxxxx"),
    ]),
  }

  expected = """
    2027-01-04 09:00 until 2027-01-04 09:20, UTC (20 minutes)

    Store  Region  Healthy  One server  Cut off  Maintenance  Unknown  Open, up  Open, down  Availability
    Leeds  North        11           9        0            0        0        10           0       100.00%

    Server faults: 1, not back: 0

    Store  Server  Began             Heard again       One server  Open  Cut off  Shared
    Leeds  b       2027-01-04 09:05  2027-01-04 09:14           9     4        0       -

    """
  expect files.run("{period("09:00", "09:20")} --faults") == Answer { stdout: expected }
}

test "a swap with no gap costs nothing, even if the log runs backward" {
  log = log_of([
    ("Leeds,lds-1", "xxxxxxxxxxxx"),
    ("Leeds,lds-2", "xxxxxxx....."),
    ("Leeds,lds-3", ".....xxxxxxx"),
    ("York,a", "xxxxxxxxxxxx"),
    ("York,b", "xxxxxxxxxxxx"),
  ])
  backward = "time,store,server\n" + log.lines()[1..].sorted().reversed().join("\n")
  files = Files {
    stores: stores_of(["Leeds,North,24/7,lds-2>lds-3", "York,North,24/7,"], with_replaced),
    log: backward,
  }

  expected = """
    2027-01-04 09:00 until 2027-01-04 09:12, UTC (12 minutes)

    Store  Region  Healthy  One server  Cut off  Maintenance  Unknown  Open, up  Open, down  Availability
    Leeds  North        12           0        0            0        0        12           0       100.00%
    York   North        12           0        0            0        0        12           0       100.00%

    Server faults: 0, not back: 0

    """
  expect files.run("{period("09:00", "09:12")} --faults") == Answer { stdout: expected }
}

test "both servers can be replaced, and one of them twice" {
  files = Files {
    stores: stores_of(["Leeds,North,24/7,b > c > d; a > e", "York,North,24/7,"], with_replaced),
    windows: windows_of(["Leeds,2027-01-04 09:22,2027-01-04 09:26"]),
    log: log_of([
      ("Leeds,a", "xxxxxxxxxxxxxxxxxxxxxx........"),
      ("Leeds,b", "xx............................"),
      ("Leeds,c", "......xxxx...................."),
      ("Leeds,d", "..............xxxxxxxxxxxxxxxx"),
      ("Leeds,e", "..........................xxxx"),
      ("York,a", "xxxxxxxxxxxxxxxxxxxxxxxxxxxxxx"),
      ("York,b", "xxxxxxxxxxxxxxxxxxxxxxxxxxxxxx"),
    ]),
  }

  expected = """
    2027-01-04 09:00 until 2027-01-04 09:30, UTC (30 minutes)

    Store  Region  Healthy  One server  Cut off  Maintenance  Unknown  Open, up  Open, down  Availability
    Leeds  North        18           8        0            4        0        26           0       100.00%
    York   North        30           0        0            0        0        30           0       100.00%

    Server faults: 2, not back: 0

    Store  Server  Began             Heard again       One server  Open  Cut off  Shared
    Leeds  b       2027-01-04 09:02  2027-01-04 09:06           4     4        0       -
    Leeds  c       2027-01-04 09:10  2027-01-04 09:14           4     4        0       -

    """
  expect files.run("{period("09:00", "09:30")} --faults") == Answer { stdout: expected }
}

test "a line's first name is in service until the next is heard, even if the log never names it" {
  files = Files {
    stores: stores_of(["Leeds,North,24/7,b > c", "York,North,24/7,b > c"], with_replaced),
    log: log_of([
      ("Leeds,a", "xxxxxxxxxxxxxxx"),
      ("Leeds,b", "xxxxxxxxx......"),
      ("York,a", "xxxxxxxxxxxxxxx"),
      ("York,c", "......xxxxxxxxx"),
    ]),
  }

  expected = """
    2027-01-04 09:00 until 2027-01-04 09:15, UTC (15 minutes)

    Store  Region  Healthy  One server  Cut off  Maintenance  Unknown  Open, up  Open, down  Availability
    Leeds  North         9           6        0            0        0        15           0       100.00%
    York   North         9           6        0            0        0        15           0       100.00%

    Server faults: 2, not back: 1

    Store  Server  Began                Heard again       One server  Open  Cut off  Shared
    Leeds  b       2027-01-04 09:09     not back                   6     6        0       -
    York   b       by 2027-01-04 09:00  2027-01-04 09:06           6     6        0       -

    """
  expect files.run("{period("09:00", "09:15")} --faults") == Answer { stdout: expected }
}

test "a store can be cut off while it waits for a replacement" {
  files = Files {
    stores: stores_of(["Leeds,North,24/7,b > c", "York,North,24/7,"], with_replaced),
    log: log_of([
      ("Leeds,a", "xxxxxxxx......xxxxxx"),
      ("Leeds,b", "xxx................."),
      ("Leeds,c", "..............xxxxxx"),
      ("York,a", "xxxxxxxxxxxxxxxxxxxx"),
      ("York,b", "xxxxxxxxxxxxxxxxxxxx"),
    ]),
  }

  expected = """
    2027-01-04 09:00 until 2027-01-04 09:20, UTC (20 minutes)

    Store  Region  Healthy  One server  Cut off  Maintenance  Unknown  Open, up  Open, down  Availability
    Leeds  North         9           5        6            0        0        14           6        70.00%
    York   North        20           0        0            0        0        20           0       100.00%

    Incident  Began             Length  Open, down  Reach         Stores
           1  2027-01-04 09:08      6m           6  Single store  Leeds

    """
  expect files.run(period("09:00", "09:20")) == Answer { stdout: expected }
}

test "a retired server doesn't hide the failure of its replacement" {
  files = Files {
    stores: stores_of(["Leeds,North,24/7,b > c"], with_replaced),
    log: log_of([
      ("Leeds,a", "xxxxxxxxxxxxxxxxxxxx"),
      ("Leeds,b", "xxxxxxxxxxxxxxxxxxxx"),
      ("Leeds,c", "....xxxxxxxx........"),
    ]),
  }

  expected = """
    2027-01-04 09:00 until 2027-01-04 09:20, UTC (20 minutes)

    Store  Region  Healthy  One server  Cut off  Maintenance  Unknown  Open, up  Open, down  Availability
    Leeds  North        12           8        0            0        0        20           0       100.00%

    Server faults: 1, not back: 1

    Store  Server  Began             Heard again  One server  Open  Cut off  Shared
    Leeds  c       2027-01-04 09:12  not back              8     8        0       -

    """
  expect files.run("{period("09:00", "09:20")} --faults") == Answer { stdout: expected }
}

test "a store isn't cut off while its retired server is heard, and nor is the monitor silent" {
  stores = stores_of(["Leeds,North,24/7,b > c"], with_replaced)
  servers = [
    ("Leeds,a", "xxxxxx..........xxxx"),
    ("Leeds,b", "xxxxxxxxxxxx........"),
    ("Leeds,c", "...xxx..........xxxx"),
  ]
  alone = Files { stores, log: log_of(servers) }
  expect alone.run(period("09:00", "09:20")).rows("Store Region")
    == ["Leeds North 10 6 0 0 4 16 0 100.00%"]

  monitored = Files { stores, log: log_of(servers + [("monitor,", "x".repeat(20)[..])]) }
  expect monitored.run(period("09:00", "09:20")).rows("Store Region")
    == ["Leeds North 10 6 4 0 0 16 4 80.00%"]
}

test "a retired server that's heard just before and after an outage puts no minute on one server" {
  files = Files {
    stores: stores_of(["Leeds,North,24/7,b > c"], with_replaced),
    log: log_of([
      ("Leeds,a", "xxxxxx..........xxxx"),
      ("Leeds,b", "xxxxxxx........xxxxx"),
      ("Leeds,c", "...xxx..........xxxx"),
      ("monitor,", "xxxxxxxxxxxxxxxxxxxx"),
    ]),
  }

  expect files.run(period("09:00", "09:20")).rows("Store Region")
    == ["Leeds North 12 0 8 0 0 12 8 60.00%"]
}

test "both servers are labeled as not back while only a retired one is heard" {
  files = Files {
    stores: stores_of(["Leeds,North,24/7,b > c"], with_replaced),
    log: log_of([
      ("Leeds,a", "xxxxxxxxxxxx............"),
      ("Leeds,b", "xxxxxxxxxxxxxxxxxxxxxxxx"),
      ("Leeds,c", "...xxxxx................"),
    ]),
  }

  answer = files.run("{period("09:00", "09:24")} --faults --svg out.svg")
  expect answer.picture().contains(">c, a not back<")
  expect answer.stdout.contains("Server faults: 2, not back: 2\n")
}

test "an empty replaced column changes no report or picture" {
  log = log_of([
    ("Leeds,b", "xxxx.....xxx....xxx"),
    ("Leeds,a", "xxxx.....xxx"),
    ("York,a", "x".repeat(24)),
  ])
  empty = stores_of(["Leeds,North,24/7,", "York,North,24/7, "], with_replaced)
  missing = stores_of(["Leeds,North,24/7", "York,North,24/7"])
  options = "{period("09:00", "09:24")} --faults --svg out.svg"
  answer = Files { stores: empty, log }.run(options)
  expect answer.svg is not none and answer == Files { stores: missing, log }.run(options)
}

test "a name in no line is a third server if there's no free place" {
  files = Files {
    stores: stores_of(["Leeds,North,24/7,b > c"], with_replaced),
    log: log_of([
      ("Leeds,a", "xxxxx"),
      ("Leeds,b", "xx..."),
      ("Leeds,c", "..xxx"),
      ("Leeds,d", "....x"),
    ]),
  }

  message = `-:12: "d" would be a third server in "Leeds"`
  advice = `If it replaced one, say so in the column "replaced" of the list of stores`
  expect files.run(period("09:00", "09:05"))
    == Answer { exit_code: 1, stderr: "strips: {message}. {advice}\n" }
}

test "a mistake in the replaced column stops the run" {
  files = Files {
    stores: stores_of(["Leeds,North,24/7,", "York,North,24/7,b > c; c > d"], with_replaced),
    log: log_of([("Leeds,a", "xxxxx"), ("Leeds,b", "xxxxx")]),
  }

  message = `stores.csv:3: column "replaced": "c" is given twice`
  expect files.run(period("09:00", "09:05"))
    == Answer { exit_code: 1, stderr: "strips: {message}\n" }
}

test "a name is only retired if its replacement is heard in this log, even before the period" {
  files = Files {
    stores: stores_of(["Leeds,North,24/7,b > c", "York,North,24/7,b > c"], with_replaced),
    log: log_of(
      [
        ("Leeds,a", "xxxxxxxxxxxx"),
        ("Leeds,b", "xxxxxxxxxxxx"),
        ("York,a", "xxxxxxxxxxxx"),
        ("York,b", "xxxxxxxxxxxx"),
        ("York,c", "x..........."),
      ],
      start: "2027-01-04T08:58",
    ),
  }

  expected = """
    2027-01-04 09:00 until 2027-01-04 09:10, UTC (10 minutes)

    Store  Region  Healthy  One server  Cut off  Maintenance  Unknown  Open, up  Open, down  Availability
    Leeds  North        10           0        0            0        0        10           0       100.00%
    York   North         0          10        0            0        0        10           0       100.00%

    Server faults: 1, not back: 1

    Store  Server  Began             Heard again  One server  Open  Cut off  Shared
    York   c       2027-01-04 08:59  not back             10    10        0       -

    """
  expect files.run("{period("09:00", "09:10")} --faults") == Answer { stdout: expected }
}
