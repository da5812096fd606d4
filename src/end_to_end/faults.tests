// When a server has a fault, and what the repair list says of it.
import server/scenarios
import ./command { Answer, Files, log_of, period, stores_of, windows_of, with_replaced }

with scenarios

test "a server that fails and comes back is a fault, and two lost heartbeats aren't" {
  files = Files {
    stores: stores_of(["Leeds,North,Mon-Sat 09:10-22:00"]),
    log: log_of([("Leeds,a", "xxxxxxxxxxxxxxxx..xxxx"), ("Leeds,b", "xxxxx.........xxxxxxxx")]),
  }

  expected = """
    2027-01-04 09:00 until 2027-01-04 09:20, UTC (20 minutes)

    Store  Region  Healthy  One server  Cut off  Maintenance  Unknown  Open, up  Open, down  Availability
    Leeds  North        11           9        0            0        0        10           0       100.00%

    Server faults: 1, not back: 0

    Store  Server  Began             Heard again       One server  Open  Cut off  Shared
    Leeds  b       2027-01-04 09:05  2027-01-04 09:14           9     4        0       -

    """
  expect files.run("{period("09:00", "09:20")} --faults") == Answer { stdout: expected }
}

test "a fault keeps its start before the period, through an outage and a silent monitor" {
  files = Files {
    stores: stores_of(["Leeds,North,24/7", "York,North,24/7"]),
    log: log_of(
      [
        ("Leeds,a", "xxxxxxxxxxxxxxx.....xxxxx.....xxxxxxxxxxxx"),
        ("Leeds,b", "xxxxx....................................."),
        ("York,a", "xxxxxxxxxxxxxxxxxxxxxxxxx.....xxxxxxxxxxxx"),
        ("York,b", "xxxxxxxxxxxxxxxxxxxxxxxxx.....xxxxxxxxxxxx"),
      ],
      start: "2027-01-04T08:50",
    ),
  }

  expected = """
    2027-01-04 09:00 until 2027-01-04 09:30, UTC (30 minutes)

    Store  Region  Healthy  One server  Cut off  Maintenance  Unknown  Open, up  Open, down  Availability
    Leeds  North         0          20        5            0        5        20           5        80.00%
    York   North        25           0        0            0        5        25           0       100.00%

    Incident  Began             Length  Open, down  Reach         Stores
           1  2027-01-04 09:05      5m           5  Single store  Leeds

    Monitor silent    Length
    2027-01-04 09:15      5m

    Server faults: 1, not back: 1

    Store  Server  Began             Heard again  One server  Open  Cut off  Shared
    Leeds  b       2027-01-04 08:55  not back             20    20        5       -

    """
  expect files.run("{period("09:00", "09:30")} --faults") == Answer { stdout: expected }
}

test "a server that's never named, or isn't back with its store, has a fault by that time" {
  files = Files {
    stores: stores_of(["Leeds,North,24/7", "York,North,24/7", "Bath,South,24/7"]),
    log: log_of([
      ("Bath,a", "xxxxxxxxxxxxxxxxxxxxxx"),
      ("Leeds,a", "xxxx......xxxxxxxxxxxx"),
      ("Leeds,b", "xxxx.................."),
      ("York,a", "xxxx............xxxxxx"),
      ("York,b", "xxxx.......xxxxxxxxxxx"),
    ]),
  }

  expected = """
    2027-01-04 09:00 until 2027-01-04 09:20, UTC (20 minutes)

    Store  Region  Healthy  One server  Cut off  Maintenance  Unknown  Open, up  Open, down  Availability
    Leeds  North         4          10        6            0        0        14           6        70.00%
    York   North         8           5        7            0        0        13           7        65.00%
    Bath   South         0          20        0            0        0        20           0       100.00%

    Incident  Began             Length  Open, down  Reach            Stores
           1  2027-01-04 09:04      7m          13  Regional: North  Leeds, York

    Server faults: 3, not back: 2

    Store  Server     Began                Heard again       One server  Open  Cut off  Shared
    Bath   (unnamed)  by 2027-01-04 09:00  not back                  20    20        0       -
    Leeds  b          by 2027-01-04 09:10  not back                  10    10        0       1
    York   a          by 2027-01-04 09:11  2027-01-04 09:16           5     5        0       1

    Shared  Began                Faults  Not back  Reach            Stores
         1  by 2027-01-04 09:10       2         1  Regional: North  Leeds, York

    """
  expect files.run("{period("09:00", "09:20")} --faults") == Answer { stdout: expected }
}

test "a server that comes back with its store is charged with the outage, but not a later one" {
  files = Files {
    stores: stores_of([
      "Ayr,North,Mon 09:00-10:00",
      "Rye,South,24/7",
      "Oban,North,Mon 09:00-09:08",
    ]),
    windows: windows_of(["Rye,2027-01-04 09:17,2027-01-04 09:20"]),
    log: log_of([
      ("Ayr,a", "xxxxxxx....xxxx....xxxxx"),
      ("Ayr,b", "xx..........xxx....xxxxx"),
      ("Rye,a", "xxxxxxxxxxxxxxxxxxxxxxxx"),
      ("Rye,b", "xxxxxxxxxxxxxxxxxxxxxxxx"),
    ]),
  }

  answer = files.run("{period("09:00", "09:24")} --faults")
  expect answer.rows("Store Server") == ["Ayr b 2027-01-04 09:02 2027-01-04 09:12 5 5 4 -"]
  expect answer.rows("Shared") == []
}

test "faults are in the report's zone, and follow the interval" {
  files = Files {
    stores: stores_of(["Leeds,North,Mon-Sat 11:00-22:00", "York,North,24/7"]),
    log: log_of(
      [
        ("Leeds,lds-1", "x....".repeat(6) + ".".repeat(20) + "x....".repeat(14)),
        ("Leeds,lds-2", ".." + "x....".repeat(6) + ".".repeat(60) + "x....".repeat(6)),
        ("York,yrk-1", "." + "x....".repeat(6) + ".".repeat(20) + "x....".repeat(6)),
        ("York,yrk-2", "..." + "x....".repeat(6) + ".".repeat(20) + "x....".repeat(14)),
      ],
      start: "2027-07-05T08:50",
    ),
  }

  expected = """
    2027-07-05 10:00 until 2027-07-05 11:40, Europe/London (100 minutes)

    Store  Region  Healthy  One server  Cut off  Maintenance  Unknown  Open, up  Open, down  Availability
    Leeds  North        37          42        0            0       21        40           0       100.00%
    York   North        50          29        0            0       21        79           0       100.00%

    Monitor silent    Length
    2027-07-05 10:19     21m

    Server faults: 2, not back: 1

    Store  Server  Began                Heard again       One server  Open  Cut off  Shared
    York   yrk-1   2027-07-05 11:11     not back                  29    29        0       -
    Leeds  lds-2   by 2027-07-05 10:40  2027-07-05 11:22          42    22        0       -

    """
  expect files.run(
    "--from 2027-07-05T10:00 --until 2027-07-05T11:40 --zone Europe/London --interval 5 --faults"
  ) == Answer { stdout: expected }
}

test "a dead server is noticed when its store is heard for only two minutes at a time" {
  files = Files {
    stores: stores_of(["Leeds,North,24/7,", "York,North,24/7,b > c"], with_replaced),
    log: log_of([
      ("monitor,", "xxxxxxxxxxxxxxxxxxxxxxxxxxxxxxxxxxxxxxxx"),
      ("Leeds,a", "xxxxx.....xx........xx........xx........"),
      ("Leeds,b", "xxxxx..................................."),
      ("York,a", "xxxxx..................................."),
      ("York,b", "xx........xx........xx........xx........"),
      ("York,c", "..xxx..................................."),
    ]),
  }

  expected = """
    2027-01-04 09:00 until 2027-01-04 09:40, UTC (40 minutes)

    Store  Region  Healthy  One server  Cut off  Maintenance  Unknown  Open, up  Open, down  Availability
    Leeds  North         5           6       29            0        0        11          29        27.50%
    York   North         5           6       29            0        0        11          29        27.50%

    Incident  Began             Length  Open, down  Reach        Stores
           1  2027-01-04 09:05      5m          10  Whole chain  Leeds, York
           2  2027-01-04 09:12      8m          16  Whole chain  Leeds, York
           3  2027-01-04 09:22      8m          16  Whole chain  Leeds, York
           4  2027-01-04 09:32      8m          16  Whole chain  Leeds, York

    Server faults: 3, not back: 3

    Store  Server  Began                Heard again  One server  Open  Cut off  Shared
    Leeds  b       by 2027-01-04 09:10  not back              6     6       24       1
    York   a       by 2027-01-04 09:10  not back              6     6       24       1
    York   c       by 2027-01-04 09:10  not back              6     6       24       1

    Shared  Began                Faults  Not back  Reach        Stores
         1  by 2027-01-04 09:10       3         3  Whole chain  Leeds, York

    """
  expect files.run("{period("09:00", "09:40")} --faults") == Answer { stdout: expected }
}

test "a server is silent once it's overdue for five minutes between outages, and not for four" {
  files = Files {
    stores: stores_of(["Leeds,North,24/7", "York,North,24/7"]),
    log: log_of([
      ("monitor,", "xxxxxxxxxxxxxxxxxxxxxxxxxxxxxxxxxxxxxxxx"),
      ("Leeds,a", "xxxxx.....xx........xx..........xxxxxxxx"),
      ("Leeds,b", "xxxxx...........................xxxxxxxx"),
      ("York,a", "xxxxx.....xx........xx....x.....xxxxxxxx"),
      ("York,b", "xxxxx...........................xxxxxxxx"),
    ]),
  }

  expected = """
    2027-01-04 09:00 until 2027-01-04 09:40, UTC (40 minutes)

    Store  Region  Healthy  One server  Cut off  Maintenance  Unknown  Open, up  Open, down  Availability
    Leeds  North        17           0       23            0        0        17          23        42.50%
    York   North        13           5       22            0        0        18          22        45.00%

    Incident  Began             Length  Open, down  Reach         Stores
           1  2027-01-04 09:05      5m          10  Whole chain   Leeds, York
           2  2027-01-04 09:12      8m          16  Whole chain   Leeds, York
           3  2027-01-04 09:22     10m          14  Whole chain   Leeds, York
           4  2027-01-04 09:27      5m           5  Single store  York

    Server faults: 1, not back: 0

    Store  Server  Began                Heard again       One server  Open  Cut off  Shared
    York   b       by 2027-01-04 09:10  2027-01-04 09:32           5     5       17       -

    """
  expect files.run("{period("09:00", "09:40")} --faults") == Answer { stdout: expected }
}

test "a short outage that takes the servers' heartbeats in different minutes is two faults" {
  files = Files {
    stores: stores_of(["Leeds,North,24/7"]),
    log: log_of([
      ("Leeds,a", "xxxxx...xxxx"),
      ("Leeds,b", "xxxx...xxxxx"),
      ("monitor,", "xxxxxxxxxxxx"),
    ]),
  }

  expected = """
    2027-01-04 09:00 until 2027-01-04 09:12, UTC (12 minutes)

    Store  Region  Healthy  One server  Cut off  Maintenance  Unknown  Open, up  Open, down  Availability
    Leeds  North         8           4        0            0        0        12           0       100.00%

    Server faults: 2, not back: 0

    Store  Server  Began             Heard again       One server  Open  Cut off  Shared
    Leeds  b       2027-01-04 09:04  2027-01-04 09:07           3     3        0       -
    Leeds  a       2027-01-04 09:05  2027-01-04 09:08           3     3        0       -

    """
  expect files.run("{period("09:00", "09:12")} --faults") == Answer { stdout: expected }
}
