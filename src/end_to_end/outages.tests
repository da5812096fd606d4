// When an outage begins and ends, and which outages are one incident.
import server/scenarios
import ./command { Answer, Files, log_of, period, stores_of, windows_of }

with scenarios

test "an outage keeps its start when the period begins in the middle of it" {
  files = Files {
    stores: stores_of([
      "Ayr,North,Mon 09:00-10:00",
      "Rye,South,24/7",
      "Oban,North,Mon 09:00-09:08",
    ]),
    log: log_of([
      ("Ayr,a", "xxxx.....xxx....xxxxxxxx"),
      ("Ayr,b", "xxxx.....xxx....xxx....x"),
      ("Oban,a", "xxxxx....xxx....xxxxxxxx"),
      ("Oban,b", "xxxxx....xxx....xxxxxxxx"),
      ("Rye,a", "xxxxxxxxxxxx....xx.....x"),
      ("Rye,b", "xxxxxxxxxxxx....xx.....x"),
    ]),
  }

  printed = files.run("{period("09:07", "09:24")} --together 0").stdout
  expect printed.contains("1  2027-01-04 09:04      2m           2  Single store  Ayr\n")
  expect printed.contains("2  2027-01-04 09:05      2m           1  Single store  Oban\n")
}

test "neither a window nor a silent monitor splits an outage" {
  files = Files {
    stores: stores_of([
      "Ayr,North,Mon 09:00-10:00",
      "Rye,South,24/7",
      "Oban,North,Mon 09:00-09:08",
    ]),
    windows: windows_of(["Ayr,2027-01-04 09:04,2027-01-04 09:08"]),
    log: log_of([
      ("Ayr,a", "xxx.................xxxx"),
      ("Oban,a", "xxxxxxxxxxxx....xxxxxxxx"),
      ("Rye,a", "xxxxxxxxxxxx....xxxxxxxx"),
    ]),
  }

  expect files.run(period("09:00", "09:24")).rows("Incident")
    == ["1 2027-01-04 09:03 17m 9 Single store Ayr"]
}

test "stores that the monitor comes back to find cut off are one incident, by that time" {
  files = Files {
    stores: stores_of([
      "Ayr,North,Mon 09:00-10:00",
      "Rye,South,24/7",
      "Oban,North,Mon 09:00-09:08",
    ]),
    windows: windows_of(["Ayr,2027-01-04 09:04,2027-01-04 09:08"]),
    log: log_of([
      ("Ayr,a", "xxxx............xxxxxxxx"),
      ("Oban,a", "xxxxxxx...........xxxxxx"),
      ("Rye,a", "xxxxxxx....xxxxxxxxxxxxx"),
    ]),
  }

  expect files.run(period("09:00", "09:24")).rows("Incident")
    == ["1 by 2027-01-04 09:11 7m 5 Regional: North Ayr, Oban"]
}

test "a store that recovers while the monitor is silent isn't cut off when it comes back" {
  // Both stores' heartbeats for 09:12 came just before the monitor did.
  files = Files {
    stores: stores_of([
      "Ayr,North,Mon 09:00-10:00",
      "Rye,South,24/7",
      "Oban,North,Mon 09:00-09:08",
    ]),
    windows: windows_of(["Ayr,2027-01-04 09:04,2027-01-04 09:08"]),
    log: log_of([
      ("Ayr,a", "xxxx.........xxxxxxxxxxx"),
      ("Oban,a", "xxx..........xxxxxxxxxxx"),
      ("Rye,a", "xxxxxxxx....xxxxxxxxxxxx"),
    ]),
  }

  expect files.run(period("09:00", "09:24")).rows("Incident")
    == ["1 2027-01-04 09:03 5m 5 Single store Oban"]
}

test "the last --together says how far apart an incident's outages may begin" {
  files = Files {
    stores: stores_of([
      "Bath,South,24/7", "Hull,North,24/7", "Leeds,North,24/7", "Truro,South,24/7",
      "York,North,24/7", "Dover,South,24/7",
    ]),
    log: log_of([
      ("Bath,a", "xxxxxx....xxxxx...xx"),
      ("Bath,b", "xxxxxx....xxxxx...xx"),
      ("Dover,a", "xxxxxxxxxxxxxxxxxxxx"),
      ("Dover,b", "xxxxxxxxxxxxxxxxxxxx"),
      ("Hull,a", "xxxxxxxxxxxxxx...xxx"),
      ("Hull,b", "xxxxxxxxxxxxxx...xxx"),
      ("Leeds,a", "xxxxx....xxxxxxxxxxx"),
      ("Leeds,b", "xxxxx....xxxxxxxxxxx"),
      ("Truro,a", "xxx...xxxxxxxxxxxxxx"),
      ("Truro,b", "xxx...xxxxxxxxxxxxxx"),
      ("York,a", "xxxxx.....xxxxxxxxxx"),
      ("York,b", "xxxxx.....xxxxxxxxxx"),
    ]),
  }

  expected = """
    2027-01-04 09:00 until 2027-01-04 09:20, UTC (20 minutes)

    Store  Region  Healthy  One server  Cut off  Maintenance  Unknown  Open, up  Open, down  Availability
    Leeds  North        16           0        4            0        0        16           4        80.00%
    York   North        15           0        5            0        0        15           5        75.00%
    Bath   South        13           0        7            0        0        13           7        65.00%
    Hull   North        17           0        3            0        0        17           3        85.00%
    Truro  South        17           0        3            0        0        17           3        85.00%
    Dover  South        20           0        0            0        0        20           0       100.00%

    Incident  Began             Length  Open, down  Reach                             Stores
           1  2027-01-04 09:03      3m           3  Single store                      Truro
           2  2027-01-04 09:05      5m          13  Regional: North, and 1 elsewhere  Bath, Leeds, York
           3  2027-01-04 09:14      4m           6  Scattered stores                  Bath, Hull

    """
  expect files.run("{period("09:00", "09:20")} --together 9 --together 1")
    == Answer { stdout: expected }
}
