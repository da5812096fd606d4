// When the monitor is taken to be silent, and when it isn't.
import time
import server/scenarios
import ./command { Answer, Files, heard_at, log_of, period, stores_of }

with scenarios

test "an empty log leaves every minute unknown" {
  files = Files {
    stores: stores_of([
      "Ayr,North,Mon 09:00-10:00",
      "Rye,South,24/7",
      "Oban,North,Mon 09:00-09:08",
    ]),
    log: log_of([]),
  }

  expect files.run(period("09:00", "09:24")).rows("Store Region")[0]
    == "Ayr North 0 0 0 0 24 0 0 n/a"
}

test "the monitor's own heartbeats show that the whole chain was cut off" {
  files = Files {
    stores: stores_of([
      "Ayr,North,Mon 09:00-10:00",
      "Rye,South,24/7",
      "Oban,North,Mon 09:00-09:08",
    ]),
    log: log_of([("monitor,", "x".repeat(24))]),
  }

  answer = files.run(period("09:00", "09:24"))
  expect answer.rows("Store Region")[0] == "Ayr North 0 0 24 0 0 0 24 0.00%"
  expect answer.stdout.contains(
    "1  by 2027-01-04 09:00     24m          56  Whole chain  Ayr, Rye, Oban\n"
  )
}

test "a monitor that keeps crashing for less than an interval isn't blamed on the stores" {
  files = Files {
    stores: stores_of([
      "Ayr,North,Mon 09:00-10:00",
      "Rye,South,24/7",
      "Oban,North,Mon 09:00-09:08",
    ]),
    log: log_of([
      ("monitor,", "xxx.xx.xx.xx.xxxxxxxxxxx"),
      ("Ayr,a", "x..............x..x..x.."),
      ("Oban,a", "x..............x..x..x.."),
      ("Rye,a", ".x..x..x..x..x..x..x..x."),
    ]),
  }

  answer = files.run("{period("09:00", "09:24")} --interval 3")
  expect answer.rows("Incident") == []
  expect answer.rows("Monitor silent") == ["2027-01-04 09:00 13m"]
}

// Returns the log's rows for the monitor's own heartbeats, at these seconds after 09:00.
fn monitor_rows(seconds: [Int]) -> Text {
  nine = time.parse("2027-01-04T09:00:00Z") else panic("it's a time")
  seconds.map(second => "{time.format(nine + 1s * second)},monitor,\n").join("")
}

test "a monitor that logs every 65 seconds isn't silent in the minutes that it skips" {
  leeds = heard_at([0, 15, 90, 105])
  york = heard_at([0, 15, 30, 45, 60, 75, 90, 105])
  log = log_of([("Leeds,a", leeds), ("Leeds,b", leeds), ("York,a", york), ("York,b", york)])
  files = Files {
    stores: stores_of(["Leeds,North,24/7", "York,North,24/7"]),
    log: log + monitor_rows(List.filled_by(111, at => 65 * at)),
  }

  expected = """
    2027-01-04 09:00 until 2027-01-04 11:00, UTC (120 minutes)

    Store  Region  Healthy  One server  Cut off  Maintenance  Unknown  Open, up  Open, down  Availability
    Leeds  North        60           0       60            0        0        60          60        50.00%
    York   North       120           0        0            0        0       120           0       100.00%

    Incident  Began             Length  Open, down  Reach         Stores
           1  2027-01-04 09:30   1h 0m          60  Single store  Leeds

    Server faults: 0, not back: 0

    """
  expect files.run("{period("09:00", "11:00")} --interval 15 --faults")
    == Answer { stdout: expected }
}

test "a monitor that logs every minute is on time after 89 seconds, and late after 90" {
  leeds = "x.." + "x....".repeat(12)
  log = log_of([("Leeds,a", leeds), ("Leeds,b", leeds)])
  punctual = "xxxxx.xxxxxxxxxxxxxx...xxxxxxxxxxxx...xxxxxxxxxxxxxx.xxxxxxx"
  on_the_minute = List.filled_by(60, minute => 60 * minute).filter(at => punctual[at / 60] == 'x')
  others = [4 * 60 + 59, 20 * 60 + 55, 22 * 60 + 24, 35 * 60 + 55, 37 * 60 + 25]
  files = Files {
    stores: stores_of(["Leeds,North,24/7"]),
    log: log + monitor_rows(on_the_minute) + monitor_rows(others),
  }

  expected = """
    2027-01-04 09:00 until 2027-01-04 10:00, UTC (60 minutes)

    Store  Region  Healthy  One server  Cut off  Maintenance  Unknown  Open, up  Open, down  Availability
    Leeds  North        58           0        0            0        2        58           0       100.00%

    Monitor silent    Length
    2027-01-04 09:36      1m
    2027-01-04 09:52      1m

    Server faults: 0, not back: 0

    """
  expect files.run("{period("09:00", "10:00")} --interval 5 --faults")
    == Answer { stdout: expected }
}

test "a monitor that's slower than the servers shows that the whole chain was cut off" {
  servers = "xxxxxxxxxx....................xxxxxxxxxx"
  monitor = "x.x.x.x.x.x.x.x.x.x.x.x.x.x.x.x.x.x.x.x."
  files = Files {
    stores: stores_of(["Leeds,North,24/7", "York,North,24/7"]),
    log: log_of([
      ("monitor,", monitor),
      ("Leeds,a", servers),
      ("Leeds,b", servers),
      ("York,a", servers),
      ("York,b", servers),
    ]),
  }

  expected = """
    2027-01-04 09:00 until 2027-01-04 09:40, UTC (40 minutes)

    Store  Region  Healthy  One server  Cut off  Maintenance  Unknown  Open, up  Open, down  Availability
    Leeds  North        20           0       20            0        0        20          20        50.00%
    York   North        20           0       20            0        0        20          20        50.00%

    Incident  Began             Length  Open, down  Reach        Stores
           1  2027-01-04 09:10     20m          40  Whole chain  Leeds, York

    Server faults: 0, not back: 0

    """
  expect files.run("{period("09:00", "09:40")} --faults") == Answer { stdout: expected }
}

test "quiet minutes are still a silence unless the monitor's own heartbeats are on both sides" {
  servers = "xxxxxx...xxxx...............xxxxxxxx"
  monitor = "x....x....x....x....x....x....x....x"
  files = Files {
    stores: stores_of(["Leeds,North,24/7", "York,North,24/7"]),
    log: log_of([
      ("monitor,", monitor),
      ("Leeds,a", servers),
      ("Leeds,b", servers),
      ("York,a", servers),
      ("York,b", servers),
    ]),
  }

  expected = """
    2027-01-04 09:00 until 2027-01-04 09:36, UTC (36 minutes)

    Store  Region  Healthy  One server  Cut off  Maintenance  Unknown  Open, up  Open, down  Availability
    Leeds  North        18           0       11            0        7        18          11        62.06%
    York   North        18           0       11            0        7        18          11        62.06%

    Incident  Began                Length  Open, down  Reach        Stores
           1  by 2027-01-04 09:15     11m          22  Whole chain  Leeds, York

    Monitor silent    Length
    2027-01-04 09:06      3m
    2027-01-04 09:13      2m
    2027-01-04 09:26      2m

    Server faults: 0, not back: 0

    """
  expect files.run("{period("09:00", "09:36")} --faults") == Answer { stdout: expected }
}
