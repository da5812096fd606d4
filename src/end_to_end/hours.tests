// Which minutes are in opening hours, and so count toward a store's availability.
import server/scenarios
import ./command { Answer, Files, log_of, stores_of }

with scenarios

test "opening hours follow each store's own clocks as they go forward" {
  beat = "x........."
  leeds = beat.repeat(5) + ".".repeat(60) + beat.repeat(8)
  paris = beat.repeat(10) + ".".repeat(30) + beat.repeat(6)
  york = beat.repeat(19)
  options = "--from 2027-03-28 --until 2027-03-28T04:00 --zone Europe/London --interval 10"
  files = Files {
    stores: stores_of(
      [
        "Leeds,North,Sat 22:00-02:30,",
        "Paris,Abroad,Sun 01:30-04:00,Europe/Paris",
        "York,North,Mon-Sun 00:00-24:00; 2027-03-28 closed,",
      ],
      "store,region,hours,zone",
    ),
    log: log_of(
      [
        ("Leeds,a", leeds),
        ("Leeds,b", leeds),
        ("Paris,a", paris),
        ("Paris,b", paris),
        ("York,a", york),
        ("York,b", york),
      ],
      start: "2027-03-28T00:00",
    ),
  }

  expected = """
    2027-03-28 00:00 until 2027-03-28 04:00, Europe/London (180 minutes)

    Store  Region  Healthy  One server  Cut off  Maintenance  Unknown  Open, up  Open, down  Availability
    Paris  Abroad      150           0       30            0        0        70          20        77.77%
    Leeds  North       120           0       60            0        0        50          40        55.55%
    York   North       180           0        0            0        0         0           0           n/a

    Incident  Began             Length  Open, down  Reach         Stores
           1  2027-03-28 00:50   1h 0m          40  Single store  Leeds
           2  2027-03-28 02:40     30m          20  Single store  Paris

    """
  expect files.run(options) == Answer { stdout: expected }
}

test "one open minute of downtime in three weeks doesn't read 100%" {
  day = "x" + ".".repeat(1439)
  leeds = day.repeat(7) + ".".repeat(1440) + day.repeat(16)
  york = day.repeat(24)
  files = Files {
    stores: stores_of([
      "Leeds,North,Mon-Sun 00:00-24:00; 2027-01-10 09:00-09:01",
      "York,North,24/7",
    ]),
    log: log_of(
      [("Leeds,a", leeds), ("Leeds,b", leeds), ("York,a", york), ("York,b", york)],
      start: "2027-01-03T00:00",
    ),
  }

  expected = """
    2027-01-04 00:00 until 2027-01-25 00:00, UTC (30,240 minutes)

    Store  Region  Healthy  One server  Cut off  Maintenance  Unknown  Open, up  Open, down  Availability
    Leeds  North     28800           0     1440            0        0     28800           1        99.99%
    York   North     30240           0        0            0        0     30240           0       100.00%

    Incident  Began               Length  Open, down  Reach         Stores
           1  2027-01-10 00:00  1d 0h 0m           1  Single store  Leeds

    """
  expect files.run("--from 2027-01-04 --until 2027-01-25 --interval 1440 --misses 1")
    == Answer { stdout: expected }
}
