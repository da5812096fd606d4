// Which faults are shared between stores, and the order of those that began together.
import server/scenarios
import ./command { Answer, Files, log_of, period, stores_of, windows_of }

with scenarios

test "faults that began together in several stores are shared" {
  files = Files {
    stores: stores_of([
      "Leeds,North,24/7", "York,North,24/7", "Hull,North,24/7", "Bath,South,24/7",
      "Truro,South,24/7",
    ]),
    log: log_of([
      ("Bath,a", "xxxxxxxx.....xxxxxxx"),
      ("Bath,b", "xxxxxxxxxxxxxxxxxxxx"),
      ("Hull,a", "xxxxxxxxxxxxxxxxxxxx"),
      ("Hull,b", "xxxxx......xxxxxxxxx"),
      ("Leeds,a", "xxxxxxxxxxxxxxxxxxxx"),
      ("Leeds,b", "xxxxx.......xxxxxxxx"),
      ("Truro,a", "xx....xxxxxxxxxxxxxx"),
      ("Truro,b", "xxxxxxxxxxxxxxxxxxxx"),
      ("York,a", "xxxxxxxxxxxxxxxxxxxx"),
      ("York,b", "xxxxxx.............."),
    ]),
  }

  expected = """
    2027-01-04 09:00 until 2027-01-04 09:18, UTC (18 minutes)

    Store  Region  Healthy  One server  Cut off  Maintenance  Unknown  Open, up  Open, down  Availability
    Leeds  North        11           7        0            0        0        18           0       100.00%
    York   North         6          12        0            0        0        18           0       100.00%
    Hull   North        12           6        0            0        0        18           0       100.00%
    Bath   South        13           5        0            0        0        18           0       100.00%
    Truro  South        14           4        0            0        0        18           0       100.00%

    Server faults: 5, not back: 1

    Store  Server  Began             Heard again       One server  Open  Cut off  Shared
    York   b       2027-01-04 09:06  not back                  12    12        0       1
    Truro  a       2027-01-04 09:02  2027-01-04 09:06           4     4        0       -
    Leeds  b       2027-01-04 09:05  2027-01-04 09:12           7     7        0       1
    Hull   b       2027-01-04 09:05  2027-01-04 09:11           6     6        0       1
    Bath   a       2027-01-04 09:08  2027-01-04 09:13           5     5        0       1

    Shared  Began             Faults  Not back  Reach                             Stores
         1  2027-01-04 09:05       4         1  Regional: North, and 1 elsewhere  Leeds, York, Hull, Bath

    """
  expect files.run("{period("09:00", "09:18")} --faults") == Answer { stdout: expected }
}

test "a shared fault reads \"by\" if any fault of its first minute does" {
  files = Files {
    stores: stores_of([
      "Ayr,North,Mon 09:00-10:00",
      "Rye,South,24/7",
      "Oban,North,Mon 09:00-09:08",
    ]),
    windows: windows_of(["Rye,2027-01-04 09:17,2027-01-04 09:20"]),
    log: log_of([
      ("Ayr,a", "xxxxxxxxxxxxxxxxxxxxxxxx"),
      ("Ayr,b", "xxxxxx....xxxxxxxxxxxxxx"),
      ("Rye,a", "xx....xxxxxxxxxxxxxxxxxx"),
      ("Rye,b", "xx........xxxxxxxxxxxxxx"),
    ]),
  }

  answer = files.run("{period("09:00", "09:24")} --faults")
  expect answer.rows("Store Server") == [
    "Ayr b 2027-01-04 09:06 2027-01-04 09:10 4 4 0 1",
    "Rye b by 2027-01-04 09:06 2027-01-04 09:10 4 4 0 1",
  ]
  expect answer.rows("Shared") == ["1 by 2027-01-04 09:06 2 0 Scattered stores Ayr, Rye"]
}

test "one store's faults that began in the same minute go by name, and aren't shared" {
  files = Files {
    stores: stores_of([
      "Ayr,North,Mon 09:00-10:00",
      "Rye,South,24/7",
      "Oban,North,Mon 09:00-09:08",
    ]),
    windows: windows_of(["Rye,2027-01-04 09:17,2027-01-04 09:20"]),
    log: log_of([
      ("Ayr,a", "xxxxxxxxxxxxxxxxxxxxxxxxxx"),
      ("Ayr,b", "xxxxxxxxxxxxxxxxxxxxxxxxxx"),
      ("Rye,z", "xxxxxxxxxxxxxxxxx....xxxxx"),
      ("Rye,m", "xxxxxxxxxxxxxxxxxxx......x"),
    ]),
  }

  answer = files.run("{period("09:00", "09:24")} --faults")
  expect answer.rows("Store Server") == [
    "Rye m 2027-01-04 09:20 2027-01-04 09:25 4 4 0 -",
    "Rye z 2027-01-04 09:20 2027-01-04 09:21 1 1 0 -",
  ]
  expect answer.rows("Shared") == []
}
