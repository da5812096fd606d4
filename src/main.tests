// These tests run the real main on a simulated machine.
import time
import server/scenarios { CommandResult, read_file, run_command, write_file }

const stores_file = """
  store,region,hours
  Ayr,North,Mon 10:00-11:00
  Rye,South,24/7
  Oban,North,Mon 10:00-10:08
  """

const usual = "log.csv --stores stores.csv --from 2027-01-04T10:00 --until 2027-01-04T10:24"

// Each server has a sketch with an x for each minute from `start` in which it was heard.
fn log_of(servers: [(Str, Str)], start: Str = "2027-01-04T10:00") -> Text {
  first = time.parse("{start}:30Z") else panic("{start} isn't a time")
  var log = "time,store,server\n"
  for (server, sketch) in servers {
    for minute, mark in sketch.bytes {
      if mark == 'x' { log.add("{time.format(first + 1m * minute)},{server}\n") }
    }
  }

  log
}

fn with_tool(scene: fn()) {
  scenarios.run(main, autostart: false, () => {
    write_file("stores.csv", stores_file)
    write_file("windows.csv", "stores,from,until\nRye,2027-01-04 10:17,2027-01-04 10:20")
    write_file("log.csv", log_of([
      ("Ayr,a", "xxxx.....xxx....xxxxxxxx"),
      ("Ayr,b", "xxxx.....xxx....xxx....x"),
      ("Oban,a", "xxxxx....xxx....xxxxxxxx"),
      ("Oban,b", "xxxxx....xxx....xxxxxxxx"),
      ("Rye,a", "xxxxxxxxxxxx....xx.....x"),
      ("Rye,b", "xxxxxxxxxxxx....xx.....x"),
    ]))
    scene()
  })
}

fn refusal(exit_code: u8, message: Str) -> CommandResult {
  CommandResult { exit_code, stderr: "strips: {message}\n" }
}

test "a regional outage, a silent monitor, a failed server and maintenance that overran"
    with scenarios {
  expected = """
    2027-01-04 10:00 until 2027-01-04 10:24, UTC (24 minutes)

    Store  Region  Healthy  One server  Cut off  Maintenance  Unknown  Open, up  Open, down  Availability
    Ayr    North        11           4        5            0        4        15           5        75.00%
    Oban   North        16           0        4            0        4         5           3        62.50%
    Rye    South        15           0        3            2        4        15           3        83.33%

    Incident  Began             Length  Open, down  Reach            Stores
           1  2027-01-04 10:04      5m           8  Regional: North  Ayr, Oban
           2  2027-01-04 10:20      3m           3  Single store     Rye

    Monitor silent    Length
    2027-01-04 10:12      4m

    """
  with_tool(() => {
    expect run_command("{usual} --maintenance windows.csv") == CommandResult { stdout: expected }
  })
}

test "each mistake has its message and its exit code" with scenarios {
  with_tool(() => {
    expect run_command("{usual} --zone Mars") == refusal(2, `--zone: "Mars" isn't a time zone`)
    expect run_command(usual.replace("10:24", "10:00"))
      == refusal(2, "--until has to be later than --from")
    expect run_command(usual.replace("10:24", "10:24:01"))
      == refusal(2, `--until: "2027-01-04T10:24:01" isn't a whole minute`)
    expect run_command("{usual} --interval 0").exit_code == 2
    expect run_command("{usual} --maintenance x") == refusal(2, `"x": no such file or folder`)
    expect run_command("{usual} --svg ./log.csv") == refusal(2, "--svg names one of the inputs")
    expect run_command("{usual} --svg x/out.svg").exit_code == 3
    write_file("log.csv", log_of([("Hull,a", "x")]))
    expect run_command(usual) == refusal(1, `log.csv:2: "Hull" isn't a listed store`)
  })
}

test "a second --maintenance is refused" with scenarios {
  log = log_of(
    [("Leeds,a", "x"), ("Leeds,b", "x"), ("York,a", "x"), ("York,b", "x")],
    start: "2027-01-04T09:00",
  )
  with_tool(() => {
    write_file("s.csv", "store,region,hours\nLeeds,North,24/7\nYork,North,24/7")
    write_file("m.csv", "stores,from,until\nLeeds,2027-01-04 09:00,2027-01-04 10:00")
    write_file("n.csv", "stores,from,until\nYork,2027-01-04 09:00,2027-01-04 10:00")
    period = "--from 2027-01-04T09:00 --until 2027-01-04T09:01"
    expect run_command(
      "- --stores s.csv --maintenance m.csv {period} --maintenance n.csv",
      input: log,
    ) == refusal(2, "--maintenance was given twice")
  })
}

test "no file that's named is dropped for another, however the option is written" with scenarios {
  (option, first, other) = each(
    ("--stores", "stores.csv", "more.csv"),
    ("--maintenance", "windows.csv", "more.csv"),
    ("--svg", "out.svg", "more.svg"),
  )
  twice = "{option}{each(" ", "=")}{first} --faults {option}{each(" ", "=")}{each(first, other)}"
  rest = "{usual} --maintenance windows.csv --svg out.svg".replace(" {option} {first}", "")
  command = each("{twice} {rest}", "{rest} {twice}")
  with_tool(() => {
    write_file("more.csv", if option == "--stores" { stores_file } else { "stores,from,until" })
    expect run_command(command) == refusal(2, "{option} was given twice")
    expect read_file("out.svg") is none and read_file("more.svg") is none
  })
}

test "any other option may be repeated, and a log may be named like an option" with scenarios {
  with_tool(() => {
    expected = run_command("{usual} --faults")
    expect expected.exit_code == 0
    expect run_command("--misses 1 --until 2027-02-01 --faults {usual} --misses 3 --faults")
      == expected
    write_file("--stores", read_file("log.csv") else panic("it was written"))
    expect run_command("{usual.trim_prefix("log.csv ")} --faults -- --stores") == expected
  })
}
