// Tests the command line: its options, its messages and the files that it names. The other tests of
// the whole command are in end_to_end/, by subject.
import server/scenarios { CommandResult, read_file, run_command, write_file }
import ./end_to_end/command { Files, log_of, period, stores_of, windows_of }

with scenarios

const morning = Files {
  stores: stores_of(["Ayr,North,Mon 09:00-10:00", "Rye,South,24/7", "Oban,North,Mon 09:00-09:08"]),
  windows: windows_of(["Rye,2027-01-04 09:17,2027-01-04 09:20"]),
  log: log_of([
    ("Ayr,a", "xxxx.....xxx....xxxxxxxx"),
    ("Ayr,b", "xxxx.....xxx....xxx....x"),
    ("Oban,a", "xxxxx....xxx....xxxxxxxx"),
    ("Oban,b", "xxxxx....xxx....xxxxxxxx"),
    ("Rye,a", "xxxxxxxxxxxx....xx.....x"),
    ("Rye,b", "xxxxxxxxxxxx....xx.....x"),
  ]),
}

const usual = "log.csv --stores stores.csv --from 2027-01-04T09:00 --until 2027-01-04T09:24"

fn refusal(exit_code: u8, message: Str) -> CommandResult {
  CommandResult { exit_code, stderr: "strips: {message}\n" }
}

test "a regional outage, a silent monitor, a failed server and maintenance that overran" {
  expected = """
    2027-01-04 09:00 until 2027-01-04 09:24, UTC (24 minutes)

    Store  Region  Healthy  One server  Cut off  Maintenance  Unknown  Open, up  Open, down  Availability
    Ayr    North        11           4        5            0        4        15           5        75.00%
    Oban   North        16           0        4            0        4         5           3        62.50%
    Rye    South        15           0        3            2        4        15           3        83.33%

    Incident  Began             Length  Open, down  Reach            Stores
           1  2027-01-04 09:04      5m           8  Regional: North  Ayr, Oban
           2  2027-01-04 09:20      3m           3  Single store     Rye

    Monitor silent    Length
    2027-01-04 09:12      4m

    """
  morning.on_machine(() => {
    expect run_command("{usual} --maintenance windows.csv") == CommandResult { stdout: expected }
  })
}

test "each mistake has its message and its exit code" {
  morning.on_machine(() => {
    expect run_command("{usual} --zone Mars") == refusal(2, `--zone: "Mars" isn't a time zone`)
    expect run_command(usual.replace("09:24", "09:00"))
      == refusal(2, "--until has to be later than --from")
    expect run_command(usual.replace("09:24", "09:24:01"))
      == refusal(2, `--until: "2027-01-04T09:24:01" isn't a whole minute`)
    expect run_command("{usual} --interval 0").exit_code == 2
    expect run_command("{usual} --maintenance x") == refusal(2, `"x": no such file or folder`)
    expect run_command("{usual} --svg ./log.csv") == refusal(2, "--svg names one of the inputs")
    expect run_command("{usual} --svg x/out.svg").exit_code == 3
    write_file("log.csv", log_of([("Hull,a", "x")]))
    expect run_command(usual) == refusal(1, `log.csv:2: "Hull" isn't a listed store`)
  })
}

test "a second --maintenance is refused" {
  files = Files {
    stores: stores_of(["Leeds,North,24/7", "York,North,24/7"]),
    windows: windows_of(["Leeds,2027-01-04 09:00,2027-01-04 10:00"]),
    log: log_of([("Leeds,a", "x"), ("Leeds,b", "x"), ("York,a", "x"), ("York,b", "x")]),
  }

  files.on_machine(() => {
    write_file("more.csv", windows_of(["York,2027-01-04 09:00,2027-01-04 10:00"]))
    once = "- --stores stores.csv --maintenance windows.csv {period("09:00", "09:01")}"
    expect run_command("{once} --maintenance more.csv", input: files.log)
      == refusal(2, "--maintenance was given twice")
  })
}

test "no file that's named is dropped for another, however the option is written" {
  (option, first, other) = each(
    ("--stores", "stores.csv", "more.csv"),
    ("--maintenance", "windows.csv", "more.csv"),
    ("--svg", "out.svg", "more.svg"),
  )
  twice = "{option}{each(" ", "=")}{first} --faults {option}{each(" ", "=")}{each(first, other)}"
  rest = "{usual} --maintenance windows.csv --svg out.svg".replace(" {option} {first}", "")
  words = each("{twice} {rest}", "{rest} {twice}")
  morning.on_machine(() => {
    write_file("more.csv", if option == "--stores" { morning.stores } else { windows_of([]) })
    expect run_command(words) == refusal(2, "{option} was given twice")
    expect read_file("out.svg") is none and read_file("more.svg") is none
  })
}

test "any other option may be repeated, and a log may be named like an option" {
  morning.on_machine(() => {
    expected = run_command("{usual} --faults")
    expect expected.exit_code == 0
    expect run_command("--misses 1 --until 2027-02-01 --faults {usual} --misses 3 --faults")
      == expected
    write_file("--stores", morning.log)
    expect run_command("{usual.trim_prefix("log.csv ")} --faults -- --stores") == expected
  })
}

test "columns may be in any order, cells may be quoted, and times may have any offset" {
  files = Files {
    stores: """
      hours,store,format,region
      24/7,"Leeds, High St",,North
      """,
    log: """
      server,load,store,time
      a,0.0,"Leeds, High St",2027-01-04T09:00:10Z
      b,0.1,"Leeds, High St",2027-01-04T10:00:10+01:00
      a,0.2,"Leeds, High St",2027-01-04T09:01:10Z
      b,0.3,"Leeds, High St",2027-01-04T10:01:10+01:00
      a,0.4,"Leeds, High St",2027-01-04T09:02:10Z
      a,0.5,"Leeds, High St",2027-01-04T09:03:10Z
      a,0.6,"Leeds, High St",2027-01-04T09:04:10Z
      a,0.7,"Leeds, High St",2027-01-04T09:05:10Z
      b,0.8,"Leeds, High St",2027-01-04T10:05:10+01:00
      a,0.9,"Leeds, High St",2027-01-04T09:06:10Z
      b,0.0,"Leeds, High St",2027-01-04T10:06:10+01:00
      a,0.1,"Leeds, High St",2027-01-04T09:07:10Z
      b,0.2,"Leeds, High St",2027-01-04T10:07:10+01:00
      """,
  }

  expected = """
    2027-01-04 08:58 until 2027-01-04 09:10, UTC (12 minutes)

    Store           Region  Healthy  One server  Cut off  Maintenance  Unknown  Open, up  Open, down  Availability
    Leeds, High St  North         5           3        0            0        4         8           0       100.00%

    Monitor silent    Length
    2027-01-04 08:58      2m
    2027-01-04 09:08      2m

    """
  files.on_machine(() => {
    expect run_command("log.csv --stores stores.csv {period("08:58", "09:10")}")
      == CommandResult { stdout: expected }
  })
}

test "a log that --svg names is left as it was" {
  files = Files {
    stores: stores_of(["Leeds,North,24/7"]),
    log: log_of([("Leeds,a", "x"), ("Leeds,b", "x")]),
  }

  files.on_machine(() => {
    expect run_command("log.csv --stores stores.csv {period("09:00", "09:01")} --svg ./log.csv")
      == refusal(2, "--svg names one of the inputs")
    expect read_file("log.csv") == files.log
  })
}
