// These tests run the real main on a simulated machine.
import random
import time
import server/scenarios { CommandResult, read_file, run_command, write_file }
import ./scenes { Scene }
import ./timeline { State }
import ./viewer

const stores_file = """
  store,region,hours
  Ayr,North,Mon 10:00-11:00
  Rye,South,24/7
  Oban,North,Mon 10:00-10:08
  """

const usual = "log.csv --stores stores.csv --from 2027-01-04T10:00 --until 2027-01-04T10:24"

// Each server has a sketch with an x for each minute from `start` in which it was heard.
fn log_of(servers: [(Str, Str)], start: Str = "2027-01-04T10:00") -> Text {
  first = time.parse("{start}:30Z") else panic("{start} isn't a time")
  var log = "time,store,server\n"
  for (server, sketch) in servers {
    for minute, mark in sketch.bytes {
      if mark == 'x' { log.add("{time.format(first + 1m * minute)},{server}\n") }
    }
  }

  log
}

fn with_tool(scene: fn()) {
  scenarios.run(main, autostart: false, () => {
    write_file("stores.csv", stores_file)
    write_file("windows.csv", "stores,from,until\nRye,2027-01-04 10:17,2027-01-04 10:20")
    write_file("log.csv", log_of([
      ("Ayr,a", "xxxx.....xxx....xxxxxxxx"),
      ("Ayr,b", "xxxx.....xxx....xxx....x"),
      ("Oban,a", "xxxxx....xxx....xxxxxxxx"),
      ("Oban,b", "xxxxx....xxx....xxxxxxxx"),
      ("Rye,a", "xxxxxxxxxxxx....xx.....x"),
      ("Rye,b", "xxxxxxxxxxxx....xx.....x"),
    ]))
    scene()
  })
}

fn refusal(exit_code: u8, message: Str) -> CommandResult {
  CommandResult { exit_code, stderr: "strips: {message}\n" }
}

test "a regional outage, a silent monitor, a failed server and maintenance that overran"
    with scenarios {
  expected = """
    2027-01-04 10:00 until 2027-01-04 10:24, UTC (24 minutes)

    Store  Region  Healthy  One server  Cut off  Maintenance  Unknown  Open, up  Open, down  Availability
    Ayr    North        11           4        5            0        4        15           5        75.00%
    Oban   North        16           0        4            0        4         5           3        62.50%
    Rye    South        15           0        3            2        4        15           3        83.33%

    Incident  Began             Length  Open, down  Reach            Stores
           1  2027-01-04 10:04      5m           8  Regional: North  Ayr, Oban
           2  2027-01-04 10:20      3m           3  Single store     Rye

    Monitor silent    Length
    2027-01-04 10:12      4m

    """
  with_tool(() => {
    expect run_command("{usual} --maintenance windows.csv") == CommandResult { stdout: expected }
  })
}

test "the picture has each store's name, outages and availability" with scenarios {
  with_tool(() => {
    write_file("stores.csv", stores_file + "\nM&S <new>,South,24/7")
    expect run_command("{usual} --svg out.svg") == run_command(usual)
    svg = read_file("out.svg") else panic("it wasn't saved")
    expect svg.starts_with("<svg ") and svg.ends_with("</svg>\n")
    expect svg.contains(">M&amp;S &lt;new&gt;</text>")
    expect svg.contains(">Regional: North<") and svg.contains(">2 stores: Ayr, Oban<")
    expect svg.count("<path fill='#b3141f'") == 4
    expect ["75.00%", "62.50%", "0.00%"].all(figure => svg.contains(">{figure}</text>"))
  })
}

test "each mistake has its message and its exit code" with scenarios {
  with_tool(() => {
    expect run_command("{usual} --zone Mars") == refusal(2, `--zone: "Mars" isn't a time zone`)
    expect run_command(usual.replace("10:24", "10:00"))
      == refusal(2, "--until has to be later than --from")
    expect run_command(usual.replace("10:24", "10:24:01"))
      == refusal(2, `--until: "2027-01-04T10:24:01" isn't a whole minute`)
    expect run_command("{usual} --interval 0").exit_code == 2
    expect run_command("{usual} --maintenance x") == refusal(2, `"x": no such file or folder`)
    expect run_command("{usual} --svg ./log.csv") == refusal(2, "--svg names one of the inputs")
    expect run_command("{usual} --svg x/out.svg").exit_code == 3
    write_file("log.csv", log_of([("Hull,a", "x")]))
    expect run_command(usual) == refusal(1, `log.csv:2: "Hull" isn't a listed store`)
  })
}

// Returns the lines of the table whose header starts with `title`, with one space between words.
fn table_lines(printed: Str, title: Str) -> List<Text> {
  section = printed.split_text("\n\n").first_where(one => one.starts_with(title)) else return []
  section.lines()[1..].map(line => line.words().list().join(" "))
}

test "the picture numbers 20 incidents, and the printed report has them all" with scenarios {
  with_tool(() => {
    write_file("log.csv", log_of([
      ("Ayr,a", "x.".repeat(30)),
      ("Oban,a", "x".repeat(60)),
      ("Rye,a", "x".repeat(60)),
    ]))
    hour = usual.replace("10:24", "11:00")
    printed = run_command("{hour} --misses 1 --together 0 --svg out.svg").stdout
    svg = read_file("out.svg") else panic("it wasn't saved")
    expect table_lines(printed, "Incident").size == 29
    expect svg.contains("The 20 largest of 29 incidents.") and svg.count(">Single store<") == 20
  })
}

// Runs the tool on a scene, and passes on what the model expects, what's printed and the picture.
fn with_scene(seed: u64, flags: Str, compare: fn(scenes.Expected, Str, Str)) {
  var rng = random.new(seed)
  scene = Scene.draw(edit rng)
  log = scene.log_file(edit rng)
  with_tool(() => {
    write_file("stores.csv", scene.stores_file())
    write_file("windows.csv", scene.maintenance_file())
    write_file("log.csv", log)
    files = "log.csv --stores stores.csv --maintenance windows.csv --svg out.svg"
    printed = run_command("{files} {scene.options()}{flags}").stdout
    compare(scene.expected(), printed, read_file("out.svg") else panic("it wasn't saved"))
  })
}

test "every store, incident and silence that's printed agrees with the model" (seed: u64)
    with scenarios {
  with_scene(seed, "", (expected, printed, _) => {
    expect table_lines(printed, "Store").sorted() == expected.rows.map(row => row.line()).sorted()
    expect table_lines(printed, "Incident") == expected.incidents
    expect table_lines(printed, "Monitor silent") == expected.silences
  })
}

test "every fault and shared fault that's printed agrees with the model" (seed: u64)
    with scenarios {
  with_scene(seed, " --faults", (expected, printed, _) => {
    not_back = expected.faults.count(line => line.contains("not back"))
    summary = "\nServer faults: {expected.faults.size}, not back: {not_back}\n"
    (_, some(tables)) = printed.cut_text(summary) else panic("there's no {summary}")
    expect table_lines(tables.trim(), "Store") == expected.faults
    expect table_lines(tables.trim(), "Shared") == expected.shared
  })
}

test "--faults only adds to the end of the report" (seed: u64) with scenarios {
  var plain = ""
  with_scene(seed, "", (_, printed, _) => { plain = printed })
  with_scene(seed, " --faults", (_, printed, _) => {
    expect printed.starts_with("{plain}\nServer faults: ")
  })
}

table legend_for(state: State, is_open: Bool) -> Str {
  :healthy     | true  => "Healthy"
  :healthy     | false => "Healthy, closed"
  :cut_off     | true  => "Cut off"
  :cut_off     | false => "Cut off, closed"
  :one_server  | _     => "One server"
  :maintenance | _     => "Maintenance"
  :unknown     | _     => "Unknown"
}

test "the picture shows each minute in the color of the model's state" (seed: u64) with scenarios {
  with_scene(seed, "", (expected, printed, svg) => {
    seen = viewer.look_at(svg)
    expect seen.strips.map(strip => strip.labels[0])
      == table_lines(printed, "Store").map(line => "{line.cut(' ').0}")
    for row in expected.rows {
      strip =
        seen.strips.first_where(one => one.labels[0] == row.name) else panic("it has no strip")
      expect strip.labels[..3] == [row.name, row.region, row.availability()]
      for at, state in row.states {
        x = seen.middle_of(at, row.states.size)
        expect seen.legend_at(strip, x) == legend_for(state, row.is_open[at])
        expect (seen.legend_at(seen.monitor, x) == "Unknown") == (state == :unknown)
      }
    }
  })
}

test "--faults names each server that isn't back on its row, and changes no mark" (seed: u64)
    with scenarios {
  var plain = ""
  with_scene(seed, "", (_, _, svg) => { plain = svg })
  with_scene(seed, " --faults", (expected, _, svg) => {
    (before, after) = (viewer.look_at(plain), viewer.look_at(svg))
    expect after.monitor == before.monitor and after.strips.size == before.strips.size
    for at, strip in before.strips {
      row = expected.rows.first_where(one => one.name == strip.labels[0])
        else panic("it has no row")
      warning: List<Text> = if row.not_back.is_empty() {
        []
      } else {
        ["{row.not_back.join(", ")} not back"]
      }

      expect after.strips[at].labels == strip.labels + warning
      expect after.strips[at].has_marks_of(strip)
    }
  })
}

test "the picture lists the 20 shared faults with the most stores, and the earliest of equals"
    with scenarios {
  with_tool(() => {
    write_file("log.csv", log_of([
      ("Ayr,a", "x".repeat(60)),
      ("Ayr,b", "x.".repeat(29) + "xx"),
      ("Oban,a", "x".repeat(60)),
      ("Oban,b", "x.".repeat(29) + "xx"),
      ("Rye,a", "x".repeat(60)),
      ("Rye,b", "x".repeat(57) + ".xx"),
    ]))
    hour = usual.replace("10:24", "11:00")
    printed = run_command("{hour} --misses 1 --together 0 --faults --svg out.svg").stdout
    svg = read_file("out.svg") else panic("it wasn't saved")
    expect table_lines(printed, "Shared").size == 29
    expect svg.contains(">The 20 of 29 shared server faults with the most stores.")
    expect viewer.look_at(svg).tags.map(tag => tag.text)
      == List.filled_by(19, at => "Shared {at + 1}") + ["Shared 29"]
    last = svg.cut_text(">Shared 29<").1 else panic("it's listed")
    expect [">2027-01-04 10:57<", ">3 stores<", ">Whole chain<"].all(text => last.contains(text))
    expect svg.count(">Regional: North<") == 19 and not svg.contains("<circle")
  })
}

test "the picture grows to fit a long server name, which is escaped" with scenarios {
  with_tool(() => {
    name = "<{"W".repeat(300)}>"
    write_file("log.csv", log_of([("Ayr,a", "x".repeat(24)), ("Ayr,{name}", "xxxx")]))
    _ = run_command("{usual} --faults --svg out.svg")
    seen = viewer.look_at(read_file("out.svg") else panic("it wasn't saved"))
    [tag] = seen.tags else panic("expected one")
    expect tag.text == "&lt;{"W".repeat(300)}&gt; not back"
    expect tag.length >= 7 * name.size and tag.left + tag.length < seen.width
  })
}

test "three minutes of a year can be seen, with maintenance and a silent monitor beside them"
    with scenarios {
  with_tool(() => {
    year = "--from 2026-07-05 --until 2027-07-05"
    _ = run_command("log.csv --stores stores.csv --maintenance windows.csv {year} --svg out.svg")
    seen = viewer.look_at(read_file("out.svg") else panic("it wasn't saved"))
    rye = seen.strips.first_where(strip => strip.labels[0] == "Rye") else panic("it has no strip")
    x = seen.middle_of(183 * 1440 + 620, 365 * 1440)
    expect [-1, 0, 1, 2, 3].map(step => seen.legend_at(rye, x + step))
      == ["Unknown", "Cut off", "Cut off", "Cut off", "Unknown"]
  })
}

test "a second --maintenance is refused" with scenarios {
  log = log_of(
    [("Leeds,a", "x"), ("Leeds,b", "x"), ("York,a", "x"), ("York,b", "x")],
    start: "2027-01-04T09:00",
  )
  with_tool(() => {
    write_file("s.csv", "store,region,hours\nLeeds,North,24/7\nYork,North,24/7")
    write_file("m.csv", "stores,from,until\nLeeds,2027-01-04 09:00,2027-01-04 10:00")
    write_file("n.csv", "stores,from,until\nYork,2027-01-04 09:00,2027-01-04 10:00")
    period = "--from 2027-01-04T09:00 --until 2027-01-04T09:01"
    expect run_command(
      "- --stores s.csv --maintenance m.csv {period} --maintenance n.csv",
      input: log,
    ) == refusal(2, "--maintenance was given twice")
  })
}

test "no file that's named is dropped for another, however the option is written" with scenarios {
  (option, first, other) = each(
    ("--stores", "stores.csv", "more.csv"),
    ("--maintenance", "windows.csv", "more.csv"),
    ("--svg", "out.svg", "more.svg"),
  )
  twice = "{option}{each(" ", "=")}{first} --faults {option}{each(" ", "=")}{each(first, other)}"
  rest = "{usual} --maintenance windows.csv --svg out.svg".replace(" {option} {first}", "")
  command = each("{twice} {rest}", "{rest} {twice}")
  with_tool(() => {
    write_file("more.csv", if option == "--stores" { stores_file } else { "stores,from,until" })
    expect run_command(command) == refusal(2, "{option} was given twice")
    expect read_file("out.svg") is none and read_file("more.svg") is none
  })
}

test "any other option may be repeated, and a log may be named like an option" with scenarios {
  with_tool(() => {
    expected = run_command("{usual} --faults")
    expect expected.exit_code == 0
    expect run_command("--misses 1 --until 2027-02-01 --faults {usual} --misses 3 --faults")
      == expected
    write_file("--stores", read_file("log.csv") else panic("it was written"))
    expect run_command("{usual.trim_prefix("log.csv ")} --faults -- --stores") == expected
  })
}
