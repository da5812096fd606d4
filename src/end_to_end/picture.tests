// What the saved picture shows.
import server/scenarios
import ./command { Answer, Files, log_of, period, stores_of, windows_of }
import ../viewer

with scenarios

test "the picture has each store's name, outages and availability" {
  files = Files {
    stores: stores_of([
      "Ayr,North,Mon 09:00-10:00",
      "Rye,South,24/7",
      "Oban,North,Mon 09:00-09:08",
      "M&S <new>,South,24/7",
    ]),
    log: log_of([
      ("Ayr,a", "xxxx.....xxx....xxxxxxxx"),
      ("Ayr,b", "xxxx.....xxx....xxx....x"),
      ("Oban,a", "xxxxx....xxx....xxxxxxxx"),
      ("Oban,b", "xxxxx....xxx....xxxxxxxx"),
      ("Rye,a", "xxxxxxxxxxxx....xx.....x"),
      ("Rye,b", "xxxxxxxxxxxx....xx.....x"),
    ]),
  }

  answer = files.run("{period("09:00", "09:24")} --svg out.svg")
  expect Answer { ..answer, svg: none } == files.run(period("09:00", "09:24"))
  svg = answer.picture()
  expect svg.starts_with("<svg ") and svg.ends_with("</svg>\n")
  expect svg.contains(">M&amp;S &lt;new&gt;</text>")
  expect svg.contains(">Regional: North<") and svg.contains(">2 stores: Ayr, Oban<")
  expect svg.count("<path fill='#b3141f'") == 4
  expect ["75.00%", "62.50%", "0.00%"].all(figure => svg.contains(">{figure}</text>"))
}

test "three minutes of a year can be seen, with maintenance and a silent monitor beside them" {
  files = Files {
    stores: stores_of([
      "Ayr,North,Mon 09:00-10:00",
      "Rye,South,24/7",
      "Oban,North,Mon 09:00-09:08",
    ]),
    windows: windows_of(["Rye,2027-01-04 09:17,2027-01-04 09:20"]),
    log: log_of([
      ("Ayr,a", "xxxx.....xxx....xxxxxxxx"),
      ("Ayr,b", "xxxx.....xxx....xxx....x"),
      ("Oban,a", "xxxxx....xxx....xxxxxxxx"),
      ("Oban,b", "xxxxx....xxx....xxxxxxxx"),
      ("Rye,a", "xxxxxxxxxxxx....xx.....x"),
      ("Rye,b", "xxxxxxxxxxxx....xx.....x"),
    ]),
  }

  seen = viewer.look_at(files.run("--from 2026-07-05 --until 2027-07-05 --svg out.svg").picture())
  rye = seen.strips.first_where(strip => strip.labels[0] == "Rye") else panic("it has no strip")
  x = seen.middle_of(183 * 1440 + 9 * 60 + 20, 365 * 1440)
  expect [-1, 0, 1, 2, 3].map(step => seen.legend_at(rye, x + step))
    == ["Unknown", "Cut off", "Cut off", "Cut off", "Unknown"]
}

test "the picture numbers 20 incidents, and the printed report has them all" {
  files = Files {
    stores: stores_of([
      "Ayr,North,Mon 09:00-10:00",
      "Rye,South,24/7",
      "Oban,North,Mon 09:00-09:08",
    ]),
    log: log_of([
      ("Ayr,a", "x.".repeat(30)),
      ("Oban,a", "x".repeat(60)),
      ("Rye,a", "x".repeat(60)),
    ]),
  }

  answer = files.run("{period("09:00", "10:00")} --misses 1 --together 0 --svg out.svg")
  svg = answer.picture()
  expect answer.rows("Incident").size == 29
  expect svg.contains("The 20 largest of 29 incidents.") and svg.count(">Single store<") == 20
}

test "the picture lists the 20 shared faults with the most stores, and the earliest of equals" {
  files = Files {
    stores: stores_of([
      "Ayr,North,Mon 09:00-10:00",
      "Rye,South,24/7",
      "Oban,North,Mon 09:00-09:08",
    ]),
    log: log_of([
      ("Ayr,a", "x".repeat(60)),
      ("Ayr,b", "x.".repeat(29) + "xx"),
      ("Oban,a", "x".repeat(60)),
      ("Oban,b", "x.".repeat(29) + "xx"),
      ("Rye,a", "x".repeat(60)),
      ("Rye,b", "x".repeat(57) + ".xx"),
    ]),
  }

  answer = files.run("{period("09:00", "10:00")} --misses 1 --together 0 --faults --svg out.svg")
  svg = answer.picture()
  expect answer.rows("Shared").size == 29
  expect svg.contains(">The 20 of 29 shared server faults with the most stores.")
  expect viewer.look_at(svg).tags.map(tag => tag.text)
    == List.filled_by(19, at => "Shared {at + 1}") + ["Shared 29"]
  last = svg.cut_text(">Shared 29<").1 else panic("it's listed")
  expect [">2027-01-04 09:57<", ">3 stores<", ">Whole chain<"].all(text => last.contains(text))
  expect svg.count(">Regional: North<") == 19 and not svg.contains("<circle")
}

test "the picture grows to fit a long server name, which is escaped" {
  name = "<{"W".repeat(300)}>"
  files = Files {
    stores: stores_of([
      "Ayr,North,Mon 09:00-10:00",
      "Rye,South,24/7",
      "Oban,North,Mon 09:00-09:08",
    ]),
    log: log_of([("Ayr,a", "x".repeat(24)), ("Ayr,{name}", "xxxx")]),
  }

  seen = viewer.look_at(files.run("{period("09:00", "09:24")} --faults --svg out.svg").picture())
  [tag] = seen.tags else panic("expected one")
  expect tag.text == "&lt;{"W".repeat(300)}&gt; not back"
  expect tag.length >= 7 * name.size and tag.left + tag.length < seen.width
}
