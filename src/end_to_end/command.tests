// Runs the real main on a simulated machine, and reads its answer.
import time
import server/scenarios { CommandResult, read_file, run_command, write_file }
import ../main

// All that a run reads. Each field is a whole file, with its header.
pub data Files { stores: Text, windows: Text = windows_of([]), log: Text }

pub const with_replaced = "store,region,hours,replaced"

pub fn stores_of(rows: [Str], columns: Str = "store,region,hours") -> Text {
  "{columns}\n{rows.join("\n")}"
}

pub fn windows_of(rows: [Str]) -> Text { "stores,from,until\n{rows.join("\n")}" }

// Each sender has a sketch with an x for each minute from `start` in which it was heard.
pub fn log_of(senders: [(Str, Str)], start: Str = "2027-01-04T09:00") -> Text {
  first = time.parse("{start}:30Z") else panic("{start} isn't a time")
  var log = "time,store,server\n"
  for (sender, sketch) in senders {
    for minute, mark in sketch.bytes {
      if mark == 'x' { log.add("{time.format(first + 1m * minute)},{sender}\n") }
    }
  }

  log
}

// Returns a sketch with an x at each of `minutes`.
pub fn heard_at(minutes: [Int]) -> Text {
  last = minutes.max() else return ""
  List.filled_by(last + 1, minute => if minutes.has(minute) { "x" } else { "." }).join("")
}

// Returns the options for a period on the day when logs usually start, which is a Monday.
pub fn period(from: Str, until: Str) -> Text {
  "--from 2027-01-04T{from} --until 2027-01-04T{until}"
}

// Plays `scene` on a machine that has the files as stores.csv, windows.csv and log.csv. This is for
// tests of the command line itself, and the others call `run`.
pub fn Files.on_machine(self, scene: fn()) {
  scenarios.run(main.main, autostart: false, () => {
    write_file("stores.csv", @stores)
    write_file("windows.csv", @windows)
    write_file("log.csv", @log)
    scene()
  })
}

// `svg` is what was saved as out.svg.
pub data Answer { exit_code: Int = 0, stdout: Text = "", stderr: Text = "", svg: Text? = none }

// Runs the command on the files, with the log on standard input.
pub fn Files.run(self, options: Str) -> Answer {
  var answer = Answer {}
  @on_machine(() => {
    CommandResult { exit_code, stdout, stderr } =
      run_command("- --stores stores.csv --maintenance windows.csv {options}", input: @log)
    answer = Answer { exit_code, stdout, stderr, svg: read_file("out.svg") }
  })

  answer
}

// Returns the rows of the table whose header starts with `heading`, or no rows if it isn't printed.
// Both have one space between their words.
pub fn Answer.rows(self, heading: Str) -> List<Text> {
  expect @exit_code == 0
  for section in @stdout.split_text("\n\n") {
    lines = section.lines().map(line => line.words().list().join(" "))
    if lines.first() is some(header) and header.starts_with(heading) { return lines[1..] }
  }

  []
}

pub fn Answer.picture(self) -> Text { @svg else panic("it wasn't saved") }
