// The command line. This is the only module that reads or writes anything.
import cli
import io
import system
import tzdata
import zone { Zone }
import ./calendar
import ./chain { BadInput, Store }
import ./heartbeats { Heard }
import ./picture
import ./printout
import ./repairs { Repairs }
import ./report { Report, Settings }
import ./servers { Cadence, Positive }
import ./spans { Minute, Span }

// Turns the heartbeats of store servers into a table of availability, and a picture of it.
data Options {
  heartbeats: cli.FileOrDash,  // CSV with time, store and server, or - for standard input
  stores: cli.File,  // CSV with store, region, hours and, if you like, zone and replaced
  maintenance: cli.File?,  // CSV with stores, from and until
  svg: cli.File?,  // where to save the picture
  from: Text,  // when the period begins, as 2027-01-04 or 2027-01-04T06:30
  until: Text,  // when it ends, which isn't included
  zone: Text = "UTC",  // the time zone of the report, such as Europe/London
  interval: Positive = 1,  // the minutes between a server's heartbeats
  misses: Positive = 3,  // how many missed heartbeats in a row make a silence
  together: u32?,  // how far apart an incident's outages may begin (default: the interval + 2)
  faults: Bool,  // also list the servers that failed, and those that aren't back
}

Options is cli.Cli {
  heartbeats as "HEARTBEATS",
  from as "--from TIME",
  until as "--until TIME",
  zone as "--zone NAME",
  interval as "--interval MINUTES",
  together as "--together MINUTES"
}

table Trouble | exit_code: u8 {
  bad_input   | 1
  bad_option  | 2
  unreadable  | 2
  unwritable  | 3
}

data Failure { trouble: Trouble, message: Text }

fn bad_option(message: Str) -> Failure { Failure { trouble: :bad_option, message } }

// std/cli keeps just the last value of a repeated option, which would drop a file. It can only
// refuse repeats of every option, and the others may be overridden.
fn refuse_repeated_files() {
  var seen = Set<Text>()
  for word in Env.args() {
    if word == "--" { return }
    (name, _) = word.cut('=')
    if name is "--stores" | "--maintenance" | "--svg" and not seen.add(name) {
      fail bad_option("{name} was given twice")
    }
  }
}

fn read_settings(options: Options) -> Settings {
  clocks =
    tzdata.load(options.zone) else fail bad_option("--zone: \"{options.zone}\" isn't a time zone")
  start = read_time("--from", options.from, clocks)
  end = read_time("--until", options.until, clocks)
  if end <= start { fail bad_option("--until has to be later than --from") }

  cadence = Cadence { interval: options.interval, misses: options.misses }

  // Stores that fail at one instant are found missing up to an interval apart.
  together = if options.together is some(minutes) { Int(minutes) } else { options.interval + 2 }
  Settings { period: Span { start, end }, clocks, cadence, together }
}

fn read_time(option: Str, text: Str, clocks: Zone) -> Minute {
  calendar.parse(text, clocks) catch e { fail bad_option("{option}: \"{text}\" {e.message}") }
}

// Runs `read_file`, and names the file in any failure.
fn reading<T>(file: Str, read_file: fn() -> T fails BadInput | io.Error) -> T {
  read_file() catch e {
    fail match e {
      BadInput(bad) => Failure { trouble: :bad_input, message: "{file}:{bad.line}: {bad.message}" }
      io.Error(reason) => Failure { trouble: :unreadable, message: "{reason}" }
    }
  }
}

fn read_chain(options: Options, clocks: Zone) -> List<Store> {
  var stores = reading(options.stores.text(), () => {
    chain.read_stores(io.read_text(options.stores.path()), clocks)
  })

  if options.maintenance is some(file) {
    reading(
      file.text(),
      () => chain.add_maintenance(edit stores, io.read_text(file.path()), clocks),
    )
  }

  stores
}

fn read_log(file: cli.FileOrDash, stores: [Store], cadence: Cadence) -> Heard {
  reading(file.text(), () => {
    var log = heartbeats.Reader.new(stores, cadence)
    io.reader_or_stdin(file.path()).each_line(line => log.add_line(line))
    log.finish()
  })
}

fn refuse_to_replace_input(output: cli.File, options: Options) {
  // Standard input may be redirected from a file.
  log: Path = options.heartbeats.path() else "/dev/stdin"
  for input in [log, options.stores.path(), options.maintenance?.path()] {
    if input is not some(path) { continue }
    is_same = reading(output.text(), () => io.is_same_file(path, output.path()))
    if is_same { fail bad_option("--svg names one of the inputs") }
  }
}

fn print(found: Report, repairs: Repairs?) {
  claim if succeeds { io.printed() == printout.render(found, repairs).bytes }

  io.with_stdout(add => add(printout.render(found, repairs)))
}

fn run(options: Options) {
  // The report is worked out from just what was read.
  claim before Report.of(stores, heard, settings) {
    last read_settings returned given
      and identical(given, settings)
      and last read_chain returned listed
      and identical(listed, stores)
      and last read_log(_, logged, cadence) returned log
      and identical(log, heard)
      and identical(logged, stores)
      and cadence == settings.cadence
  }

  // What's printed and what's drawn are that report, unchanged.
  claim before picture.render(shown, _) {
    last Report.of returned found and identical(found, shown)
  }

  claim if succeeds and options.svg is not none { picture.render returned _ }
  claim before printout.render(shown, _) {
    last Report.of returned found and identical(found, shown)
  }

  claim if succeeds { last Report.of returned found and print(found, _) returned _ }

  // The repair list is made only if it's asked for, from that report.
  claim before Repairs.of(shown) {
    options.faults and last Report.of returned found and identical(found, shown)
  }

  claim before picture.render(_, shown) {
    if options.faults {
      last Repairs.of returned made and identical(shown, some(made))
    } else {
      shown is none
    }
  }

  claim before printout.render(_, shown) {
    if options.faults {
      last Repairs.of returned made and identical(shown, some(made))
    } else {
      shown is none
    }
  }

  refuse_repeated_files()
  settings = read_settings(options)
  if options.svg is some(file) { refuse_to_replace_input(file, options) }
  stores = read_chain(options, settings.clocks)
  heard = read_log(options.heartbeats, stores, settings.cadence)
  found = Report.of(stores, heard, settings)
  repairs = if options.faults { Repairs.of(found) } else { none }
  if options.svg is some(file) {
    io.save_or_print(file.path(), add => add(picture.render(found, repairs))) catch e {
      fail Failure { trouble: :unwritable, message: "the picture wasn't saved: {e}" }
    }
  }

  print(found, repairs) catch e {
    fail Failure { trouble: :unwritable, message: "the report is incomplete: {e}" }
  }
}

fn main() -> u8 {
  options = cli.read<Options>("strips") catch e { return cli.report(e) }
  run(options) catch e {
    return io.report(e.trouble.exit_code, "strips: {system.unquoted_line(e.message)}")
  }

  0
}
