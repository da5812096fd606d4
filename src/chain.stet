// Reads the chain's stores and their maintenance windows.
import csv
import tzdata
import zone { Zone }
import ./calendar
import ./hours { Hours }
import ./spans { Minute, Span }

pub data Store {
  name: Text,
  region: Text,
  hours: Hours,
  clocks: Zone,
  replaced: List<List<Text>>,  // The names of each server that was replaced, oldest first.
  maintenance: List<Span> = [],
}

// A mistake in an input file.
pub data BadInput { line: Int, message: Text }

// In the heartbeat log, this stands where a store's name would for the monitor's own heartbeats.
pub const monitor_name = "monitor"

const every_store = "*"
const region_prefix = "region:"

data StoreRow { store: Text, region: Text, hours: Text, zone: Text?, replaced: Text? }
StoreRow is csv.Csv

data WindowRow { stores: Text, from: Text, until: Text }
WindowRow is csv.Csv

// Stores with no zone of their own keep `default_clocks`.
pub fn read_stores(text: Str, default_clocks: Zone) -> List<Store> {
  var stores = List<Store>(), names = Set<Text>()
  for (line, row) in read_rows<StoreRow>(text, optional: ["zone", "replaced"]) {
    if name_problem(row) is some(message) { fail BadInput { line, message } }
    if names.has(row.store) {
      fail BadInput { line, message: "\"{row.store}\" is listed twice" }
    }

    names.add(row.store)

    open = Hours.parse(row.hours) catch e { fail BadInput { line, message: e.message } }
    clocks = if row.zone is some(name) {
      tzdata.load(name) else fail BadInput { line, message: "\"{name}\" isn't a time zone" }
    } else {
      default_clocks
    }

    replaced = if row.replaced is some(cell) { read_replaced(cell, line) } else { [] }
    stores.push(Store { name: row.store, region: row.region, hours: open, clocks, replaced })
  }

  if stores.is_empty() { fail BadInput { line: 1, message: "there are no stores" } }
  stores
}

fn name_problem(row: StoreRow) -> Text? {
  if row.store.is_blank() or row.region.is_blank() { return "a store needs a name and a region" }
  if row.store == monitor_name or row.store == every_store or row.store.starts_with(region_prefix) {
    return "\"{row.store}\" has a meaning of its own, so it can't name a store"
  }

  none
}

// Reads a cell such as "b > c > d; a > e".
fn read_replaced(cell: Str, line: Int) -> List<List<Text>> {
  servers = cell.split(';').map(names => names.split('>').map(name => "{name.trim()}"))
  if replaced_problem(servers) is some(problem) {
    fail BadInput { line, message: "column \"replaced\": {problem}" }
  }

  servers
}

fn replaced_problem(servers: [List<Text>]) -> Text? {
  var seen = Set<Text>()
  for names in servers {
    if names.has("") { return "a name is empty" }
    if names is [only] { return "\"{only}\" needs a replacement, as in b > c" }
    for name in names {
      if not seen.add(name) { return "\"{name}\" is given twice" }
    }
  }

  if servers.size > 2 { "there are more than two lines of names" } else { none }
}

// Adds each window in `text` to the stores that it names.
pub fn add_maintenance(edit stores: List<Store>, text: Str, clocks: Zone) {
  for (line, row) in read_rows<WindowRow>(text) {
    start = read_time(row.from, clocks, line)
    end = read_time(row.until, clocks, line)
    if end <= start {
      fail BadInput { line, message: "the window has to end after it begins" }
    }

    if not stores.any(store => store.is_named_by(row.stores)) {
      fail BadInput { line, message: "\"{row.stores}\" isn't a store, region:NAME or *" }
    }

    for edit store in stores {
      if store.is_named_by(row.stores) { store.maintenance.push(Span { start, end }) }
    }
  }
}

fn Store.is_named_by(self, pattern: Str) -> Bool {
  if pattern.strip_prefix(region_prefix) is some(region) { return region == @region }
  pattern == every_store or pattern == @name
}

fn read_time(text: Str, clocks: Zone, line: Int) -> Minute {
  calendar.parse(text, clocks) catch e { fail BadInput { line, message: "\"{text}\" {e.message}" } }
}

// Returns each row with the number of its line.
fn read_rows<T: csv.Csv + Owned>(text: Str, optional: [Str] = []) -> List<(Int, T)> {
  options = csv.RecordOptions { allow_missing: optional, trim_cells: true }
  var rows = List<(Int, T)>()
  {
    var reader = csv.named_reader(text, ',')
    check_header<T>(reader.names, optional)
    while reader.next() { rows.push((reader.line, reader.decode<T>(options))) }
  } catch e {
    match e {
      csv.ParseError(bad) => fail BadInput { line: bad.line, message: bad.kind.message().text() }
      csv.RecordError(bad) => fail BadInput.of_record(bad)
      BadInput(bad) => fail bad
    }
  }

  rows
}

// Without this, a file with one row and no header would pass for one with no rows.
pub fn check_header<T: csv.Csv>(names: [Text], optional: [Str] = []) {
  for column in csv.column_names<T>() {
    if not optional.has(column) and not names.any(name => name.trim() == column) {
      fail BadInput { line: 1, message: "the header has no column \"{column}\"" }
    }
  }
}

pub fn BadInput.of_record(bad: csv.RecordError) -> BadInput {
  BadInput { line: bad.line, message: "column \"{bad.column}\": {bad.message}" }
}
