// Writes a report as plain text.
import unicode
import ./calendar { format_length }
import ./faults { count_not_back }
import ./repairs { Repairs }
import ./report { Report }
import ./timeline { State }

pub fn render(report: Report, repairs: Repairs? = none) -> Text {
  var sections: List<Text> = ["{report.describe_period()}\n", minutes_table(report)]
  if not report.incidents.is_empty() { sections.push(incidents_table(report)) }
  if not report.monitor_silent.is_empty() { sections.push(monitor_silences(report)) }
  if repairs is some(listed) { sections.append(repair_sections(report, listed)) }
  sections.join("\n")
}

fn minutes_table(report: Report) -> Text {
  var header: List<Text> = ["Store", "Region"]
  for state in State.all { header.push(state.title) }
  var rows: List<List<Text>> = [header + ["Open, up", "Open, down", "Availability"]]
  for position in report.rows {
    store = report.stores[position]
    uptime = store.uptime()
    var row: List<Text> = [store.name, store.region]
    for state in State.all { row.push("{store.minutes(state)}") }
    rows.push(row + ["{uptime.up}", "{uptime.down}", uptime.percentage()])
  }

  alignments = List.filled_by(rows[0].size, at => if at < 2 { unicode.Align.left } else { :right })
  unicode.format_table(rows, alignments)
}

fn incidents_table(report: Report) -> Text {
  var rows: List<List<Text>> = [["Incident", "Began", "Length", "Open, down", "Reach", "Stores"]]
  for at, incident in report.incidents {
    rows.push([
      "{at + 1}",
      report.describe_start(incident.began),
      format_length(incident.extent.length()),
      "{incident.downtime}",
      incident.reach.describe(),
      report.describe_stores(incident.stores),
    ])
  }

  unicode.format_table(rows, [:right, :left, :right, :right])
}

fn monitor_silences(report: Report) -> Text {
  var rows: List<List<Text>> = [["Monitor silent", "Length"]]
  for span in report.monitor_silent {
    rows.push([report.time(span.start), format_length(span.length())])
  }

  unicode.format_table(rows, [:left, :right])
}

fn repair_sections(report: Report, repairs: Repairs) -> List<Text> {
  not_back = count_not_back(repairs.faults)
  var sections: List<Text> = ["Server faults: {repairs.faults.size}, not back: {not_back}\n"]
  if not repairs.faults.is_empty() { sections.push(faults_table(report, repairs)) }
  if not repairs.shared.is_empty() { sections.push(shared_table(report, repairs)) }
  sections
}

fn faults_table(report: Report, repairs: Repairs) -> Text {
  var rows: List<List<Text>> = [
    ["Store", "Server", "Began", "Heard again", "One server", "Open", "Cut off", "Shared"],
  ]
  numbers = repairs.shared_numbers()
  for fault in repairs.faults {
    rows.push([
      report.stores[fault.store].name,
      fault.server,
      report.describe_start(fault.began),
      if fault.heard_again is some(minute) { report.time(minute) } else { "not back" },
      "{fault.one_server}",
      "{fault.open}",
      "{fault.cut_off}",
      if numbers.get(fault.began.minute) is some(number) { "{number}" } else { "-" },
    ])
  }

  unicode.format_table(rows, [:left, :left, :left, :left, :right, :right, :right, :right])
}

fn shared_table(report: Report, repairs: Repairs) -> Text {
  var rows: List<List<Text>> = [["Shared", "Began", "Faults", "Not back", "Reach", "Stores"]]
  for at, one in repairs.shared {
    rows.push([
      "{at + 1}",
      report.describe_start(one.began),
      "{one.faults.size}",
      "{count_not_back(one.faults)}",
      one.reach.describe(),
      report.describe_stores(one.stores),
    ])
  }

  unicode.format_table(rows, [:right, :left, :right, :right])
}
