// Writes a report as plain text.
import unicode
import ./calendar { format_length }
import ./report { Report }
import ./timeline { State }

pub fn render(report: Report) -> Text {
  var sections: List<Text> = ["{report.describe_period()}\n", minutes_table(report)]
  if not report.incidents.is_empty() { sections.push(incidents_table(report)) }
  if not report.monitor_silent.is_empty() { sections.push(monitor_silences(report)) }
  sections.join("\n")
}

fn minutes_table(report: Report) -> Text {
  var header: List<Text> = ["Store", "Region"]
  for state in State.all { header.push(state.title) }
  var rows: List<List<Text>> = [header + ["Open, up", "Open, down", "Availability"]]
  for position in report.rows {
    store = report.stores[position]
    uptime = store.uptime()
    var row: List<Text> = [store.name, store.region]
    for state in State.all { row.push("{store.minutes(state)}") }
    rows.push(row + ["{uptime.up}", "{uptime.down}", uptime.percentage()])
  }

  alignments = List.filled_by(rows[0].size, at => if at < 2 { unicode.Align.left } else { :right })
  unicode.format_table(rows, alignments)
}

fn incidents_table(report: Report) -> Text {
  var rows: List<List<Text>> = [["Incident", "Began", "Length", "Open, down", "Reach", "Stores"]]
  for at, incident in report.incidents {
    rows.push([
      "{at + 1}",
      report.describe_start(incident),
      format_length(incident.extent.length()),
      "{incident.downtime}",
      incident.reach.describe(),
      incident.stores.map(store => report.stores[store].name).join(", "),
    ])
  }

  unicode.format_table(rows, [:right, :left, :right, :right])
}

fn monitor_silences(report: Report) -> Text {
  var rows: List<List<Text>> = [["Monitor silent", "Length"]]
  for span in report.monitor_silent {
    rows.push([report.time(span.start), format_length(span.length())])
  }

  unicode.format_table(rows, [:left, :right])
}
