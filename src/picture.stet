// Draws a report as SVG.
import markup
import printf
import unicode
import ./axis
import ./calendar { format_length }
import ./callouts { Callout }
import ./history { History }
import ./incidents { Incident, Reach }
import ./repairs { Repairs }
import ./report { Report }
import ./spans { Span, Spans }
import ./start { Start }
import ./strip { Layers }
import ./timeline { State }

// A mark reaches from `top` to `bottom` within its row. Heights differ as well as colors, and an
// outage stands out above and below the strip.
table Paint   | label: Str        | color: Str | top: Int | bottom: Int {
  healthy     | "Healthy"         | "#a3d1bc"  | 4        | 18
  closed      | "Healthy, closed" | "#dcede5"  | 4        | 18
  one_server  | "One server"      | "#f0a81e"  | 10       | 18
  downtime    | "Cut off"         | "#b3141f"  | 1        | 21
  outage      | "Cut off, closed" | "#e8808a"  | 1        | 21
  maintenance | "Maintenance"     | "#5b8fd6"  | 4        | 18
  unknown     | "Unknown"         | "#9a9ea6"  | 4        | 18
}

const ink = "#1f2630"
const faint_ink = "#626b78"
const margin = 24
const row_height = 22
const baseline = 15  // Of text, from the top of its row.
const axis_top = 104
const badge_radius = 9
const badge_width = 20  // In a key.
const tag_gap = 14      // Between a row's figures and its tag.
const tag_padding = 6
const max_reach_columns = 70
const max_names_columns = 60

// A key's columns, in pixels from the end of its badges or tags.
const began_end = 150
const size_end = 250
const reach_start = 270

// Where the columns begin. The names' columns grow to fit the longest.
data Columns { region: Int, strip: Int, figures: Int, end: Int }

fn Columns.of(report: Report) -> Columns {
  names = report.stores.map(store => text_width(store.name)) + [text_width("Monitor")]
  regions = report.stores.map(store => text_width(store.region))
  region = margin + (names.max() else 0) + 10
  left = region + (regions.max() else 0) + 10
  Columns { region, strip: left, figures: left + strip.width, end: left + strip.width + 190 }
}

// The viewer chooses the font, so this is an estimate that errs on the wide side.
fn text_width(text: Str) -> Int {
  8 * unicode.display_width(text) + 3 * text.bytes.count(b => b is 'A'..='Z' | 'm' | 'w')
}

pub fn render(report: Report, repairs: Repairs? = none) -> Text {
  columns = Columns.of(report)
  warnings = not_back_warnings(report, repairs)
  monitor_top = axis_top + row_height
  shown = callouts.choose(report.incidents, report.settings.period)
  lanes = shown.map(callout => callout.lane + 1).max() else 0
  stores_top = monitor_top + row_height + lanes * callouts.spacing + 8
  bottom = stores_top + report.rows.size * row_height
  var rows = List<Html>()
  for row, position in report.rows {
    top = stores_top + row * row_height
    rows.push(store_row(report.stores[position], warnings[position], report, columns, top))
  }

  widest = warnings.filter_map(warning => warning.map(text => tag_gap + tag_width(text))).max()
  width = columns.end + (widest else 0) + margin
  (key, key_height) = incident_key(report, shown, bottom + margin)
  (shared, shared_height) = shared_key(report, repairs, bottom + margin + key_height)
  height = bottom + margin + key_height + shared_height
  page: Html = """
    <svg xmlns="http://www.w3.org/2000/svg" width="{width}" height="{height}" viewBox="0 0 {width} {height}" font-family="Helvetica, Arial, sans-serif" font-size="13" fill="{ink}">
    <title>Store server uptime</title>
    <rect width="{width}" height="{height}" fill="#fff"/>
    <text x="{margin}" y="38" font-size="22" font-weight="bold">Store server uptime</text>
    <text x="{margin}" y="60" fill="{faint_ink}">{report.describe_period()}</text>
    {legend(report, columns)}
    {time_axis(report, columns, bottom)}
    {headings(columns, stores_top)}
    {monitor_row(report, columns, monitor_top)}
    {pins(report, shown, columns, stores_top)}
    {rows}{key}{shared}</svg>

    """
  page.xml()
}

fn legend(report: Report, columns: Columns) -> List<Html> {
  var entries = List<Html>(), x = columns.strip
  for paint in Paint.all {
    if paint == :closed and not strip.shows_closed_hours(report.settings.period) { continue }
    entries.push("""
      <rect x="{x}" y="{72 + paint.top}" width="14" height="{paint.bottom - paint.top}" fill="{paint.color}"/>
      <text x="{x + 20}" y="{72 + baseline}">{paint.label}</text>
      """)
    x += text_width(paint.label) + 30
  }

  entries
}

fn time_axis(report: Report, columns: Columns, bottom: Int) -> List<Html> {
  var ticks = List<Html>()
  for tick in axis.ticks(report.settings.period, report.settings.clocks) {
    x = columns.strip + strip.column(tick.minute, report.settings.period)
    ticks.push("""
      <rect x="{x}" y="{axis_top + 4}" width="1" height="{bottom - axis_top}" fill="#c4c9d1"/>
      <text x="{x + 4}" y="{axis_top + baseline}" font-size="11" fill="{faint_ink}">{tick.label}</text>
      """)
  }

  ticks
}

fn headings(columns: Columns, stores_top: Int) -> Html {
  """
    <g text-anchor="end" font-size="11" fill="{faint_ink}">
    <text x="{columns.end}" y="{stores_top - 20}">During opening hours</text>
    <text x="{columns.figures + 90}" y="{stores_top - 5}">Available</text>
    <text x="{columns.end}" y="{stores_top - 5}">Downtime</text>
    </g>
    """
}

fn monitor_row(report: Report, columns: Columns, top: Int) -> Html {
  silent = strip.marks(report.monitor_silent, report.settings.period)
  """
    <g transform="translate(0 {top})">
    <text x="{margin}" y="{baseline}" font-style="italic">Monitor</text>
    <rect x="{columns.strip}" y="10" width="{strip.width}" height="2" fill="{faint_ink}"/>
    {layer(silent, :unknown, columns)}
    </g>
    """
}

fn store_row(store: History, warning: Text?, report: Report, columns: Columns, top: Int) -> Html {
  layers = Layers.of(store.timeline, report.settings.period)

  // Outages come last, so that nothing is ever painted over one.
  painted = [
    layer(Spans.of([Span { start: 0, end: strip.width }]), :healthy, columns),
    layer(layers.closed, :closed, columns),
    layer(layers.unknown, :unknown, columns),
    layer(layers.maintenance, :maintenance, columns),
    layer(layers.one_server, :one_server, columns),
    layer(layers.outage, :outage, columns),
    layer(layers.downtime, :downtime, columns),
  ]

  uptime = store.uptime()
  minutes = State.all.map(state => "{state.title}: {store.minutes(state)} min").join(", ")
  (color, weight) = if uptime.down > 0 { (Paint.downtime.color, 700) } else { (ink, 400) }
  downtime = if uptime.down > 0 { format_length(uptime.down) } else { "–" }
  flag: Html = if warning is some(text) { tag(text, columns.end + tag_gap, 0) } else { "" }
  """
    <g transform="translate(0 {top})">
    <title>{store.name}. {minutes}</title>
    <text x="{margin}" y="{baseline}">{store.name}</text>
    <text x="{columns.region}" y="{baseline}" fill="{faint_ink}">{store.region}</text>
    {Html.join(painted)}
    <text x="{columns.figures + 90}" y="{baseline}" text-anchor="end" fill="{color}" font-weight="{weight}">{uptime.percentage()}</text>
    <text x="{columns.end}" y="{baseline}" text-anchor="end" fill="{faint_ink}">{downtime}</text>{flag}
    </g>

    """
}

// Returns what to say at the end of each store's row, in the order of the list of stores.
fn not_back_warnings(report: Report, repairs: Repairs?) -> List<Text?> {
  var missing = List.filled(report.stores.size, List<Text>())
  if repairs is some(listed) {
    for fault in listed.faults {
      if not fault.is_back() {
        missing[fault.store].push(printf.replace_control_chars(fault.server))
      }
    }
  }

  missing.map(names => if names.is_empty() { none } else { "{names.join(", ")} not back" })
}

fn tag_width(text: Str) -> Int { 8 * unicode.display_width(text) + 2 * tag_padding }

// Draws text on a box in the color of one server. A fixed-width font nearly fills the box, and
// `textLength` makes it fit exactly, whichever letters and font it has.
fn tag(text: Str, x: Int, top: Int) -> Html {
  width = tag_width(text)
  """
    <rect x="{x}" y="{top + 2}" width="{width}" height="18" rx="3" fill="{Paint.one_server.color}"/>
    <text x="{x + tag_padding}" y="{top + baseline}" font-family="monospace" font-weight="bold" textLength="{width - 2 * tag_padding}" lengthAdjust="spacingAndGlyphs">{text}</text>
    """
}

fn layer(marks: Spans, paint: Paint, columns: Columns) -> Html {
  if marks.list.is_empty() { return "" }

  var outline = ""
  for mark in marks.list {
    outline.add(
      "M{columns.strip + mark.start} {paint.top}h{mark.length()}V{paint.bottom}h-{mark.length()}z"
    )
  }

  "<path fill='{paint.color}' d='{outline}'/>"
}

// Draws each incident's number above the strips, with a line down to its last store. The lines pass
// behind the strips, so they hide nothing.
fn pins(report: Report, shown: [Callout], columns: Columns, stores_top: Int) -> Html {
  var lines = List<Html>(), badges = List<Html>()
  for callout in shown {
    incident = report.incidents[callout.position]
    last_row = report.rows.find_last_where(store => incident.stores.has(store))
      else panic("every store has a row")
    x = columns.strip + callout.column
    y = stores_top - 14 - callout.lane * callouts.spacing
    length = stores_top + last_row * row_height + Paint.healthy.top - y
    lines.push("<rect x='{x}' y='{y}' width='1' height='{length}' fill='{faint_ink}'/>")
    badges.push(badge(incident, callout.position, x, y))
  }

  Html.join(lines + badges)
}

// A shared incident's badge is solid, and a single store's is hollow.
fn badge(incident: Incident, position: Int, x: Int, y: Int) -> Html {
  (fill, color) = if incident.stores.size > 1 { (ink, "#fff") } else { ("#fff", ink) }
  number = "{position + 1}"
  size = min(11, 28 / number.size)
  """
    <circle cx="{x}" cy="{y}" r="{badge_radius}" fill="{fill}" stroke="{ink}"/>
    <text x="{x}" y="{y + size * 2 / 5}" text-anchor="middle" font-size="{size}" fill="{color}">{number}</text>

    """
}

// A key is a list below the strips, with a line for each incident or shared fault.
data KeyLine { marker: Html, began: Start, size: Text, reach: Reach, note: Html = "" }

// Returns where a line of a key begins, below its heading.
fn line_top(key_top: Int, line: Int) -> Int { key_top + (line + 1) * row_height }

fn key_heading(text: Str, top: Int) -> Html {
  "<text x='{margin}' y='{top + baseline}' font-weight='bold'>{text}</text>"
}

// Returns the key and its height.
fn draw_key(
  report: Report,
  heading: Html,
  lines: [KeyLine],
  marker_width: Int,
  top: Int,
) -> (Html, Int) {
  if lines.is_empty() { return ("", 0) }

  left = margin + marker_width
  var drawn: List<Html> = [heading]
  for at, line in lines {
    y = line_top(top, at) + baseline
    drawn.push("""
      {line.marker}
      <text x="{left + began_end}" y="{y}" text-anchor="end">{report.describe_start(line.began)}</text>
      <text x="{left + size_end}" y="{y}" text-anchor="end">{line.size}</text>
      <text x="{left + reach_start}" y="{y}">{unicode.truncate(line.reach.describe(), max_reach_columns)}{line.note}</text>

      """)
  }

  (Html.join(drawn), drawn.size * row_height + margin)
}

fn incident_key(report: Report, shown: [Callout], top: Int) -> (Html, Int) {
  heading = if shown.size < report.incidents.size {
    "The {shown.size} largest of {report.incidents.size} incidents. The printed report has them all."
  } else {
    "Incidents"
  }

  lines = List.filled_by(shown.size, at => {
    position = shown[at].position
    incident = report.incidents[position]
    KeyLine {
      marker: badge(incident, position, margin + badge_radius, line_top(top, at) + row_height / 2),
      began: incident.began,
      size: format_length(incident.extent.length()),
      reach: incident.reach,
      note: some_names(report, incident.stores),
    }
  })

  draw_key(report, key_heading(heading, top), lines, badge_width, top)
}

fn some_names(report: Report, stores: [Int]) -> Html {
  listed = unicode.truncate(report.describe_stores(stores), max_names_columns)
  text = if stores.size > 1 { "{stores.size} stores: {listed}" } else { listed }
  """
    <tspan dx="12" fill="{faint_ink}">{text}</tspan>
    """
}

// Shared faults have tags where incidents have round badges.
fn shared_key(report: Report, repairs: Repairs?, top: Int) -> (Html, Int) {
  some(Repairs { shared, .. }) = repairs else return ("", 0)
  shown = callouts.choose_shared(shared)
  heading = if shown.size < shared.size {
    "The {shown.size} of {shared.size} shared server faults with the most stores. The printed report has them all."
  } else {
    "Shared server faults"
  }

  lines = List.filled_by(shown.size, at => {
    one = shared[shown[at]]
    KeyLine {
      marker: tag("Shared {shown[at] + 1}", margin, line_top(top, at)),
      began: one.began,
      size: "{one.stores.size} stores",
      reach: one.reach,
    }
  })

  draw_key(report, "{key_heading(heading, top)}\n", lines, tag_width("Shared {shared.size}"), top)
}
