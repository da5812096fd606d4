// Reads the heartbeat log a line at a time. Its rows may come in any order.
//
// A server's consecutive heartbeats are joined as they're read, so a log that's roughly in order
// takes memory for its gaps and not for its length. The monitor's own are all kept.
import csv
import time
import ./calendar
import ./chain { BadInput, Store }
import ./monitor { Pulse }
import ./servers { Cadence, Servers }
import ./spans { Minute, Span, Spans }
import ./succession { Roster }

// `any_heard` has the minutes in which the monitor logged anything. `stores` is in the order of the
// list of stores.
pub data Heard { any_heard: Spans, pulse: Pulse?, stores: List<Frozen<Servers>> }

data Row { time: Text, store: Text, server: Text }
Row is csv.Csv

pub type Reader {
  rows: csv.LineReader,
  cadence: Cadence,
  positions: Map<Text, Int>,
  rosters: List<Roster>,  // In the order of the list of stores.
  minutes: Set<Minute> = Set(),
  monitor_seconds: Set<Int> = Set(),
}

pub fn Reader.new(stores: [Store], cadence: Cadence) -> Reader {
  var positions = Map<Text, Int>()
  for position, store in stores { positions[store.name] = position }
  rosters = stores.map(store => Roster(store.replaced))
  Reader { rows: csv.named_line_reader(','), cadence, positions, rosters }
}

pub fn Reader.add_line(edit self, line: [u8]) {
  match @rows.add_line(line) {
    :need_input => {}
    :invalid(kind) => fail @unreadable(kind)
    :row => {
      row = @rows.decode<Row>(csv.RecordOptions { trim_cells: true }) catch e {
        fail BadInput.of_record(e)
      }

      @add_row(row)
    }
  }
}

fn Reader.add_row(edit self, row: Row) {
  moment = time.parse(row.time)
    else fail @mistake("\"{row.time}\" isn't a time such as 2027-01-04T06:30:12Z")
  minute = calendar.minute_of(moment)
  _ = @minutes.add(minute)
  if row.store == chain.monitor_name {
    _ = @monitor_seconds.add(moment.seconds())
    return
  }

  position = @positions.get(row.store) else fail @mistake("\"{row.store}\" isn't a listed store")
  if row.server.is_empty() { fail @mistake("the server has no name") }
  if not @rosters[position].add_heartbeat(row.server, @cadence.vouched_by(minute)) {
    fail @mistake(
      "\"{row.server}\" would be a third server in \"{row.store}\". If it replaced one, say so in the column \"replaced\" of the list of stores"
    )
  }
}

pub fn Reader.finish(take self) -> Heard {
  if @rows.end() is :invalid(kind) { fail @unreadable(kind) }
  chain.check_header<Row>(@rows.names)

  Heard {
    any_heard: Spans.of(@minutes.map(minute => Span { start: minute, end: minute + 1 })),
    pulse: Pulse.of(@monitor_seconds),
    stores: @rosters.map(roster => Frozen.of(roster.servers())),
  }
}

fn Reader.mistake(self, message: Str) -> BadInput { BadInput { line: @rows.line, message } }

fn Reader.unreadable(self, kind: csv.ErrorKind) -> BadInput {
  BadInput { line: @rows.error_line(), message: kind.message().text() }
}
