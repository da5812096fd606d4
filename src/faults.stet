// Finds the faults of a store's servers: the silences that left it on one server.
import ./history
import ./silences { Server, Servers }
import ./spans { Minute, Span, Spans, latest }
import ./timeline { Evidence }
import ./uptime { minutes_in }

// One silence of one server. An outage, maintenance or a silent monitor in the middle doesn't split
// it.
pub data Fault {
  store: Int,    // A position in the list of stores.
  server: Text,  // Its name, as it's shown.
  silence: Span,
  began: Minute,  // The first minute on one server, which may be before the period.
  is_start_seen: Bool,  // This is false if the store was unknown or cut off just before that.
  heard_again: Minute?,  // This may be after the period.
  one_server: Int,  // The minutes on one server in the period.
  open: Int,  // How many of those were in opening hours.
  cut_off: Int,  // The store's cut-off minutes in the period, from `began` until `heard_again`.
}

const unnamed = "(unnamed)"

pub fn Fault.is_back(self) -> Bool { @heard_again is not none }

pub fn count_not_back(faults: [Fault]) -> Int { faults.count(fault => not fault.is_back()) }

pub fn of_store(store: Int, servers: Servers, evidence: Evidence, period: Span) -> List<Fault> {
  of_server(store, servers.a, evidence.silences.a, evidence, period)
    + of_server(store, servers.b, evidence.silences.b, evidence, period)
}

fn of_server(
  store: Int,
  server: Server,
  silent: Spans,
  evidence: Evidence,
  period: Span,
) -> List<Fault> {
  silent.list.filter_map(silence => fault_in(silence, store, server, evidence, period))
}

// Returns none if the silence has no minute on one server in the period.
fn fault_in(silence: Span, store: Int, server: Server, evidence: Evidence, period: Span) -> Fault? {
  reported = evidence.timeline(try silence.clip(period))
  one_server = minutes_in(:one_server, reported)
  if one_server == 0 { return none }

  whole = history.extent_of(:one_server, evidence, silence) else panic("it has such a minute")
  began = whole.start

  // The silence may end well before the next heartbeat, if the store is cut off in between.
  unheard = Span { start: began, end: server.vouched.run_at(began).until }
  exposed = unheard.clip(period) else panic("the server is unheard all through its silence")
  Fault {
    store,
    server: server.name else unnamed,
    silence,
    began,
    is_start_seen: evidence.segment_at(began - 1, began).state is not :unknown | :cut_off,
    heard_again: if unheard.end < latest { unheard.end } else { none },
    one_server,
    open: minutes_in(:one_server, reported.filter(segment => segment.is_open)),
    cut_off: minutes_in(:cut_off, evidence.timeline(exposed)),
  }
}
