// Finds the faults of a store's servers: the silences that left it on one server.
import ./history
import ./servers { Server }
import ./spans { Minute, Span, Spans, avoids, count_minutes, covers, latest }
import ./start { Start }
import ./timeline { Evidence }
import ./uptime { minutes_in }

// One silence of one server. An outage, maintenance or a silent monitor in the middle doesn't split
// it.
pub data Fault {
  store: Int,    // A position in the list of stores.
  server: Text,  // The name that was in service when it began, as it's shown.
  silence: Span,
  // The first minute on one server, which may be before the period. It isn't seen if the store was
  // unknown or cut off just before.
  began: Start,
  heard_again: Minute?,  // This may be after the period.
  one_server: Int,  // The minutes on one server in the period.
  open: Int,  // How many of those were in opening hours.
  cut_off: Int,  // The store's cut-off minutes in the period, from `began` until `heard_again`.
}

const unnamed = "(unnamed)"

pub fn Fault.is_back(self) -> Bool { @heard_again is not none }

pub fn count_not_back(faults: [Fault]) -> Int { faults.count(fault => not fault.is_back()) }

spec fn Fault.has(self, minute: Int) -> Bool { @silence.start <= minute < @silence.end }

// Whether each time and figure is right for the fault's silence. They charge the server only for
// minutes in which it wasn't heard, and its store was on one server.
spec fn Fault.is_true_of(self, server: Server, evidence: Evidence, period: Span) -> Bool {
  (start, end) = (max(@silence.start, period.start), min(@silence.end, period.end))
  back = @heard_again else latest
  @server == (server.name_at(@began.minute) else unnamed)
    and avoids(server.vouched.list, @silence)
    and @has(@began.minute)
    and evidence.is_on_one_server_at(@began.minute)
    and every minute in @silence.start..@began.minute { not evidence.is_on_one_server_at(minute) }
    and @began.is_seen == (evidence.state_at(@began.minute - 1) is not :unknown | :cut_off)
    and @silence.end <= back
    and every minute in @began.minute..back { not covers(server.vouched.list, minute) }
    and (@heard_again is none or covers(server.vouched.list, back))
    and @one_server > 0
    and @one_server == count_minutes(start, end, minute => evidence.is_on_one_server_at(minute))
    and @open == count_minutes(start, end, minute => {
      evidence.is_on_one_server_at(minute) and covers(evidence.open.list, minute)
    })
    and @cut_off == count_minutes(
      max(@began.minute, period.start),
      min(back, period.end),
      minute => evidence.is_cut_off_at(minute),
    )
}

// Whether each fault is a whole silence of the server, and each minute on one server in which it
// was silent is in exactly one of them.
spec fn are_faults_of_server(
  faults: [Fault],
  store: Int,
  server: Server,
  silent: Spans,
  evidence: Evidence,
  period: Span,
) -> Bool {
  every fault in faults {
    fault.store == store
      and silent.list.has(fault.silence)
      and fault.is_true_of(server, evidence, period)
  }
    and every minute in period.start..period.end {
      if evidence.is_on_one_server_at(minute) and covers(silent.list, minute) {
        any fault in faults { fault.has(minute) }
      }
    }
    and every i in 0..faults.size {
      every j in i + 1..faults.size { faults[i].silence.end < faults[j].silence.start }
    }
}

// Whether these are the faults of one of the store's servers, and then those of the other.
pub spec fn are_faults_of(faults: [Fault], store: Int, evidence: Evidence, period: Span) -> Bool {
  any split in 0..=faults.size {
    are_faults_of_server(
      faults[..split],
      store,
      evidence.servers.a,
      evidence.silences.a,
      evidence,
      period,
    )
      and are_faults_of_server(
        faults[split..],
        store,
        evidence.servers.b,
        evidence.silences.b,
        evidence,
        period,
      )
  }
}

pub fn of_store(store: Int, evidence: Evidence, period: Span) -> List<Fault> {
  proved require evidence.is_consistent()
  claim are_faults_of(result, store, evidence, period)

  a = of_server(store, evidence.servers.a, evidence.silences.a, evidence, period)
  b = of_server(store, evidence.servers.b, evidence.silences.b, evidence, period)
  prove (a + b)[..a.size] == a and (a + b)[a.size..] == b
  a + b
}

fn of_server(
  store: Int,
  server: Server,
  silent: Spans,
  evidence: Evidence,
  period: Span,
) -> List<Fault> {
  proved require server.is_unheard_in(silent)
  claim are_faults_of_server(result, store, server, silent, evidence, period)

  silent.list.filter_map(silence => fault_in(silence, store, server, evidence, period))
}

// Returns none if the silence has no minute on one server in the period.
fn fault_in(silence: Span, store: Int, server: Server, evidence: Evidence, period: Span) -> Fault? {
  proved require avoids(server.vouched.list, silence)
  claim if result is some(fault) {
    fault.store == store and fault.silence == silence and fault.is_true_of(server, evidence, period)
  }

  claim if result is none {
    every minute in max(silence.start, period.start)..min(silence.end, period.end) {
      not evidence.is_on_one_server_at(minute)
    }
  }

  part = try silence.clip(period)
  reported = evidence.timeline(part)
  proof timeline.in_order(reported, part)
  if not reported.any(segment => segment.state == :one_server) { return none }

  whole = history.extent_of(:one_server, evidence, silence) else panic("it has such a minute")
  began = whole.start

  // The silence may end well before the next heartbeat, if the store is cut off in between.
  unheard = Span { start: began, end: server.vouched.run_at(began).until }
  exposed = unheard.clip(period) else panic("the server is unheard all through its silence")
  meanwhile = evidence.timeline(exposed)
  proof timeline.lengths_count_minutes(
    reported,
    part,
    segment => segment.state == :one_server,
    minute => evidence.is_on_one_server_at(minute),
  )
  proof uptime.figures_count_minutes(meanwhile, evidence, exposed)
  proof timeline.lengths_count_minutes(
    reported,
    part,
    segment => segment.state == :one_server and segment.is_open,
    minute => evidence.is_on_one_server_at(minute) and covers(evidence.open.list, minute),
  )
  is_seen = evidence.segment_at(began - 1, began).state is not :unknown | :cut_off
  Fault {
    store,
    server: server.name_at(began) else unnamed,
    silence,
    began: Start { minute: began, is_seen },
    heard_again: if unheard.end < latest { unheard.end } else { none },
    one_server: minutes_in(:one_server, reported),
    open: minutes_in(:one_server, reported.filter(segment => segment.is_open)),
    cut_off: minutes_in(:cut_off, meanwhile),
  }
}
