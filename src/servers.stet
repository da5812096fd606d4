// A store's two servers: their names, and the minutes that their heartbeats vouch for.
import ./spans { Minute, Span, Spans, avoids, covers }

// The upper limit is only there to keep the arithmetic in range.
pub type Positive = Int where 1 <= it <= 1_000_000_000

// Servers send a heartbeat every `interval` minutes, and are silent once they miss `misses` in a
// row.
pub data Cadence { interval: Positive, misses: Positive }

// Returns the minutes that a heartbeat vouches for, which last until the next one is due.
pub fn Cadence.vouched_by(self, heartbeat: Minute) -> Span {
  claim result.start == heartbeat and result.length() == @interval

  Span { start: heartbeat, end: heartbeat + @interval }
}

// One of a store's two servers, under all of the names that it has had.
pub data Server {
  name: Text?,  // Its first, if the log or the list of stores gives one.
  successors: List<Successor> = [],  // The later names that were heard, oldest first.
  vouched: Spans,  // The minutes that heartbeats vouch for under the name that's in service.
  retired: Spans = Spans.of([]),  // Those under a retired name, which only vouch for the store.
}

// `since` is the minute of the first heartbeat under this name.
pub data Successor { name: Text, since: Minute }

// Returns the name that's in service in a minute.
pub fn Server.name_at(self, minute: Minute) -> Text? {
  @successors.last_where(successor => successor.since <= minute)?.name else @name
}

pub spec fn Server.is_unheard_in(self, silent: Spans) -> Bool {
  every silence in silent.list { avoids(@vouched.list, silence) }
}

pub data Servers { a: Server, b: Server }

// The minutes that any heartbeat from the store vouches for.
pub spec fn Servers.all_vouched(self) -> [Span] {
  @a.vouched.list + @b.vouched.list + @a.retired.list + @b.retired.list
}

pub fn Servers.reached(self) -> Spans {
  claim every minute: Int {
    covers(result.list, minute) == covers(@all_vouched(), minute)
  }

  Spans.of(@a.vouched.list + @b.vouched.list + @a.retired.list + @b.retired.list)
}
