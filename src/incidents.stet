// Groups outages that began together, and says how far each group reached.
import ./history { History, Outage }
import ./spans { Minute, Span }

pub type Reach =
  | single_store
  | scattered
  | regional(regions: List<Text>, elsewhere: Size)  // `elsewhere` counts stores outside them.
  | whole_chain

pub data Incident {
  began: Minute,
  is_start_seen: Bool,
  extent: Span,
  downtime: Int,
  stores: List<Int>,  // Positions in the list of stores, in order.
  reach: Reach,
}

data Member { store: Int, outage: Outage }

// Returns the incidents in the order that they began.
pub fn find(stores: [History], together: Size) -> List<Incident> {
  var members = List<Member>(), region_sizes = Map<Text, Int>()
  for position, store in stores {
    region_sizes.increment(store.region)
    for outage in store.outages { members.push(Member { store: position, outage }) }
  }

  group(members, together).map(one => summarize(one, stores, region_sizes))
}

fn group(members: [Member], together: Size) -> List<List<Member>> {
  // Every outage is in exactly one group.
  claim is_permutation(result.flat_map(one => one), members)
  claim every one in result { one.size > 0 and began_together(one, together) }

  sorted = members.sorted_by(member => member.outage.began)
  breaks = choose_breaks(sorted.map(member => member.outage.began), together)
  var groups = List<List<Member>>(), start = 0
  while start < sorted.size {
    invariant 0 <= start <= sorted.size and groups.flat_map(one => one) == sorted[..start]

    var end = start + 1
    while end < sorted.size
        and not breaks.has(end)
        and sorted[end].outage.began - sorted[start].outage.began <= together {
      invariant sorted[end - 1].outage.began - sorted[start].outage.began <= together

      end += 1
    }

    groups.push(sorted[start..end])
    start = end
  }

  groups
}

spec fn began_together(members: [Member], together: Int) -> Bool {
  every a in members {
    every b in members { a.outage.began - b.outage.began <= together }
  }
}

// Returns the positions in `starts` at which a group begins. The fullest windows of `together`
// minutes are taken first, so that a stray failure just before a large incident can't split it.
fn choose_breaks(starts: [Minute], together: Size) -> Set<Int> {
  // A window is its size, negated so that the fullest comes first, and its first position.
  windows = List.filled_by(starts.size, first => {
    (first - starts.partition_point(start => start - starts[first] <= together), first)
  })

  var queue = Heap.of(windows, (a, b) => a < b)
  var is_taken = List.filled(starts.size, false), breaks = Set<Int>()
  while queue.pop((a, b) => a < b) is some((negated_size, first)) {
    if is_taken[first] { continue }
    end = first - negated_size
    if is_taken[first..end].find(true) is some(free) {
      queue.push((-free, first), (a, b) => a < b)
    } else {
      for at in first..end { is_taken[at] = true }
      _ = breaks.add(first)
    }
  }

  breaks
}

fn summarize(members: [Member], stores: [History], region_sizes: Map<Text, Int>) -> Incident {
  first = members[0].outage
  var extent = first.extent
  for member in members {
    other = member.outage.extent
    extent = Span { start: min(extent.start, other.start), end: max(extent.end, other.end) }
  }

  // A store that flaps can have two outages in one incident.
  affected = Set.of(members.map(member => member.store)).keys().sorted()
  Incident {
    began: first.began,
    is_start_seen: first.is_start_seen,
    extent,
    downtime: members.sum(member => member.outage.downtime),
    stores: affected,
    reach: reach_of(affected, stores, region_sizes),
  }
}

fn reach_of(affected: [Int], stores: [History], region_sizes: Map<Text, Int>) -> Reach {
  if affected.size == 1 { return :single_store }
  if affected.size == stores.size { return :whole_chain }

  var counts = Map<Text, Int>()
  for position in affected { counts.increment(stores[position].region) }
  counts.retain((region, count) => count >= 2 and 2 * count >= region_sizes[region])
  if counts.is_empty() { return :scattered }
  :regional(counts.keys().sorted(), affected.size - counts.values().sum())
}

pub fn Reach.describe(self) -> Text {
  match self {
    :single_store => "Single store"
    :scattered => "Scattered stores"
    :regional(regions, 0) => "Regional: {regions.join(", ")}"
    :regional(regions, elsewhere) => "Regional: {regions.join(", ")}, and {elsewhere} elsewhere"
    :whole_chain => "Whole chain"
  }
}
