// Groups outages that began together, and says how far each group reached.
part proofs/incidents

import ./grouping { is_grouping }
import ./history { History, Outage }
import ./spans { Span }
import ./start { Start }

pub type Reach =
  | single_store
  | scattered
  | regional(regions: List<Text>, elsewhere: Size)  // `elsewhere` counts stores outside them.
  | whole_chain

pub data Incident {
  began: Start,
  extent: Span,
  downtime: Int,
  stores: List<Int>,  // Positions in the list of stores, in order.
  reach: Reach,
}

data Member { store: Int, outage: Outage }

spec fn members_of(stores: [History]) -> [Member] {
  range_list(0, stores.size)
    .flat_map(at => stores[at].outages.map(outage => Member { store: at, outage }))
}

// Whether the incident's figures and its list of stores are exactly those of `members`.
spec fn Incident.summarizes(self, members: [Member]) -> Bool {
  every member in members { @includes(member.store, member.outage) }
    and any member in members { @began == member.outage.began }
    and any member in members { @extent.start == member.outage.extent.start }
    and any member in members { @extent.end == member.outage.extent.end }
    and @downtime == members.sum(member => member.outage.downtime)
    and every store in @stores {
      any member in members { member.store == store }
    }
    and @stores.all_distinct(store => store)
}

pub spec fn Incident.includes(self, store: Int, outage: Outage) -> Bool {
  @stores.has(store)
    and @began.minute <= outage.began.minute
    and @extent.start <= outage.extent.start
    and outage.extent.end <= @extent.end
}

pub spec fn are_incidents_of(incidents: [Incident], stores: [History], together: Int) -> Bool {
  any groups: List<List<Member>> {
    is_grouping(groups, members_of(stores), together, member => member.outage.began.minute)
      and groups.size == incidents.size
      and every at, incident in incidents { incident.summarizes(groups[at]) }
  } and every incident in incidents { incident.reach.fits(incident.stores, stores) }
}

// Returns the incidents in the order that they began.
pub fn find(stores: [History], together: Size) -> List<Incident> {
  claim are_incidents_of(result, stores, together)

  // No outage goes unreported, and no downtime is lost or counted twice.
  claim every at, store in stores {
    every outage in store.outages {
      any incident in result { incident.includes(at, outage) }
    }
  }

  claim result.sum(incident => incident.downtime)
    == stores.sum(store => store.outages.sum(outage => outage.downtime))

  region_sizes = count_regions(stores)
  members = list_members(stores)
  groups = grouping.group(members, together, member => member.outage.began.minute)
  found = groups.map(one => summarize(one, stores, region_sizes))
  proof nothing_is_lost(found, groups, members)
  found
}

fn list_members(stores: [History]) -> List<Member> {
  claim result == members_of(stores)
  claim every at, store in stores {
    every outage in store.outages {
      any member in result { member.store == at and member.outage == outage }
    }
  }

  claim result.sum(member => member.outage.downtime)
    == stores.sum(store => store.outages.sum(outage => outage.downtime))

  var members = List<Member>()
  for position, store in stores {
    invariant members
      == range_list(0, position)
        .flat_map(at => stores[at].outages.map(outage => Member { store: at, outage }))

    members.append(store.outages.map(outage => Member { store: position, outage }))
  }

  members
}

fn summarize(members: [Member], stores: [History], region_sizes: Map<Text, Int>) -> Incident {
  claim result.summarizes(members)
  claim if are_region_sizes(region_sizes, stores) { result.reach.fits(result.stores, stores) }

  var extent = members[0].outage.extent
  for at, member in members {
    invariant every done in members[..at] {
      extent.start <= done.outage.extent.start and done.outage.extent.end <= extent.end
    }

    invariant any one in members { extent.start == one.outage.extent.start }
    invariant any one in members { extent.end == one.outage.extent.end }

    other = member.outage.extent
    extent = Span { start: min(extent.start, other.start), end: max(extent.end, other.end) }
  }

  // A store that flaps can have two outages in one incident.
  affected = Set.of(members.map(member => member.store)).keys().sorted()
  Incident {
    began: Start.of_group(members.map(member => member.outage.began)),
    extent,
    downtime: members.sum(member => member.outage.downtime),
    stores: affected,
    reach: reach_of(affected, stores, region_sizes),
  }
}

spec fn is_in(stores: [History], position: Int, region: Text) -> Bool {
  stores.get(position) is some(store) and store.region == region
}

spec fn is_regional(region: Text, affected: [Int], stores: [History]) -> Bool {
  hit = affected.count(position => is_in(stores, position, region))
  hit >= 2 and 2 * hit >= stores.count(store => store.region == region)
}

pub spec fn Reach.fits(self, affected: [Int], stores: [History]) -> Bool {
  is_partial = affected.size != 1 and affected.size != stores.size
  match self {
    :single_store => affected.size == 1
    :whole_chain => affected.size != 1 and affected.size == stores.size
    :scattered => is_partial and every region: Text { not is_regional(region, affected, stores) }
    :regional(regions, _) => is_partial
      and regions.size > 0
      and every region: Text { regions.has(region) == is_regional(region, affected, stores) }
  }
}

pub spec fn are_region_sizes(sizes: Map<Text, Int>, stores: [History]) -> Bool {
  every region: Text {
    (sizes.get(region) else 0) == stores.count(store => store.region == region)
  }
}

pub fn count_regions(stores: [History]) -> Map<Text, Int> {
  claim are_region_sizes(result, stores)

  var sizes = Map<Text, Int>()
  for store in stores { sizes.increment(store.region) }
  sizes
}

pub fn reach_of(affected: [Int], stores: [History], region_sizes: Map<Text, Int>) -> Reach {
  claim if are_region_sizes(region_sizes, stores) { result.fits(affected, stores) }

  if affected.size == 1 { return :single_store }
  if affected.size == stores.size { return :whole_chain }

  var counts = Map<Text, Int>()
  for at, position in affected {
    invariant every region: Text {
      (counts.get(region) else 0) == affected[..at].count(done => is_in(stores, done, region))
    }

    counts.increment(stores[position].region)
  }

  counts.retain((region, count) => count >= 2 and 2 * count >= region_sizes[region])
  if counts.is_empty() { return :scattered }
  :regional(counts.keys().sorted(), affected.size - counts.values().sum())
}

pub fn Reach.describe(self) -> Text {
  match self {
    :single_store => "Single store"
    :scattered => "Scattered stores"
    :regional(regions, 0) => "Regional: {regions.join(", ")}"
    :regional(regions, elsewhere) => "Regional: {regions.join(", ")}, and {elsewhere} elsewhere"
    :whole_chain => "Whole chain"
  }
}
