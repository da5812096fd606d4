part of incidents

proof fn nothing_is_lost(incidents: [Incident], groups: [List<Member>], members: [Member]) {
  require is_permutation(groups.flat_map(one => one), members), groups.size == incidents.size
  require every at, incident in incidents { incident.summarizes(groups[at]) }
  claim every member in members {
    any incident in incidents { incident.includes(member.store, member.outage) }
  }

  claim incidents.sum(incident => incident.downtime)
    == members.sum(member => member.outage.downtime)

  joined = groups.flat_map(one => one)
  sum_by_pieces(joined, groups, member => member.outage.downtime)
}
