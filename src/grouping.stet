// Groups things that began together. `began` gives the minute in which one of them did.
import ./spans { Minute }

// Whether every member is in exactly one group, and the groups are in order. Members that began in
// the same minute can't be in different groups.
pub spec fn is_grouping<T: Exact>(
  groups: [List<T>],
  members: [T],
  together: Int,
  began: fn(T) -> Minute,
) -> Bool {
  is_permutation(groups.flat_map(one => one), members)
    and every one in groups { one.size > 0 and began_together(one, together, began) }
    and every i in 0..groups.size {
      every j in i + 1..groups.size { began_before(groups[i], groups[j], began) }
    }
}

pub fn group<T: Copy + Equal>(
  members: [T],
  together: Size,
  began: fn(T) -> Minute,
) -> List<List<T>> {
  claim is_grouping(result, members, together, began)

  sorted = members.sorted_by(began)
  starts = sorted.map(began)
  breaks = choose_breaks(starts, together)
  var groups = List<List<T>>(), start = 0
  while start < sorted.size {
    invariant 0 <= start <= sorted.size and groups.flat_map(one => one) == sorted[..start]
    invariant every one in groups { one.size > 0 and began_together(one, together, began) }
    invariant every one in groups {
      every member in one { start == sorted.size or began(member) < starts[start] }
    }

    invariant every i in 0..groups.size {
      every j in i + 1..groups.size { began_before(groups[i], groups[j], began) }
    }

    var end = start + 1
    while end < sorted.size and joins(starts[end], starts[start], breaks, together) {
      invariant start < end <= sorted.size
        and joins(starts[end - 1], starts[start], breaks, together)

      end += 1
    }

    groups.push(sorted[start..end])
    start = end
  }

  groups
}

// Whether a member that began at `minute` goes in the group that began at `first`.
fn joins(minute: Minute, first: Minute, breaks: Set<Minute>, together: Size) -> Bool {
  minute == first or (minute - first <= together and not breaks.has(minute))
}

spec fn began_before<T: Exact>(earlier: [T], later: [T], began: fn(T) -> Minute) -> Bool {
  every a in earlier {
    every b in later { began(a) < began(b) }
  }
}

spec fn began_together<T: Exact>(members: [T], together: Int, began: fn(T) -> Minute) -> Bool {
  every a in members {
    every b in members { began(a) - began(b) <= together }
  }
}

// Returns the minutes at which a group begins. The fullest windows of `together` minutes are taken
// first, so that a stray failure just before a large incident can't split it.
fn choose_breaks(starts: [Minute], together: Size) -> Set<Minute> {
  // A window is its size, negated so that the fullest comes first, and its first position.
  windows = List.filled_by(starts.size, first => {
    (first - starts.partition_point(start => start - starts[first] <= together), first)
  })

  var queue = Heap.of(windows, (a, b) => a < b)
  var is_taken = List.filled(starts.size, false), breaks = Set<Minute>()
  while queue.pop((a, b) => a < b) is some((negated_size, first)) {
    if is_taken[first] { continue }
    end = first - negated_size
    if is_taken[first..end].find(true) is some(free) {
      queue.push((-free, first), (a, b) => a < b)
    } else {
      for at in first..end { is_taken[at] = true }
      _ = breaks.add(starts[first])
    }
  }

  breaks
}
