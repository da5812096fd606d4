import ./sketches { history_in, span }

fn store(region: Str, starts: [Int]) -> History {
  outages = starts.map(began => {
    Outage {
      began: Start { minute: began, is_seen: true },
      extent: span(began, began + 3),
      downtime: 3,
    }
  })

  history_in(region, outages)
}

// Gives each start to a store of its own, and returns the starts in each incident.
fn grouped(starts: [Int], together: Size) -> List<List<Int>> {
  find(starts.map(start => store("North", [start])), together)
    .map(incident => incident.stores.map(at => starts[at]))
}

// Fails the stores that are in upper case. Each letter is a store's region.
fn reach(chain: Str) -> Text {
  stores = chain.char_list().map(c => {
    store("{c}".upper_ascii(), if c is 'A'..='Z' { [0] } else { [] })
  })

  find(stores, 3)[0].reach.describe()
}

expect grouped([], 3).is_empty()
expect grouped([9, 0, 3, 13], 3) == [[0, 3], [9], [13]]
expect grouped([5, 5, 6], 0) == [[5, 5], [6]]

test "a run of failures isn't chained into one incident" {
  expect grouped([0, 2, 4, 6, 8], 3) == [[0, 2], [4, 6], [8]]
}

test "a stray failure just before a large incident doesn't split it" {
  expect grouped([7, 10, 10, 11, 11], 3) == [[7], [10, 10, 11, 11]]
}

test "a store that fails twice is still a single store" {
  [incident] = find([store("North", [0, 4]), store("North", [])], 5) else panic("expected one")
  expect (incident.reach, incident.extent, incident.downtime) == (:single_store, span(0, 7), 6)
}

expect reach("N") == "Single store"
expect reach("NNnnss") == "Regional: N"
expect reach("NNnnnss") == "Scattered stores"
expect reach("NnSs") == "Scattered stores"
expect reach("SSNNWww") == "Regional: N, S, and 1 elsewhere"
expect reach("NNS") == "Whole chain"

type Few = Int where 0 <= it <= 30

test "no two incidents could have been one" (starts: [Few], together: Few) {
  groups = grouped(starts.sorted(), together)
  expect groups.flat_map(one => one) == starts.sorted()
  for at in 1..groups.size {
    expect groups[at][groups[at].size - 1] - groups[at - 1][0] > together
  }
}
