import ./sketches { history_in }

// Each letter of `regions` is a store's region.
fn arranged(regions: Str, groups: [List<Int>]) -> List<Int> {
  arrange(regions.char_list().map(c => history_in("{c}")), groups)
}

fn are_adjacent(group: [Int], rows: [Int]) -> Bool {
  first = rows.find_where(store => group.has(store)) else return true
  rows[first..].first_items(group.size).all(store => group.has(store))
}

test "with nothing shared, stores go by region and then as they were listed" {
  expect arranged("SNSN", [[2]]) == [1, 3, 0, 2]
}

test "the largest incident comes first" {
  expect arranged("NNNNNN", [[0, 4], [1, 3, 5]]) == [1, 3, 5, 0, 4, 2]
}

test "a store in two incidents goes between them" {
  expect arranged("NNNNN", [[0, 2, 4], [0, 3]]) == [2, 4, 0, 3, 1]
}

type Position = Int where 0 <= it < 8

fn distinct(picks: [Position]) -> List<Int> { Set.of(picks.map(at => Int(at))).keys() }

test "the stores of the two largest incidents are always adjacent" (picks: [List<Position>]) {
  groups = picks.map(one => distinct(one))
  rows = arranged("NSNSNSNS", groups)
  for group in groups.sorted_by(one => -one.size).first_items(2) {
    expect are_adjacent(group, rows)
  }
}

test "incidents that are nested or apart are all adjacent" (picks: [List<Position>]) {
  var groups = List<List<Int>>()
  for group in picks.map(one => distinct(one)) {
    fits = groups.all(other => {
      common = group.count(store => other.has(store))
      common == 0 or common == min(group.size, other.size)
    })

    if fits { groups.push(group) }
  }

  rows = arranged("NSNSNSNS", groups)
  expect groups.all(group => are_adjacent(group, rows))
}
