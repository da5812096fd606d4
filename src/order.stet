// Orders the stores so that those that failed together are next to each other.
//
// The stores start as one block. Each shared incident, largest first, splits the blocks that it
// touches into the stores that it hit and the rest. A block's stores stay together from then on, so
// a smaller incident never breaks up a larger one.
import ./history { History }

// Returns the position of the store that goes in each row. `groups` has each incident's stores.
pub fn arrange(stores: [History], groups: [List<Int>]) -> List<Int> {
  // Every store has exactly one row.
  claim is_permutation(result, range_list(0, stores.size))

  // A block is known by its first row.
  var blocks = List.filled(stores.size, 0)
  for group in groups.filter(one => one.size > 1).sorted_by(one => -one.size) {
    split(edit blocks, group)
  }

  positions = List.filled_by(stores.size, at => at)
  positions.sorted_by(at => (blocks[at], stores[at].region[..]))
}

// The stores that were hit go to the top of their blocks. If they're in several, those in the first
// go to its bottom instead, to meet the others.
fn split(edit blocks: List<Int>, group: [Int]) {
  var is_hit = List.filled(blocks.size, false), hits = List.filled(blocks.size, 0)
  for store in group {
    is_hit[store] = true
    hits[blocks[store]] += 1
  }

  top = hits.find_where(count => count > 0) else panic("a group has stores")
  is_spread = hits[top] < group.size
  spared_at_top = blocks.count(block => block == top) - hits[top]
  for store, edit block in blocks {
    if is_spread and block == top {
      if is_hit[store] { block += spared_at_top }
    } else if not is_hit[store] {
      block += hits[block]
    }
  }
}
