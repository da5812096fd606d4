// Chooses the incidents and shared faults that the picture points out, and keeps badges apart.
import ./incidents { Incident }
import ./repairs { SharedFault }
import ./spans { Span }
import ./strip

pub const spacing = 22  // In pixels, between the centers of two badges.
const max_listed = 20   // Of incidents, and of shared faults.

// `position` is in the list of incidents. Lane 0 is the nearest to the strips.
pub data Callout { position: Int, column: Int, lane: Int }

// Returns the largest incidents, in the order that they began.
pub fn choose(incidents: [Incident], period: Span) -> List<Callout> {
  chosen = largest(incidents, one => (one.stores.size, one.downtime, one.extent.length()))
  var placed = List<Callout>()
  for position in chosen {
    column = strip.column(incidents[position].extent.start, period)
    var lane = 0
    while placed.any(other => other.lane == lane and (other.column - column).abs() < spacing) {
      lane += 1
    }

    placed.push(Callout { position, column, lane })
  }

  placed
}

// Returns the positions of the shared faults with the most stores, in the order that they began.
pub fn choose_shared(shared: [SharedFault]) -> List<Int> { largest(shared, one => one.stores.size) }

// Returns the positions of as many items as are listed, in order. Of equals, the earliest are kept.
fn largest<T, K: Ordered + Owned>(items: [T], size_of: fn(T) -> K) -> List<Int> {
  var positions = List.filled_by(items.size, at => at)
  positions.sort_with((a, b) => size_of(items[a]) > size_of(items[b]))
  positions.first_items(max_listed).sorted()
}
