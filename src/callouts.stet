// Chooses the incidents that the picture points out, and keeps their badges apart.
import ./incidents { Incident }
import ./spans { Span }
import ./strip

pub const spacing = 22  // In pixels, between the centers of two badges.
const max_callouts = 20

// `position` is in the list of incidents. Lane 0 is the nearest to the strips.
pub data Callout { position: Int, column: Int, lane: Int }

// Returns the largest incidents, in the order that they began.
pub fn choose(incidents: [Incident], period: Span) -> List<Callout> {
  largest_first = List.filled_by(incidents.size, at => at).sorted_by(at => {
    (-incidents[at].stores.size, -incidents[at].downtime, -incidents[at].extent.length())
  })

  var placed = List<Callout>()
  for position in largest_first.first_items(max_callouts).sorted() {
    column = strip.column(incidents[position].extent.start, period)
    var lane = 0
    while placed.any(other => other.lane == lane and (other.column - column).abs() < spacing) {
      lane += 1
    }

    placed.push(Callout { position, column, lane })
  }

  placed
}
