import ./sketches { span }
import ./start { Start }

fn incident(minute: Int, stores: List<Int> = [0], downtime: Int = 1) -> Incident {
  (began, extent) = (Start { minute, is_seen: true }, span(minute, minute + 1))
  Incident { began, extent, downtime, stores, reach: :scattered }
}

test "badges that would touch go in different lanes" {
  chosen = choose([0, 5, 21, 22, 500].map(began => incident(began)), span(0, strip.width))
  expect chosen.map(callout => callout.lane) == [0, 1, 2, 0, 0]
}

test "among too many incidents, the shared and the costly ones are kept" {
  var all = List.filled_by(30, at => incident(at))
  all.push(incident(100, downtime: 50))
  all.push(incident(200, stores: [0, 1], downtime: 0))
  positions = choose(all, span(0, strip.width)).map(callout => callout.position)
  expect positions == List.filled_by(18, at => at) + [30, 31]
}
