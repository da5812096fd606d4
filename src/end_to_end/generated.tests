// Compares the whole command with the model, on generated nights.
import random
import server/scenarios
import ./command { Answer, Files }
import ../scenes { Scene }
import ../timeline { State }
import ../viewer

with scenarios

// Returns the scene that a seed draws, and its files.
fn draw(seed: u64) -> (Scene, Files) {
  var rng = random.new(seed)
  scene = Scene.draw(edit rng)
  log = scene.log_file(edit rng)
  (scene, Files { stores: scene.stores_file(), windows: scene.maintenance_file(), log })
}

test "every store, incident and silence that's printed agrees with the model" (seed: u64) {
  (scene, files) = draw(seed)
  (expected, answer) = (scene.expected(), files.run("{scene.options()} --svg out.svg"))
  expect answer.rows("Store Region").sorted() == expected.rows.map(row => row.line()).sorted()
  expect answer.rows("Incident") == expected.incidents
  expect answer.rows("Monitor silent") == expected.silences
}

test "every fault and shared fault that's printed agrees with the model" (seed: u64) {
  (scene, files) = draw(seed)
  (expected, answer) = (scene.expected(), files.run("{scene.options()} --svg out.svg --faults"))
  not_back = expected.faults.count(line => line.contains("not back"))
  summary = "\nServer faults: {expected.faults.size}, not back: {not_back}\n"
  (_, some(tables)) = answer.stdout.cut_text(summary) else panic("there's no {summary}")
  repair_list = Answer { ..answer, stdout: tables.trim() }
  expect repair_list.rows("Store Server") == expected.faults
  expect repair_list.rows("Shared") == expected.shared
}

test "--faults only adds to the end of the report" (seed: u64) {
  (scene, files) = draw(seed)
  plain = files.run("{scene.options()} --svg out.svg").stdout
  expect files.run("{scene.options()} --svg out.svg --faults").stdout
    .starts_with("{plain}\nServer faults: ")
}

table legend_for(state: State, is_open: Bool) -> Str {
  :healthy     | true  => "Healthy"
  :healthy     | false => "Healthy, closed"
  :cut_off     | true  => "Cut off"
  :cut_off     | false => "Cut off, closed"
  :one_server  | _     => "One server"
  :maintenance | _     => "Maintenance"
  :unknown     | _     => "Unknown"
}

test "the picture shows each minute in the color of the model's state" (seed: u64) {
  (scene, files) = draw(seed)
  answer = files.run("{scene.options()} --svg out.svg")
  seen = viewer.look_at(answer.picture())
  expect seen.strips.map(strip => strip.labels[0])
    == answer.rows("Store Region").map(line => "{line.cut(' ').0}")
  for row in scene.expected().rows {
    strip = seen.strips.first_where(one => one.labels[0] == row.name) else panic("it has no strip")
    expect strip.labels[..3] == [row.name, row.region, row.availability()]
    for at, state in row.states {
      x = seen.middle_of(at, row.states.size)
      expect seen.legend_at(strip, x) == legend_for(state, row.is_open[at])
      expect (seen.legend_at(seen.monitor, x) == "Unknown") == (state == :unknown)
    }
  }
}

test "--faults names each server that isn't back on its row, and changes no mark" (seed: u64) {
  (scene, files) = draw(seed)
  before = viewer.look_at(files.run("{scene.options()} --svg out.svg").picture())
  after = viewer.look_at(files.run("{scene.options()} --svg out.svg --faults").picture())
  expect after.monitor == before.monitor and after.strips.size == before.strips.size
  rows = scene.expected().rows
  for at, strip in before.strips {
    row = rows.first_where(one => one.name == strip.labels[0]) else panic("it has no row")
    warning: List<Text> = if row.not_back.is_empty() {
      []
    } else {
      ["{row.not_back.join(", ")} not back"]
    }

    expect after.strips[at].labels == strip.labels + warning
    expect after.strips[at].has_marks_of(strip)
  }
}
