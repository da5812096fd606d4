// Invents a night in a small chain, and gives its files and what the model expects of them.
//
// The log begins at 00:20 UTC on a Sunday when London's clocks change, which they do at its 40th
// minute.
import random
import ./model { Sender, flags, log_minutes }
import ./servers { Cadence }
import ./timeline { State }

table Shop | region: Str | hours: Str                         | zone: Str {
  ayr      | "North"     | "Sun 00:30-01:30 02:10-02:40"      | ""
  rye      | "South"     | "Sun 06:15-07:20"                  | "Asia/Kathmandu"
  oban     | "North"     | "24/7"                             | ""
  deal     | "South"     | "Sat 22:00-00:50; Sun 01:10-09:00" | "UTC"
  wick     | "North"     | "24/7"                             | ""
}

pub type Scene {
  is_spring: Bool,
  cadence: Cadence,
  together: Int?,
  pub readonly from: Int,
  pub readonly until: Int,
  servers: List<List<Sender>>,  // Two for each shop, each with its names, oldest first.
  monitor_seconds: List<Int>,
  windows: List<Stretch>,
}

// `stores` is written as in the maintenance file.
data Stretch { stores: Text, start: Int, end: Int }

fn Stretch.has(self, minute: Int) -> Bool { @start <= minute < @end }

fn Stretch.reaches(self, shop: Shop) -> Bool {
  @stores == "*" or @stores == shop.name or @stores == "region:{shop.region}"
}

fn stretches(edit rng: random.Rng, most: Int, longest: Int) -> List<Stretch> {
  var drawn = List<Stretch>()
  for _ in 0..rng.between(0, most) {
    shop = Shop.all[rng.below(Shop.all.size)]
    choices: List<Text> = [shop.name, shop.name, "region:{shop.region}", "*"]
    stores = choices[rng.below(choices.size)]
    start = rng.below(log_minutes)
    drawn.push(Stretch { stores, start, end: start + rng.between(1, longest) })
  }

  drawn
}

// Returns the cuts of a line that keeps dropping, and is only up for a moment each time.
fn dropping_line(edit rng: random.Rng, interval: Int) -> List<Stretch> {
  var cuts = List<Stretch>()
  for spell in stretches(edit rng, 2, log_minutes) {
    var start = spell.start
    while start < spell.end {
      end = start + rng.between(2, 4) * interval
      cuts.push(Stretch { stores: spell.stores, start, end })
      start = end + rng.between(1, 2)
    }
  }

  cuts
}

// The monitor logs nothing, or somewhere in each minute, or at a pace of its own that wavers.
fn own_heartbeats(edit rng: random.Rng) -> List<Int> {
  var seconds = List<Int>()
  match rng.below(3) {
    0 => {}
    1 => for minute in 0..log_minutes { seconds.push(60 * minute + rng.below(60)) }
    else => {
      (shortest, spread) = (rng.between(20, 200), rng.between(1, 90))
      var second = rng.below(shortest)
      while second < 60 * log_minutes {
        seconds.push(second)
        second += shortest + rng.below(spread)
      }
    }
  }

  seconds
}

pub fn Scene.draw(edit rng: random.Rng) -> Scene {
  interval = rng.between(1, 3)
  crashes = stretches(edit rng, 3, 12)
  cuts = stretches(edit rng, 8, 30) + dropping_line(edit rng, interval)
  is_listening = flags(minute => not crashes.any(crash => crash.has(minute)))
  most_swaps = if rng.chance(0.5) { 2 } else { 0 }
  var servers = List<List<Sender>>()
  for shop in Shop.all {
    for server in 0..2 {
      swaps = rng.between(0, most_swaps)
      var senders = List<Sender>()
      for swap in 0..=swaps {
        faults = cuts.filter(cut => cut.reaches(shop)) + stretches(edit rng, 1, 30)
        phase = rng.below(interval)

        // Names may overlap, leave a gap, come out of order or never be heard.
        start = if swap == 0 { 0 } else { rng.between(-10, log_minutes + 10) }
        end = if swaps == 0 { log_minutes } else { start + rng.between(-10, 2 * log_minutes) }
        beats = flags(minute => {
          start <= minute < end
            and minute % interval == phase
            and is_listening[minute]
            and not faults.any(fault => fault.has(minute))
        })

        is_named = swaps > 0 or beats.has(true)
        name: Text = if is_named { "till-{2 * swap + server}" } else { "(unnamed)" }
        senders.push(Sender { name, beats })
      }

      servers.push(senders)
    }
  }

  Scene {
    is_spring: rng.chance(0.5),
    cadence: Cadence { interval, misses: rng.between(1, 3) },
    together: if rng.chance(0.5) { rng.below(12) } else { none },
    from: max(0, rng.between(-20, 44)),
    until: min(log_minutes, rng.between(45, log_minutes + 20)),
    servers,
    monitor_seconds: own_heartbeats(edit rng).filter(second => is_listening[second / 60]),
    windows: stretches(edit rng, 5, 15),
  }
}

// Minutes since midnight, on the clocks of a zone.
fn Scene.clock(self, minute: Int, zone: Str) -> Int {
  20 + minute + match zone {
    "UTC" => 0
    "Asia/Kathmandu" => 5 * 60 + 45
    else => if (minute >= 40) == @is_spring { 60 } else { 0 }
  }
}

fn Scene.time(self, minute: Int, zone: Str = "") -> Text {
  clock = @clock(minute, zone)
  date = if @is_spring { "2027-03-28" } else { "2027-10-31" }
  "{date} {(clock / 60).zero_pad(2)}:{(clock % 60).zero_pad(2)}"
}

fn Scene.stamp(self, minute: Int) -> Text { @time(minute, "UTC").replace(" ", "T") }

fn Scene.is_open(self, shop: Shop, minute: Int) -> Bool {
  clock = @clock(minute, shop.zone)
  shown = clock / 60 * 100 + clock % 60
  match shop {
    :ayr => 30 <= shown < 130 or 210 <= shown < 240
    :rye => 615 <= shown < 720
    :deal => shown < 50 or 110 <= shown
    :oban | :wick => true
  }
}

pub fn Scene.options(self) -> Text {
  "--from {@stamp(@from)}Z --until {@stamp(@until)}Z --zone Europe/London"
    + " --interval {@cadence.interval} --misses {@cadence.misses}"
    + if @together is some(minutes) { " --together {minutes}" } else { "" }
}

fn Scene.servers_of(self, shop: Shop) -> [List<Sender>] {
  @servers[2 * Int(shop)..2 * Int(shop) + 2]
}

pub fn Scene.stores_file(self) -> Text {
  "store,region,hours,zone,replaced\n"
    + Shop.all
      .map(shop => {
        replaced = @servers_of(shop)
          .filter(senders => senders.size > 1)
          .map(senders => senders.map(sender => sender.name).join(" > "))
        "{shop.name},{shop.region},{shop.hours},{shop.zone},{replaced.join("; ")}\n"
      })
      .join("")
}

pub fn Scene.maintenance_file(self) -> Text {
  "stores,from,until\n"
    + @windows.map(one => "{one.stores},{@stamp(one.start)}Z,{@stamp(one.end)}Z\n").join("")
}

pub fn Scene.log_file(self, edit rng: random.Rng) -> Text {
  var lines = List<Text>()
  for minute in 0..log_minutes {
    time = "{@stamp(minute)}:{rng.below(60).zero_pad(2)}Z"
    for second in @monitor_seconds.filter(one => one / 60 == minute) {
      lines.push("{@stamp(minute)}:{(second % 60).zero_pad(2)}Z,monitor,\n")
    }

    for server, senders in @servers {
      for sender in senders {
        if sender.beats[minute] {
          lines.push("{time},{Shop.all[server / 2].name},{sender.name}\n")
        }
      }
    }
  }

  if rng.chance(0.5) { rng.shuffle(edit lines) }
  "time,store,server\n" + lines.join("")
}

// What a store's row should show. `states` and `is_open` have an item for each minute of the
// period.
pub data Row {
  name: Text,
  region: Text,
  states: List<State>,
  is_open: List<Bool>,
  not_back: List<Text>,
}

// Lines have one space between their words, and rows are in the order of the stores file.
pub data Expected {
  rows: List<Row>,
  incidents: List<Text>,
  silences: List<Text>,
  faults: List<Text>,
  shared: List<Text>,
}

pub fn Scene.expected(self) -> Expected {
  heard = flags(minute => {
    @monitor_seconds.any(second => second / 60 == minute)
      or @servers.any(senders => senders.any(sender => sender.beats[minute]))
  })

  unknown = model.unknown(heard, @monitor_seconds, @cadence.interval)
  var rows = List<Row>(), outages = List<model.Outage>(), faults = List<model.Fault>()
  for at, shop in Shop.all {
    windows = @windows.filter(one => one.reaches(shop)).map(one => (one.start, one.end))
    lines = @servers_of(shop).map(senders => model.line(senders))
    retired = flags(minute => lines.any(line => line.retired[minute]))
    store = model.store(lines[0].beats, lines[1].beats, unknown, windows, @cadence, retired)
    outages.append(store.outages(at, @from, @until))
    faults.append(store.faults(at, lines, @from, @until))
    rows.push(Row {
      name: shop.name,
      region: shop.region,
      states: store.states[@from..@until],
      is_open: flags(minute => @is_open(shop, minute))[@from..@until],
      not_back: faults
        .filter(one => one.store == at and one.heard_again is none)
        .sorted_by(one => (one.began, one.server[..]))
        .map(one => one.server),
    })
  }

  together = @together else (@cadence.interval + 2)
  groups = model.groups_of(outages, together, outage => outage.began)
  var silences = List<Text>(), start = @from
  for run in unknown[@from..@until].chunks_by(is_unknown => is_unknown) {
    if run[0] { silences.push("{@time(start)} {length(run.size)}") }
    start += run.size
  }

  incidents = List.filled_by(groups.size, at => "{at + 1} {@describe(groups[at])}")
  faults.sort_by(fault => (fault.began, fault.store, fault.server[..]))
  listed = faults.filter(one => one.heard_again is none)
    + faults.filter(one => one.heard_again is not none)
  shared = model
    .groups_of(faults, together, fault => fault.began)
    .filter(group => group.any(fault => fault.store != group[0].store))
  Expected {
    rows,
    incidents,
    silences,
    faults: listed.map(fault => {
      number = shared.find_where(group => group.has(fault)).map(at => "{at + 1}") else "-"
      "{@describe_fault(fault)} {number}"
    }),
    shared: List.filled_by(shared.size, at => "{at + 1} {@describe_shared(shared[at])}"),
  }
}

fn Scene.describe_fault(self, fault: model.Fault) -> Text {
  shop = Shop.all[fault.store]
  began = (if fault.is_by { "by " } else { "" }) + @time(fault.began)
  back: Text = if fault.heard_again is some(minute) { @time(minute) } else { "not back" }
  open = fault.minutes.count(minute => @is_open(shop, minute))
  "{shop.name} {fault.server} {began} {back} {fault.minutes.size} {open} {fault.cut_off}"
}

fn Scene.describe_shared(self, group: [model.Fault]) -> Text {
  is_by = group.any(fault => fault.began == group[0].began and fault.is_by)
  began = (if is_by { "by " } else { "" }) + @time(group[0].began)
  not_back = group.count(fault => fault.heard_again is none)
  hit = Shop.all.filter(shop => group.any(fault => fault.store == Int(shop)))
  reach = model.reach(regions_of(hit), regions_of(Shop.all))
  "{began} {group.size} {not_back} {reach} {hit.map(shop => shop.name).join(", ")}"
}

fn Scene.describe(self, group: [model.Outage]) -> Text {
  began = (if group[0].is_by { "by " } else { "" }) + @time(group[0].began)
  minutes = group.flat_map(outage => outage.minutes).sorted()
  down = group.sum(outage => outage.minutes.count(one => @is_open(Shop.all[outage.store], one)))
  hit = Shop.all.filter(shop => group.any(outage => outage.store == Int(shop)))
  reach = model.reach(regions_of(hit), regions_of(Shop.all))
  names = hit.map(shop => shop.name).join(", ")
  "{began} {length(minutes[minutes.size - 1] + 1 - minutes[0])} {down} {reach} {names}"
}

fn regions_of(shops: [Shop]) -> List<Text> { shops.map(shop => "{shop.region}") }

fn length(minutes: Int) -> Text {
  if minutes < 60 { "{minutes}m" } else { "{minutes / 60}h {minutes % 60}m" }
}

fn Row.open_minutes(self, states: [State]) -> Int {
  var total = 0
  for at, state in @states {
    if @is_open[at] and states.has(state) { total += 1 }
  }

  total
}

pub fn Row.availability(self) -> Text {
  counted = @open_minutes([:healthy, :one_server, :cut_off])
  if counted == 0 { return "n/a" }
  digits = (@open_minutes([:healthy, :one_server]) * 10_000 / counted).zero_pad(3)
  "{digits[..digits.size - 2]}.{digits[digits.size - 2..]}%"
}

pub fn Row.line(self) -> Text {
  minutes = State.all.map(state => "{@states.count(one => one == state)}").join(" ")
  (up, down) = (@open_minutes([:healthy, :one_server]), @open_minutes([:cut_off]))
  "{@name} {@region} {minutes} {up} {down} {@availability()}"
}
