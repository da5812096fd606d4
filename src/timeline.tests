import ./sketches { marked, no_evidence, span }

table letter(state: State) -> Str {
  :healthy     => "H"
  :one_server  => "O"
  :cut_off     => "C"
  :maintenance => "M"
  :unknown     => "U"
}

test "every mix of evidence gives one state, which is in lower case while the store is closed" {
  evidence = Evidence {
    ..no_evidence(),
    monitor_silent: Frozen.of(marked("........xxxxxxxx....")),
    silences: Silences {
      cut_off: marked("..xx..xx..xx..xx..x."),
      a: marked(".x.x...x.x...x.x...."),
      b: marked("...x.x.x...x.x...x.."),
    },
    maintenance: marked("....xxxx....xxxx...."),
    open: marked("xxxxxxxxxxxxxxxx...x"),
  }

  var drawn = ""
  for segment in evidence.timeline(span(0, 22)) {
    mark = letter(segment.state).repeat(segment.span.length())
    drawn.add(if segment.is_open { mark } else { mark.lower_ascii() })
  }

  expect drawn == "HOCCHMMMUUUUUUUUhocHhh"
}
