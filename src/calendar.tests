import tzdata

fn in_utc(text: Str) -> Text {
  berlin = tzdata.load("Europe/Berlin") else panic("that's a zone")
  format(parse(text, berlin), Zone.new_utc())
}

expect in_utc("2027-01-04") == "2027-01-03 23:00"
expect in_utc("2027-07-04 06:30") == "2027-07-04 04:30"
expect in_utc("2027-07-04T06:30:00-05:00") == "2027-07-04 11:30"
expect in_utc("1969-12-31T23:59Z") == "1969-12-31 23:59"
expect in_utc("2027-02-30") fails :malformed
expect in_utc("2027-01-04 23:59:59") fails :has_seconds
expect in_utc("2027-10-31 02:30") fails :repeated
expect in_utc("2027-03-28 02:30") fails :skipped

expect [0, 59, 60, 1439, 2885].map(minutes => format_length(minutes))
  == ["0m", "59m", "1h 0m", "23h 59m", "2d 0h 5m"]
