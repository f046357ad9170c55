fn minute(timestamp: Str) -> Minute { Minute.read(timestamp) else panic("that's a timestamp") }

fn resolved(hhmm: Str, reference: Str) -> Text? {
  "{try resolve(try parse_hhmm(hhmm), minute(reference))}"
}

test parse_hhmm {
  "0000"  => 0
  "0905"  => 545
  "2359"  => 1439
  "2400"  => none
  "1260"  => none
  "905"   => none
  "+905"  => none
  "09:05" => none
  ""      => none
}

test resolved {
  "2345", "2027-03-01T23:30:00Z"      => "2027-03-01T23:45:00Z"
  "2310", "2027-03-01T23:30:00Z"      => "2027-03-01T23:10:00Z"
  "0012", "2027-03-01T23:30:00Z"      => "2027-03-02T00:12:00Z"
  "0012", "2027-12-31T23:30:00Z"      => "2028-01-01T00:12:00Z"
  "0012", "2028-02-28T23:30:00Z"      => "2028-02-29T00:12:00Z"
  "0012", "1969-12-31T23:30:00Z"      => "1970-01-01T00:12:00Z"
  "0012", "2027-03-02T00:30:00+01:00" => "2027-03-02T00:12:00Z"
  "0012", "9999-12-31T23:30:00Z"      => none
}

test "exactly twelve hours before the reference is still the same day" {
  expect resolved("1130", "2027-03-01T23:30:00Z") == "2027-03-01T11:30:00Z"
  expect resolved("1129", "2027-03-01T23:30:00Z") == "2027-03-02T11:29:00Z"
}

test "a time never counts as the day before" {
  expect resolved("2358", "2027-03-01T00:05:00Z") == "2027-03-01T23:58:00Z"
}

test "seconds are dropped" {
  expect minute("2027-03-01T10:05:59.9Z") == minute("2027-03-01T10:05:00Z")
  expect minute("1969-12-31T23:59:59.5Z") == Minute(-1)
}

test "a minute reads back from its text" (original: Minute) {
  expect Minute.read("{original}") == original
}

fn read_on_march_first(text: Str) -> Text? {
  "{try Minute.read_on(try time.Date.parse("2027-03-01"), text)}"
}

test read_on_march_first {
  "23:40"                     => "2027-03-01T23:40:00Z"
  "00:02+1"                   => "2027-03-02T00:02:00Z"
  "23:58-1"                   => "2027-02-28T23:58:00Z"
  "00:00+12"                  => "2027-03-13T00:00:00Z"
  "24:00"                     => none
  "12:60"                     => none
  "9:05"                      => none
  "0905"                      => none
  "09:05:00"                  => none
  "09:051"                    => none
  "09:05+"                    => none
  "09:05+0"                   => none
  "09:05+01"                  => none
  "*09:05"                    => none
  "09:0é"                     => none
  ""                          => none
  "09:05-999999"              => none
  "09:05+9223372036854775807" => none
  "09:05-9223372036854775808" => none
}

test "a time reads back as the table writes it, on any day" (original: Minute, date: time.Date) {
  expect Minute.read_on(date, original.text_on(date)) == original
}
