fn mark(was: Str, now: Str) -> Text { "{in_change(:text(was), :text(now))?.mark else ""}" }

test mark {
  "00123456", "123456"                  => "zeros lost"
  "12500.50", "12500.5"                 => "zeros lost"
  "-010.00", "-10"                      => "zeros lost"
  "0001", "1.0"                         => "zeros lost"
  "1.0", "01"                           => "zeros lost"
  "-0.00", "0"                          => "zeros lost"
  "001", "1.0"                          => ""
  "1000", "1000.00"                     => ""
  "3000", "300"                         => ""
  "1.05", "1.5"                         => ""
  "-01", "1"                            => ""
  "--01", "-1"                          => ""
  "+01", "1"                            => ""
  "0.5", ".5"                           => ""
  "1.0", "1."                           => ""
  "1.0.0", "1"                          => ""
  "01 ", "1"                            => ""
  "0", ""                               => ""
  "1000", "1e3"                         => ""
  "0123456789012345678901", "123456789012345678900" => ""
  "123456789012", "1.23457E+11"         => "digits lost"
  "000000000000", "E+"                  => "digits lost"
  "12345678901", "1.23457E+10"          => ""
  "123456789012", "1.23457e+11"         => ""
  "-123456789012", "-1.23457E+11"       => ""
  "123456789012.5", "1.23457E+11"       => ""
  "2026-03-01", "01/03/2026"            => "date rewritten"
  "2026-03-01T09:00:00Z", "3/1/26 9:00" => "date rewritten"
  "2026-3-01T", "01/03/2026"            => ""
  "2026-03-0", "01/03/2026"             => ""
  "2026-03-0é", "01/03/2026"            => ""
  "2026/03/01", "01/03/2026"            => ""
  "2026-03-01", "01/03/"                => ""
  "2026-03-01", "01//2026"              => ""
  "2026-03-01", " 01/03/2026"           => ""
}

test "damage is marked between text and numbers, and no other values" {
  expect in_change(json.parse(each("1.50", `"1.50"`)), json.parse(each("1.5", `"1.5"`)))
    == Damage.zeros_lost
  expect in_change(json.parse("123456789012"), json.parse(`["E+"]`)) is none
}
