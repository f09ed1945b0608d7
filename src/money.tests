test parse {
  "0"                         => 0
  "1250"                      => 125_000
  "1,250.5"                   => 125_050
  "1,000,000.07"              => 100_000_007
  "92,233,720,368,547,758.07" => Int.max_value()
}

test "an amount that could be misread is refused" {
  text = each("", "-5", "+5", "1.200", "12,50", "0,500", "1234,567", "1,", "5.", ".5", "1e3", "$5")
  expect parse(text) fails :malformed
}

expect parse("92,233,720,368,547,758.08") fails :too_large

test show {
  7        => "0.07"
  125_050  => "1,250.50"
  -7       => "-0.07"
  -100_000 => "-1,000.00"
}

test "an amount reads back as it's shown" (cents: Cents) { expect parse(show(cents)) == cents }
