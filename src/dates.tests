const short_years = DateRule { from: "DDMMYY", to: "YYYY-MM-DD", first_year: 1930 }
const slashes = DateRule { from: "DD/MM/YYYY", to: "YYYYMMDD" }

test "a two-digit year falls in the hundred years that were chosen" {
  expect short_years.convert("020330") == "1930-03-02"
  expect short_years.convert("311229") == "2029-12-31"
  expect short_years.convert("290200") == "2000-02-29"
}

test "what isn't a date is refused" {
  expect short_years.convert(each("000000", "310499", "290299", "011399", "+10199", "1199", "٠١٢"))
    is none
  expect slashes.convert(each("29/02/1900", "01-01-2000", "01/01/0000", "1/1/2000")) is none
}

test "any date from the year 1 comes through" (date: time.Date) {
  (year, month, day) = (date.year.zero_pad(4), date.month.zero_pad(2), date.day.zero_pad(2))
  expected: Text? = if date.year == 0 { none } else { "{year}{month}{day}" }
  expect slashes.convert("{day}/{month}/{year}") == expected
}

test "a pattern has each part once" {
  expect is_pattern(each("DDMMYY", "YYYY-MM-DD", "MM.DD.YY"))
  expect not is_pattern(each("", "DDMM", "DDMMYYY", "DMDMYY", "YYDDMMYY", "DDMMYYé", " DDMMYY"))
}
