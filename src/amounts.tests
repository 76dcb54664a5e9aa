fn amount(text: Str, old_places: Places, new_places: Places) -> (Text, Loss?)? {
  AmountRule { old_places, new_places }.convert(text)
}

test "an amount gets its decimal point" {
  expect amount("0012550", 2, 2) == ("125.50", none)
  expect amount("+5", 2, 3) == ("0.050", none)
  expect amount("-0700", 2, 0) == ("-7", none)
  expect amount("99999999999999999999999", 1, 1) == ("9999999999999999999999.9", none)
}

test "cutting off places is a loss, unless they're zeros" {
  expect amount("042500", 4, 2) == ("4.25", none)
  expect amount("042575", 4, 2) == ("4.25", :decimals_cut)
  expect amount("-1", 4, 2) == ("0.00", :decimals_cut)
}

test "what isn't a number is refused" {
  expect amount(each("", "-", "-+1", "1,50", "1.5", "1 000", "12-", "١٢"), 2, 2) is none
}

type FewPlaces = Int where 0 <= it <= 6

test "converting an amount agrees with arithmetic" (
  units: i32,
  old_places: FewPlaces,
  new_places: FewPlaces,
) {
  (text, loss) = amount("{units}", old_places, new_places) else panic("it's a number")
  scaled = Int(units) * 10.pow(new_places)
  expect text.replace(".", "").to_int() == scaled / 10.pow(old_places)
  expect (text.cut('.').1 else "").size == new_places
  expect (loss is none) == (scaled % 10.pow(old_places) == 0)
}
