import ./grid { Side }

fn slope(text: Str) -> Slope { parse_slope(text) else panic("{text} isn't a slope") }

fn miss(wanted: Str, run: Side, rise: Side) -> Text {
  degrees_text(slope(wanted).degrees_to(Shift { run, rise }))
}

test "reads ratios and angles" {
  expect slope("1/1") == slope("45deg")
  expect slope("1.5/2") == slope("3/4")
  expect slope("1/0") == slope("90deg")
  expect "{slope("4/3")}" == "53.1°"
  expect "{slope("+22.5deg")}" == "22.5° rising"
  expect "{slope("-3/4")}" == "36.9° falling"
}

test "refuses what isn't clearly a slope" {
  expect parse_slope(each("", "45", "0/0", "91deg", "1/-2", "--1/2", "nan/1", "1/", "deg", "1/2/3"))
    is none
  expect parse_slope("{"9".repeat(400)}/1") is none
}

test "without a sign, a line and its mirror image are as close" {
  expect miss("3/4", 4, 3) == "0.0°" and miss("3/4", -4, 3) == "0.0°"
  expect slope("45deg").miss(Shift { run: 3, rise: 4 })
    == slope("45deg").miss(Shift { run: -4, rise: 3 })
}

test "with a sign, the miss is the smaller angle between the lines" {
  expect miss("+3/4", -4, -3) == "0.0°"
  expect miss("+3/4", 4, -3) == "73.7°"
  expect miss("-80deg", 5, 12) == "32.6°"
}
