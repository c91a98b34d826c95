test "a stem is what comes before all the last digits" {
  expect parse("t12") == Numbered { stem: "t", number: 12 }
  expect parse("120") == Numbered { stem: "", number: 120 }
  expect parse("x01.0") == Numbered { stem: "x01.", number: 0 }
  expect parse("-7") == Numbered { stem: "-", number: 7 }
  expect parse("é٣999999999") == Numbered { stem: "é٣", number: 999_999_999 }
}

test "a number has one to nine ASCII digits, and no leading zero" {
  expect parse(each("", "t", "1t", "t1 ", "t٣", "t00", "t01", "01", "t1000000000")) is none
  expect parse("t" + "9".repeat(40)) is none
}

test "a step needs two numbered spellings with one stem" {
  expect step_between("L9", "L11") == 2
  expect step_between("999999999", "0") == -999_999_999
  other = each("b2", "A2", "2", "a", "a02")
  expect step_between("a1", other) is none and step_between(other, "a1") is none
}
