test "a course has a target, and may have a rate" {
  expect parse("PLAN 500") == :query(:plan(Course { target: 500 }))
  expect parse("ramp 0.001 .25") == :command(:ramp(Course { target: 0.001, max_rate: 0.25 }))
}

test "a current is never rounded or brought into range" {
  word = each("-0.001", "500.001", "1.0005", "1e30", "99999999999999999999", "nan", "5A", ".")
  expect parse("PLAN {word}") fails :bad_current
}

test "a field becomes the nearest milliamp, and may have a rate" {
  expect parse("PLAN FIELD 3") == :query(:plan_field(Course { target: 500 }))
  expect parse("plan field 1 .25")
    == :query(:plan_field(Course { target: 166.667, max_rate: 0.25 }))
  expect parse("FIELD 1.5 7") == :command(:field(Course { target: 250, max_rate: 7 }))
  expect parse("{each("FIELD", "PLAN FIELD")} 1 0") fails :bad_rate
}

test "a field is never rounded or brought into range" {
  word = each("3.000001", "-1", "-0.000001", "1.0000001", "1e30", "99999999999999999999", "x")
  expect parse("{each("FIELD", "PLAN FIELD")} {word}{each("", " 0")}") fails :bad_field
}

test "a level is read as a current is" {
  expect parse("helium {each("450", "450.0000", "+450")}") == :command(:helium(450))
  expect parse("HELIUM 0") == :command(:helium(0))
  expect parse("HELIUM .001") == :command(:helium(0.001))
  expect parse("HELIUM 1000") == :command(:helium(1_000))
}

test "a level is never rounded or brought into range" {
  word = each("-0.001", "1000.001", "1.0005", "1e30", "99999999999999999999", "nan", "5L", ".")
  expect parse("HELIUM {word}") fails :bad_level
}

test "a rate has to be more than zero" {
  expect parse("PLAN 1 {each("0", "-1", "0.0001", "fast")}") fails :bad_rate
}

test "a skip is a day at most" {
  expect parse("SKIP 86400") == :command(:skip(86_400))
  expect parse("SKIP {each("0", "-1", "86401", "1.5")}") fails :bad_seconds
}

test "a known command with the wrong arguments isn't an unknown one" {
  expect parse(
    each("STATUS 1", "PLAN", "PLAN 1 2 3", "RAMP", "HOLD 1", "HEATER", "HEATER 1", "SKIP")
  ) fails :usage
  expect parse(each("FIELD", "FIELD 1 2 3", "PLAN FIELD", "PLAN FIELD 1 2 3")) fails :usage
}

test "every command that HELP lists is known, even with too many arguments" {
  for form in forms { expect parse("{form} 1 2 3") fails :usage }
}

test "no line makes the parser panic" (line: List<u8>) {
  _ = parse(line) catch _ {}
}
