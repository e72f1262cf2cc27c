test "a speed is written with at least three digits before the point, and one after" {
  expect [0, 5, -5, 120, -360, 9999, 10_000, -99_999].map(speed => format(speed))
    == ["000.0", "000.5", "-000.5", "012.0", "-036.0", "999.9", "1000.0", "-9999.9"]
}

test "a speed has one to four digits, and perhaps a minus and one more after a point" {
  expect ["0", "-0", "24", "0024", "012.5", "-0.1", "9999.9", "-9999.9"].map(text => parse(text))
    == [0, 0, 240, 240, 125, -1, 99_999, -99_999]
  expect parse(each("", "-", ".5", "-.5", "12.", "12.55", "1.2.3", "00012", "+12", "--12")) is none
  expect parse(each("12,5", "1e2", "12.-", "1-2", "doce")) is none
}

test "every speed reads back" (speed: Speed) { expect parse(format(speed)) == speed }
