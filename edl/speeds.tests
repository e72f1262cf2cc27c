test "a speed is written with at least three digits before the point, and one after" {
  expect [0, 5, -5, 120, -360, 9999, 10_000, -99_999].map(speed => format(speed))
    == ["000.0", "000.5", "-000.5", "012.0", "-036.0", "999.9", "1000.0", "-9999.9"]
}
