test "a time can be typed in several ways" {
  expect parse(each("4:30", " 4.5 ", "270s", "4.5 min", "4.5M", "0:04:30")) == 270
  expect parse("0") == 0
}

test "anything else is refused" {
  expect parse(each("", "soon", "-1", "4:", ":30", "4:5", "4:60", "0:00:00:01", "601", "1e99"))
    is none
}

test "hours are shown only when there are some" {
  expect [0, 65, 3599, 3600, 3905].map(clock) == ["0:00", "1:05", "59:59", "1:00:00", "1:05:05"]
}

test "a time reads back as it was written" (seconds: Seconds) {
  expect parse(clock(seconds)) == seconds
}
