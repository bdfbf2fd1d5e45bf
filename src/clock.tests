test "a time may be on another day" {
  expect Minute.read("06:30") == Minute(390)
  expect Minute.read("00:30+1") == Minute(1470)
  expect Minute.read("23:10-1") == Minute(-50)
  expect "{Minute(390)} {Minute(1470)} {Minute(-50)}" == "06:30 00:30+1 23:10-1"
}

test "anything else is refused" {
  text =
    each("", "6:30", "24:00", "06:60", "06:301", "06:30+", "-1:30", "06:30+99999999999", "0é:3")
  expect Minute.read(text) is none
}

test "every time reads back" (minute: Minute) { expect Minute.read("{minute}") == minute }
