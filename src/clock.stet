// Times on an airport's timetable.

// Minutes since the midnight that begins the day being planned. The range, some 1,900 years either
// way, only keeps arithmetic from overflowing.
pub type Minute = distinct Int where -1_000_000_000 <= it <= 1_000_000_000

const minutes_per_day = 24 * 60

// As in a printed timetable, 00:30+1 is on the next day, and 23:10-1 is on the day before.
pub Minute is Shown {
  fn text(self) -> Text {
    day = Int(self).floor_div(minutes_per_day)
    of_day = Int(self).floor_mod(minutes_per_day)
    suffix = if day == 0 { "" } else if day > 0 { "+{day}" } else { "{day}" }
    "{(of_day / 60).zero_pad(2)}:{(of_day % 60).zero_pad(2)}{suffix}"
  }
}

pub Minute is FromText {
  misfit = "must be a time such as 06:30, 00:30+1 or 23:10-1"

  fn read(text: Str) -> Minute? {
    [_, _, ':', _, _, ..] = text.bytes else return none
    hour = try text.bytes[..2].parse_digits(10)
    minute = try text.bytes[3..5].parse_digits(10)
    if hour > 23 or minute > 59 { return none }
    day = try read_day(text.bytes[5..])
    Minute.of(Int(day) * minutes_per_day + Int(hour) * 60 + Int(minute))
  }
}

fn read_day(suffix: [u8]) -> i32? {
  match suffix {
    [] => 0
    ['+' | '-', ..] => i32.of(try suffix.to_int())
    else => none
  }
}
