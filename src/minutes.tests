fn exactly(minutes: Minutes) -> Length { Length { shortest: minutes, longest: minutes } }

test "lengths are read as recipes write them" {
  expect parse_length("10 minutes") == exactly(10)
  expect parse_length(" 1 Hour and 15 min ") == exactly(75)
  expect parse_length("1h30min") == exactly(90)
  expect parse_length("2 days") == exactly(2880)
  expect parse_length("0 minutes") == exactly(0)
}

test "a range or a part of a minute has two readings" {
  expect parse_length(each("20-25 min", "20 – 25 min", "20 to 25 minutes"))
    == Length { shortest: 20, longest: 25 }
  expect parse_length("90 seconds") == Length { shortest: 1, longest: 2 }
}

test "the minutes after a range of hours belong to its top" {
  expect parse_length("1 to 2 hours 30 minutes") == Length { shortest: 60, longest: 150 }
}

fn in_words(minutes: Int) -> Text {
  if minutes < 60 { return "{minutes} minutes" }
  if minutes % 60 == 0 {
    "{minutes / 60} hours"
  } else {
    "{minutes / 60} hours {minutes % 60} minutes"
  }
}

// The two ends of a range as people write them, leaving out what the other end already says.
fn shortened(low: Int, high: Int) -> (Text, Text) {
  (bottom, top) = (in_words(low), in_words(high))
  if low % 60 == 0 { return (bottom.trim_suffix(" hours"), top) }
  if low / 60 == high / 60 {
    return (bottom.trim_suffix(" minutes"), "{high % 60} minutes")
  }

  (bottom, top)
}

test "any range is read from its bottom to its top, or refused if both ends have units" {
  dash = each("-", " to ", " – ")
  for low in 5..240 by 5 {
    for high in low + 5..240 by 5 {
      (bottom, top) = shortened(low, high)
      expected = if bottom == in_words(low) {
        none
      } else {
        some(Length { shortest: low, longest: high })
      }

      expect parse_length("{bottom}{dash}{top}") == expected
    }
  }
}

test "a length that could be misread is refused" {
  expect parse_length(each("", "10", "min", "-5 min", "25-20 min", "1.5 hours", "1 1/2 hours"))
    is none
  expect parse_length(
    each("10 min 20 min", "50 min to 1 hour", "1-2 h 5-10 min", "5 min each", "5 weeks")
  ) is none
}

test "a length that's too large to count is refused" {
  expect parse_length(each("4294967296 min", "9223372036854775807 days", "99999999999999999999 h"))
    is none
}

test "times are read on either clock" {
  expect parse_time(each("13:05", "1:05 pm", "1:05PM"))?.time == 13 * 60 + 5
  expect parse_time("12am")?.time == 0 and parse_time("12 pm")?.time == 720
  expect parse_time("9:00")?.time == 540
  expect parse_time(each("", "9", "24:00", "9:60", "9:5", "13 pm", "0 am", "9:00 sharp")) is none
}

test "only a time with one digit in its hour, and no am or pm, may be in the afternoon" {
  expect parse_time(each("1:00", "9:59", "1 :00"))?.may_be_pm == true
  expect parse_time(each("0:59", "01:00", "10:00", "1:00 am", "1pm"))?.may_be_pm == false
}

test "every time reads back as it's printed" {
  for time in 0..1440 { expect parse_time(time_text(time))?.time == time }
}

test "a length reads back as it's printed" (minutes: Minutes) {
  expect parse_length(length_text(minutes)) == exactly(minutes)
}
