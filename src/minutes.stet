// Lengths of time and times of day, as people write them. A plan counts in whole minutes.

pub type Minutes = Int where 0 <= it <= 0xffff_ffff

// A time of day, in minutes since midnight.
pub type Time = Int where 0 <= it < 24 * 60

// The two readings of a length such as "20-25 minutes" or "90 seconds". Work is planned by the
// longest, and a holding time by the shortest, so that neither is optimistic.
pub data Length { shortest: Minutes, longest: Minutes }

const digits = ascii_set("0123456789")
const letters = ascii_set("abcdefghijklmnopqrstuvwxyz")

table seconds_in(unit: Str) -> Int? {
  "sec" or "secs" or "second" or "seconds"  => 1
  "min" or "mins" or "minute" or "minutes"  => 60
  "h" or "hr" or "hrs" or "hour" or "hours" => 3600
  "day" or "days"                           => 86_400
  else                                      => none
}

// Removes the leading characters that are in `set`, and any spaces after them.
fn cut_leading(edit rest: Text, set: AsciiSet) -> Text {
  after = rest.trim_start_chars(set)
  leading: Text = rest.first_bytes(rest.size - after.size)
  rest = after.trim_start()
  leading
}

fn cut_number(edit rest: Text) -> Int? { cut_leading(edit rest, digits).to_int() }

// Reads "10 minutes", "1 hour 15 min", "20-25 minutes" or "20 to 25 minutes".
pub fn parse_length(text: Str) -> Length? {
  var rest = text.trim().lower_ascii().replace("–", "-").replace(" to ", "-").replace(" and ", " ")
  var least_seconds = 0, most_seconds = 0, previous_unit = Int.max_value()
  var is_past_dash = false
  loop {
    // In "1-2 hours 30 minutes", the minutes are part of the top alone.
    var high = try cut_number(edit rest)
    low = if is_past_dash { 0 } else { high }
    if rest.strip_prefix("-") is some(after) {
      if is_past_dash { return none }
      is_past_dash = true
      rest = after.trim_start()
      high = try cut_number(edit rest)
    }

    // Units have to get smaller, so that "10 min 20 min" isn't taken for a sum.
    unit = try seconds_in(cut_leading(edit rest, letters))
    if high < low or unit >= previous_unit { return none }
    previous_unit = unit
    least_seconds = try least_seconds.checked_add(try low.checked_mul(unit))
    most_seconds = try most_seconds.checked_add(try high.checked_mul(unit))
    if rest.is_empty() { break }
  }

  Length {
    shortest: try Minutes.of(least_seconds / 60),
    longest: try Minutes.of(most_seconds.ceil_div(60)),
  }
}

// A time of day as someone wrote it. One such as "1:00" is read as in the morning, but `may_be_pm`.
// A second digit in the hour, "am" or "pm" settles it. `words` is for quoting back to them.
pub data ClockTime { time: Time, may_be_pm: Bool, words: Text }

// Reads "13:30", "1:30 pm" or "9am".
pub fn parse_time(text: Str) -> ClockTime? {
  var rest = text.trim().lower_ascii()
  hour_digits = cut_leading(edit rest, digits)
  hour = try hour_digits.to_int()
  var minute: Int? = none
  if rest.strip_prefix(":") is some(after) {
    rest = after
    two_digits = cut_leading(edit rest, digits)
    if two_digits.size != 2 { return none }
    minute = two_digits.to_int()
  }

  past = minute else 0
  if past >= 60 { return none }
  hour_of_day = match rest {
    "" if minute is not none and 0 <= hour < 24 => hour
    "am" if 1 <= hour <= 12 => hour % 12
    "pm" if 1 <= hour <= 12 => hour % 12 + 12
    else => return none
  }

  ClockTime {
    time: try Time.of(hour_of_day * 60 + past),
    may_be_pm: rest.is_empty() and hour_digits.size == 1 and hour > 0,
    words: text,
  }
}

// Whether a person would read these bytes as this time, on the 24-hour clock.
pub spec fn reads_as(text: [u8], time: Int) -> Bool {
  text is [a, b, ':', c, d]
    and (every digit in [a, b, c, d] { '0' <= digit <= '9' })
    and c <= '5'
    and time == ((a - '0') * 10 + (b - '0')) * 60 + (c - '0') * 10 + (d - '0')
}

pub fn time_text(time: Time) -> Text {
  claim reads_as(result.bytes, time)

  "{(time / 60).zero_pad(2)}:{(time % 60).zero_pad(2)}"
}

pub fn span_text(start: Time, end: Time) -> Text { "{time_text(start)}-{time_text(end)}" }

pub fn length_text(minutes: Int) -> Text {
  if minutes < 60 { return "{minutes} min" }
  if minutes % 60 == 0 { "{minutes / 60} h" } else { "{minutes / 60} h {minutes % 60} min" }
}
