// The cooks, and when each of them is in the kitchen.
import unicode
import ./minutes { Time }
import ./source { Line }

const whole_day = 24 * 60

// The minute that begins at `until` isn't part of it.
pub data Shift { from: Int = 0, until: Int = whole_day }

// The shifts are in order, and joined where they touch or overlap. They aren't cut to the kitchen's
// hours, so that they still say what was written if it opens earlier.
pub data Cook { name: Text, shifts: List<Shift> = [Shift {}] }

// Whether one shift holds all of this time. If it takes no time, it may be at either end.
pub fn Cook.is_there(self, start: Int, end: Int) -> Bool {
  @shifts.any(shift => shift.from <= start and end <= shift.until)
}

spec fn has_minute(shifts: [Shift], minute: Int) -> Bool {
  any shift in shifts { shift.from <= minute < shift.until }
}

pub fn Cook.add_shift(edit self, added: Shift) {
  // Joining never has a cook there for a minute that they didn't offer, and loses none that they
  // did.
  claim every minute: Int {
    has_minute(@shifts, minute)
      == (has_minute(old @shifts, minute) or added.from <= minute < added.until)
  }

  var joined = added, apart = List<Shift>()
  for shift in @shifts {
    invariant joined.from <= added.from and added.until <= joined.until

    if shift.until < added.from or added.until < shift.from {
      apart.push(shift)
    } else {
      joined = Shift { from: min(joined.from, shift.from), until: max(joined.until, shift.until) }
    }
  }

  apart.push(joined)
  @shifts = apart.sorted_by(shift => shift.from)
}

pub fn Shift.cut_to(self, opens: Time, van: Time) -> Shift {
  Shift { from: max(@from, opens), until: min(@until, van) }
}

pub fn first_empty_minute(cooks: [Cook], opens: Time, van: Time) -> Time? {
  for minute in opens..van {
    if not cooks.any(cook => cook.is_there(minute, minute + 1)) { return minute }
  }

  none
}

// Gives the cooks the shifts on a kitchen file's line. Those that it doesn't name keep the whole
// day.
pub fn read_shifts(edit cooks: List<Cook>, line: Line, opens: Time, van: Time) {
  keys = cooks.map(cook => unicode.name_key(cook.name))
  var named = Set<Size>()
  for part in line.text.split(',') {
    entry = part.trim()
    Entry { name, shift, times } = parse_entry(entry) else fail line.mistake(
      "\"{entry}\" isn't a shift such as Ben from 10:00, or Cy from 9:00 until 10:30"
    )
    number = keys.find(unicode.name_key(name))
      else fail line.mistake("in \"{entry}\", \"{name}\" isn't one of the cooks")
    for time in times {
      if minutes.ambiguity(time, van) is some(message) { fail line.mistake(message) }
    }

    inside = shift.cut_to(opens, van)
    if inside.until <= inside.from {
      hours = minutes.span_text(opens, van)
      fail line.mistake("\"{entry}\" has no minute in the kitchen's hours, {hours}")
    }

    if named.add(number) { cooks[number].shifts.clear() }
    cooks[number].add_shift(shift)
  }

  if first_empty_minute(cooks, opens, van) is some(minute) {
    fail line.mistake(
      "nobody is there at {minutes.time_text(minute)}, and ovens can't be left alone"
    )
  }
}

// `times` has the shift's ends as they were written.
data Entry { name: Text, shift: Shift, times: List<Text> }

data WrittenTime { time: Time, text: Text }

// It's read from the end, since a name such as "Ana from Leeds" can have these words in it.
fn parse_entry(entry: Str) -> Entry? {
  var words = entry.words().map(word => copy word)
  until = cut_last_time(edit words, "until")
  from = cut_last_time(edit words, "from")
  name = words.join(" ")
  if words.is_empty() or (from is none and until is none) or has_aside(name) { return none }
  Entry {
    name,
    shift: Shift { from: from?.time else 0, until: until?.time else whole_day },
    times: [from, until].filter_map(end => end?.text),
  }
}

// Whether what stands for a cook's name has a comment or hours in it.
pub fn has_aside(name: Str) -> Bool {
  var words = name.words().map(word => copy word)
  name.has('#')
    or name.has(':')
    or cut_last_time(edit words, "until") is not none
    or cut_last_time(edit words, "from") is not none
}

// If the words end with `label` and a time, removes both.
fn cut_last_time(edit words: List<Text>, label: Str) -> WrittenTime? {
  at = try words.find_last_where(word => word.lower_ascii() == label)
  text = words[at + 1..].join(" ")
  time = try minutes.parse_time(text)
  words.truncate(at)
  WrittenTime { time, text }
}
