// The kitchen file: who is cooking, with what, and between which times.
import unicode
import ./cooks { Cook, Shift, first_empty_minute }
import ./equipment { Tools }
import ./minutes { ClockTime, Minutes, Time, span_text, time_text }
import ./source { Line, Mistake }

pub data Kitchen {
  opens: Time,
  van: Time,
  cooks: List<Cook>,
  ovens: Int,
  racks: Int,        // How many dishes each oven takes.
  preheat: Minutes,  // How long an empty oven needs to reach any temperature.
  tools: List<Tools>,
}

const default_racks = 2
const default_preheat = 15

type Setting = opens | van | cooks | tools | racks | preheat | shifts

pub fn parse(file: Str) -> Kitchen {
  settings = read_settings(file)
  opens_line = required(settings, :opens)
  opening = parse_time(opens_line)
  van_line = required(settings, :van)
  van = parse_time(van_line).time
  if van <= opening.time {
    fail van_line.mistake("the van has to leave after the kitchen opens (is \"pm\" missing?)")
  }

  opens = time_meant(opening, van, opens_line)
  tools = if settings.get(:tools) is some(line) { parse_tools(line) } else { [] }
  var cooks = parse_cooks(required(settings, :cooks))
  if settings.get(:shifts) is some(line) { read_shifts(edit cooks, line, opens, van) }
  Kitchen {
    opens,
    van,
    cooks,
    ovens: tools.filter(kind => kind.is_oven()).sum(ovens => Int(ovens.count)),
    racks: if settings.get(:racks) is some(line) { parse_racks(line) } else { default_racks },
    preheat: if settings.get(:preheat) is some(line) {
      parse_preheat(line)
    } else {
      default_preheat
    },
    tools: tools.filter(kind => not kind.is_oven()),
  }
}

// Returns what follows the colon on each setting's line.
fn read_settings(file: Str) -> Map<Setting, Line> {
  var settings = Map<Setting, Line>()
  for line in source.lines(file) {
    if line.text.is_empty() or line.text.starts_with("#") { continue }
    (name, after) = line.text.cut(':')
    (some(setting), some(value)) = (Setting.from_name(name.trim().lower_ascii()), after) else {
      names = Setting.all.map(known => "{known.name}:").join(" ")
      fail line.mistake("each line of a kitchen file begins with one of: {names}")
    }

    if settings.has(setting) { fail line.mistake("\"{setting.name}:\" is given twice") }
    settings[setting] = Line { number: line.number, text: value.trim() }
  }

  settings
}

fn required(settings: Map<Setting, Line>, setting: Setting) -> Line {
  settings.get(setting)
    else fail Mistake { line: none, message: "there's no \"{setting.name}:\" line" }
}

fn parse_time(line: Line) -> ClockTime {
  minutes.parse_time(line.text)
    else fail line.mistake("expected a time such as 9:30, 13:30 or 1:30 pm")
}

// Refuses a time such as "1:00", if the same time in the afternoon isn't after the van.
fn time_meant(clock: ClockTime, van: Time, line: Line) -> Time {
  if not clock.may_be_pm or clock.time + 12 * 60 > van { return clock.time }
  morning = time_text(clock.time)
  fail line.mistake(
    "\"{clock.words}\" could be morning or afternoon, so write \"{morning}\" or"
      + " \"{morning.trim_prefix("0")} pm\""
  )
}

fn parse_racks(line: Line) -> Int {
  if line.text.to_int() is some(racks) and racks >= 1 { return racks }
  fail line.mistake("expected how many dishes an oven takes, which is 1 or more")
}

fn parse_preheat(line: Line) -> Minutes {
  minutes.parse_length(line.text)?.longest
    else fail line.mistake("expected a length such as 15 minutes")
}

fn parse_cooks(line: Line) -> List<Cook> {
  var cooks = List<Cook>(), seen = Set<Text>()
  for part in line.text.split(',') {
    name = part.trim()
    if name.is_empty() {
      fail line.mistake("expected names with commas between, such as Ana, Ben")
    }

    if not is_name(name.words().list()) {
      fail line.mistake(
        "\"{name}\" isn't a name: comments take their own line, and hours go on the \"shifts:\" line"
      )
    }

    key = unicode.name_key(name)
    if seen.has(key) { fail line.mistake("{name} is listed twice") }
    seen.add(key)
    cooks.push(Cook { name })
  }

  cooks
}

// Gives the cooks the shifts on a kitchen file's line. Those that it doesn't name keep the whole
// day.
fn read_shifts(edit cooks: List<Cook>, line: Line, opens: Time, van: Time) {
  keys = cooks.map(cook => unicode.name_key(cook.name))
  var named = Set<Size>()
  for part in line.text.split(',') {
    entry = part.trim()
    Entry { name, from, until } = parse_entry(entry) else fail line.mistake(
      "\"{entry}\" isn't a shift such as Ben from 10:00, or Cy from 9:00 until 10:30"
    )
    number = keys.find(unicode.name_key(name))
      else fail line.mistake("in \"{entry}\", \"{name}\" isn't one of the cooks")
    var shift = Shift {}
    if from is some(clock) { shift.from = time_meant(clock, van, line) }
    if until is some(clock) { shift.until = time_meant(clock, van, line) }

    inside = shift.cut_to(opens, van)
    if inside.until <= inside.from {
      hours = span_text(opens, van)
      fail line.mistake("\"{entry}\" has no minute in the kitchen's hours, {hours}")
    }

    if named.add(number) { cooks[number].shifts.clear() }
    cooks[number].add_shift(shift)
  }

  if first_empty_minute(cooks, opens, van) is some(minute) {
    fail line.mistake("nobody is there at {time_text(minute)}, and ovens can't be left alone")
  }
}

data Entry { name: Text, from: ClockTime?, until: ClockTime? }

// It's read from the end, since a name such as "Ana from Leeds" can have these words in it.
fn parse_entry(entry: Str) -> Entry? {
  words = entry.words().list()
  (before_until, until) = split_last_time(words, "until")
  (name, from) = split_last_time(before_until, "from")
  if name.is_empty() or (from is none and until is none) or not is_name(name) { return none }
  Entry { name: name.join(" "), from, until }
}

// A cook's name has no comment or hours in it.
fn is_name(words: [Str]) -> Bool {
  not words.any(word => word.has('#') or word.has(':'))
    and ["from", "until"].all(label => split_last_time(words, label).1 is none)
}

// If the words end with `label` and a time, returns those before it, and the time. Otherwise it
// returns them all.
fn split_last_time(words: [Str], label: Str) -> ([Str], ClockTime?) {
  at = words.find_last_where(word => word.lower_ascii() == label) else return (words, none)
  clock = minutes.parse_time(words[at + 1..].join(" ")) else return (words, none)
  (words[..at], clock)
}

fn parse_tools(line: Line) -> List<Tools> {
  var found = List<Tools>()
  for part in line.text.split(',') {
    parsed = equipment.parse_tools(part) catch size { fail line.mistake(size.message) }
    tools =
      parsed else fail line.mistake("expected tools with commas between, such as 1 oven, 4 burners")
    if found.any(earlier => earlier.kind == tools.kind) {
      fail line.mistake("\"{tools.name}\" is listed twice")
    }

    found.push(tools)
  }

  found
}
