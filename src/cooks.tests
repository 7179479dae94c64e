import ./kitchen
import ./source { Mistake }

fn read(line: Str, names: Str = "Ana, Ben") -> List<Cook> {
  kitchen.parse("opens: 9:00\nvan: 11:30\ncooks: {names}\nshifts: {line}").cooks
}

// The last cook's shifts, cut to the kitchen's hours.
fn shifts(line: Str, names: Str = "Ana, Ben") -> List<(Int, Int)> {
  cooks = read(line, names)
  cut = cooks[cooks.size - 1].shifts.map(shift => shift.cut_to(540, 690))
  cut.map(shift => (shift.from, shift.until))
}

fn refusal(line: Str) -> Text {
  _ = read(line) catch mistake {
    expect mistake.line == 4
    return mistake.message
  }

  ""
}

test "a shift has a start, an end or both, in any capitals" {
  expect shifts("Ben from 10:00") == [(600, 690)]
  expect shifts("ben UNTIL 9:30") == [(540, 570)]
  expect shifts("BEN From 10 AM until 1:00 pm") == [(600, 690)]
  expect shifts("ÉMILE LI from 8:00 until 9:01", "Ana, Émile Li") == [(540, 541)]
}

test "a cook with no entry is there throughout" { expect shifts("Ana from 10:00") == [(540, 690)] }

test "a name can have the words of a shift in it" {
  expect shifts("Jo from Leeds until 10:00", "Jo, Jo from Leeds") == [(540, 600)]
  expect shifts("Jo from Leeds from 10:00", "Jo, Jo from Leeds") == [(600, 690)]
}

test "shifts are put in order, and joined where they touch or overlap" {
  expect shifts("Ben from 10:01, Ben until 10:00") == [(540, 600), (601, 690)]
  expect shifts("Ben from 10:00, Ben until 10:00") == [(540, 690)]
  expect shifts("Ben until 9:30, Ben from 11:00, Ben from 9:20 until 11:00") == [(540, 690)]
  expect shifts("Ben until 10:00, Ben from 9:20 until 9:30") == [(540, 600)]
}

test "an unreadable entry is refused" {
  entry =
    each("", "Ben", "Ben from", "Ben from noon", "Ben from 10", "from 10:00", "Ben 9:00-10:00")
  expect refusal(entry).starts_with("\"{entry}\" isn't a shift such as")
  expect refusal("Ben from 10:00, {entry}").starts_with("\"{entry}\" isn't a shift such as")
}

test "no part of an entry is skipped" {
  entry = each(
    "Ben from noon until 11:00",
    "Ben from 10:00 until noon",
    "Ben until 11:00 from 10:00",
    "Ben from 9:30 from 10:00",
    "Ben from 10:00 Ana until 11:00",
  )
  expect read(entry) fails Mistake { line: some(4), .. }
}

test "a name that isn't a cook's is refused" {
  expect refusal("Cy from 10:00") == "in \"Cy from 10:00\", \"Cy\" isn't one of the cooks"
}

test "a shift with no minute in the kitchen's hours is refused" {
  entry = each(
    "Ben until 9:00",
    "Ben from 11:30",
    "Ben from 10:00 until 10:00",
    "Ben from 11:00 until 10:00",
  )
  expect refusal("Ben from 9:00, {entry}")
    == "\"{entry}\" has no minute in the kitchen's hours, 09:00-11:30"
}

test "an empty kitchen is refused by its first minute" {
  (line, time) = each(
    ("Ana until 10:00, Ben from 10:01 until 11:15", "10:00"),
    ("Ana from 9:01, Ben from 10:00", "09:00"),
    ("Ana until 11:29, Ben until 10:00", "11:29"),
  )
  expect refusal(line) == "nobody is there at {time}, and ovens can't be left alone"
  expect refusal("Ana from 9:00 until 10:00, Ben from 10:00 until 11:30") == ""
}
