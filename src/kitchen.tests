import ./equipment { count_of }
import ./samples { kitchen_with_shifts, morning }

const least = "opens: 8:00\nvan: 11:30\ncooks: Ana\n"

// The last cook's shifts, cut to the kitchen's hours.
fn shifts_read(line: Str, names: Str = "Ana, Ben") -> List<(Int, Int)> {
  cooks = kitchen_with_shifts(names, line, morning).cooks
  cut = cooks[cooks.size - 1].shifts.map(shift => shift.cut_to(540, 690))
  cut.map(shift => (shift.from, shift.until))
}

fn shifts_refusal(line: Str) -> Text {
  _ = kitchen_with_shifts("Ana, Ben", line, morning) catch mistake {
    expect mistake.line == 4
    return mistake.message
  }

  ""
}

test "every setting is read" {
  file = """
    # Saturday
    Opens: 8am
    van: 1:30 pm

    cooks: Ana, Ben Li
    tools: 2 ovens, 4 burners, mixer
    racks: 3
    preheat: 10 minutes
    """
  kitchen = parse(file)
  expect kitchen.opens == 480 and kitchen.van == 810
  expect kitchen.cooks == [Cook { name: "Ana" }, Cook { name: "Ben Li" }]
  expect kitchen.ovens == 2 and kitchen.racks == 3 and kitchen.preheat == 10
  expect count_of(kitchen.tools, "burner") == 4 and count_of(kitchen.tools, "mixer") == 1
  expect count_of(kitchen.tools, "wok") == 0
}

test "a kitchen has no tools unless it lists them" {
  expect parse(least) == Kitchen {
    opens: 480,
    van: 690,
    cooks: [Cook { name: "Ana" }],
    ovens: 0,
    racks: 2,
    preheat: 15,
    tools: [],
  }
}

test "a wrong line is refused by its number" {
  line = each(
    "rack: 2",
    "racks",
    "racks: 0",
    "van: 12:00",
    "preheat: 5",
    "tools: 4",
    "tools: oven, 2 Ovens",
  )
  expect parse(least + line) fails Mistake { line: some(4), .. }
}

test "the van leaves after the kitchen opens" {
  van = each("8:00", "1:30", "noon")
  expect parse("opens: 8:00\nvan: {van}\ncooks: Ana") fails Mistake { line: some(2), .. }
}

test "each cook is named once" {
  cooks = each("", "Ana,", "Ana, ANA")
  expect parse("opens: 8:00\nvan: 9:00\ncooks: {cooks}") fails Mistake { line: some(3), .. }
}

test "a missing setting is named" {
  expect parse("opens: 8:00\ncooks: Ana") fails Mistake {
    line: none,
    message: "there's no \"van:\" line",
  }
}

test "only an hour from 1 to 9 needs a zero or a pm, and the van's never does" {
  expect parse("opens: {each("0:59", "10:00", "9:59am")}\nvan: 23:59\ncooks: Ana") succeeds
  expect parse("opens: {each("1:00", "1 :00", "9:59")}\nvan: 21:59\ncooks: Ana") fails Mistake {
    line: some(1),
    ..,
  }

  expect parse("opens: 1:00\nvan: 2:30\ncooks: Ana").van == 150
}

test "a shift has a start, an end or both, in any capitals" {
  expect shifts_read("Ben from 10:00") == [(600, 690)]
  expect shifts_read("ben UNTIL 9:30") == [(540, 570)]
  expect shifts_read("BEN From 10 AM until 1:00 pm") == [(600, 690)]
  expect shifts_read("ÉMILE LI from 8:00 until 9:01", "Ana, Émile Li") == [(540, 541)]
}

test "a cook with no entry is there throughout" {
  expect shifts_read("Ana from 10:00") == [(540, 690)]
}

test "a name can have the words of a shift in it" {
  expect shifts_read("Jo from Leeds until 10:00", "Jo, Jo from Leeds") == [(540, 600)]
  expect shifts_read("Jo from Leeds from 10:00", "Jo, Jo from Leeds") == [(600, 690)]
}

test "shifts are put in order, and joined where they touch or overlap" {
  expect shifts_read("Ben from 10:01, Ben until 10:00") == [(540, 600), (601, 690)]
  expect shifts_read("Ben from 10:00, Ben until 10:00") == [(540, 690)]
  expect shifts_read("Ben until 9:30, Ben from 11:00, Ben from 9:20 until 11:00") == [(540, 690)]
  expect shifts_read("Ben until 10:00, Ben from 9:20 until 9:30") == [(540, 600)]
}

test "an unreadable entry is refused" {
  entry =
    each("", "Ben", "Ben from", "Ben from noon", "Ben from 10", "from 10:00", "Ben 9:00-10:00")
  expect shifts_refusal(entry).starts_with("\"{entry}\" isn't a shift such as")
  expect shifts_refusal("Ben from 10:00, {entry}").starts_with("\"{entry}\" isn't a shift such as")
}

test "no part of an entry is skipped" {
  entry = each(
    "Ben from noon until 11:00",
    "Ben from 10:00 until noon",
    "Ben until 11:00 from 10:00",
    "Ben from 9:30 from 10:00",
    "Ben from 10:00 Ana until 11:00",
  )
  expect kitchen_with_shifts("Ana, Ben", entry, morning) fails Mistake { line: some(4), .. }
}

test "a name that isn't a cook's is refused" {
  expect shifts_refusal("Cy from 10:00") == "in \"Cy from 10:00\", \"Cy\" isn't one of the cooks"
}

test "a shift with no minute in the kitchen's hours is refused" {
  entry = each(
    "Ben until 9:00",
    "Ben from 11:30",
    "Ben from 10:00 until 10:00",
    "Ben from 11:00 until 10:00",
  )
  expect shifts_refusal("Ben from 9:00, {entry}")
    == "\"{entry}\" has no minute in the kitchen's hours, 09:00-11:30"
}

test "an empty kitchen is refused by its first minute" {
  (line, time) = each(
    ("Ana until 10:00, Ben from 10:01 until 11:15", "10:00"),
    ("Ana from 9:01, Ben from 10:00", "09:00"),
    ("Ana until 11:29, Ben until 10:00", "11:29"),
  )
  expect shifts_refusal(line) == "nobody is there at {time}, and ovens can't be left alone"
  expect shifts_refusal("Ana from 9:00 until 10:00, Ben from 10:00 until 11:30") == ""
}
