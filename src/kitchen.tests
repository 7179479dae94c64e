const least = "opens: 8:00\nvan: 11:30\ncooks: Ana\n"

test "every setting is read" {
  file = """
    # Saturday
    Opens: 8am
    van: 1:30 pm

    cooks: Ana, Ben Li
    tools: 2 ovens, 4 burners, mixer
    racks: 3
    preheat: 10 minutes
    """
  kitchen = parse(file)
  expect kitchen.opens == 480 and kitchen.van == 810
  expect kitchen.cooks == [Cook { name: "Ana" }, Cook { name: "Ben Li" }]
  expect kitchen.ovens == 2 and kitchen.racks == 3 and kitchen.preheat == 10
  expect kitchen.count_of("burner") == 4 and kitchen.count_of("mixer") == 1
  expect kitchen.count_of("wok") == 0
}

test "a kitchen has no tools unless it lists them" {
  expect parse(least) == Kitchen {
    opens: 480,
    van: 690,
    cooks: [Cook { name: "Ana" }],
    ovens: 0,
    racks: 2,
    preheat: 15,
    tools: [],
  }
}

test "a wrong line is refused by its number" {
  line = each(
    "rack: 2",
    "racks",
    "racks: 0",
    "van: 12:00",
    "preheat: 5",
    "tools: 4",
    "tools: oven, 2 Ovens",
  )
  expect parse(least + line) fails Mistake { line: some(4), .. }
}

test "the van leaves after the kitchen opens" {
  van = each("8:00", "1:30", "noon")
  expect parse("opens: 8:00\nvan: {van}\ncooks: Ana") fails Mistake { line: some(2), .. }
}

test "each cook is named once" {
  cooks = each("", "Ana,", "Ana, ANA")
  expect parse("opens: 8:00\nvan: 9:00\ncooks: {cooks}") fails Mistake { line: some(3), .. }
}

test "a missing setting is named" {
  expect parse("opens: 8:00\ncooks: Ana") fails Mistake {
    line: none,
    message: "there's no \"van:\" line",
  }
}

test "only an hour from 1 to 9 needs a zero or a pm, and the van's never does" {
  expect parse("opens: {each("0:59", "10:00", "9:59am")}\nvan: 23:59\ncooks: Ana") succeeds
  expect parse("opens: {each("1:00", "1 :00", "9:59")}\nvan: 21:59\ncooks: Ana") fails Mistake {
    line: some(1),
    ..,
  }

  expect parse("opens: 1:00\nvan: 2:30\ncooks: Ana").van == 150
}
