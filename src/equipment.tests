test "a tool is one of its kind unless it has a count" {
  expect parse_tools("stand mixer") == Tools { kind: "stand mixer", name: "stand mixer", count: 1 }
  expect parse_tools(" 4 Burners") == Tools { kind: "burner", name: "Burners", count: 4 }
  expect parse_tools("9-inch pan")?.count == 1
  expect parse_tools(each("", "4", "4294967296 pots")) is none
}

test "a plural names the same tool" {
  expect kind_of("dish") == kind_of("Dishes") and kind_of("sieve") == kind_of("sieves")
  expect kind_of("press") == kind_of("presses") and kind_of("pot") != kind_of("pan")
  expect kind_of("knife") == kind_of("Knives") and kind_of("shelf") == kind_of("shelves")
  expect kind_of("caddy") == kind_of("caddies") and kind_of("tray") == kind_of("trays")
}

test "a tube isn't a tub" { expect kind_of("tube") != kind_of("tubs") }

// Each way of forming a plural, and words that are a letter or two apart.
const nouns = """
  tub tubs, tube tubes, can cans, cane canes, mat mats, mate mates, pan pans, pane panes, tin tins,
  tine tines, tap taps, tape tapes, tee tees, toe toes, glass glasses, press presses, case cases,
  thermos thermoses, box boxes, axe axes, dish dishes, torch torches, cloche cloches, lath laths,
  lathe lathes, gauze gauzes, tomato tomatoes, knife knives, shelf shelves, sieve sieves,
  carafe carafes, caddy caddies, cookie cookies, tray trays
  """

test "two names are the same tool just if they're forms of one word" {
  for noun in nouns.split(',') {
    forms = noun.words().list()
    for form in forms {
      expect nouns.replace(",", "").words().filter(word => kind_of(word) == kind_of(form)) == forms
    }
  }
}

test "a temperature needs its scale" {
  expect parse_temperature(each("375F", "375 °f", "375 degrees Fahrenheit"))
    == Temperature { degrees: 375, scale: :fahrenheit }
  expect parse_temperature("190°C") == Temperature { degrees: 190, scale: :celsius }
  expect parse_temperature(each("375", "F", "-5C", "70000F", "350-375F", "gas 4")) is none
}

fn heat(text: Str) -> Int? { parse_temperature(text)?.tenths_of_fahrenheit() }

test "temperatures on different scales are the same only if they convert exactly" {
  expect heat("200C") == heat("392F") and heat("100C") == heat("212F")
  expect heat("200C") != heat("400F") and heat("200C") != heat("200F")
}
