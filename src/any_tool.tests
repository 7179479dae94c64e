// Writes a tool's size and count as people do, in both kinds of file, and checks which is read.
import ./kitchen
import ./recipe

// How many of the tool each kind of file is taken to mean, or else what's said to be wrong.
fn readings(tool: Str) -> List<Text> {
  file = "opens: 8:00\nvan: 9:00\ncooks: Ana\ntools: 1 oven, {tool}"
  step = "Dish\n[work: 1 min] [tool: {tool}]"
  [
    "{kitchen.parse(file).tools[0].count}" catch mistake { mistake.message },
    "{recipe.parse(step).steps[0].tools[0].count}" catch mistake { mistake.message },
  ]
}

test "no size is read as a count, and the spelling that's offered is one tool" {
  unit = each("quart", "qt", "qt.", "gallon", "litre", "liter", "inch", "cm")
  word = each(copy unit, unit.upper_ascii(), "{unit[..1].upper_ascii()}{unit[1..]}")
  (size, rest) = (each(1, 12), each(" pot", " Dutch oven", ""))
  offered = "{size}-{word}{rest}"
  expect readings("{size} {word}{rest}").all(message => message.ends_with("\"{offered}\""))
  expect readings(offered) == ["1", "1"] and readings("3 {offered}") == ["3", "3"]
}

test "a count is still a count before a word that only begins like a unit" {
  expect readings(each("2 quarter pans", "2 quart-size jars", "2 pots of a quart")) == ["2", "2"]
}
