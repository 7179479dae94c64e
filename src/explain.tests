import ./samples { recipes_of, small_kitchen }
import ./schedule

// Why the last dish is left out, or "" if it isn't.
fn why(cooks: Str, dishes: [Str], tools: Str = "1 oven, 2 burners") -> Text {
  made = schedule.make(small_kitchen(cooks, tools), recipes_of(dishes))
  made.left_out.get(dishes.size - 1)?.join(" ") else ""
}

test "a missing tool is named" {
  expect why("Ana", ["[work: 1 min] / [work: 1 min] [tool: wok]"])
    == "Step 2 needs \"wok\": it takes 1, and the kitchen has 0."
  expect why("Ana", ["[work: 1 min] [tool: burner] [tool: 2 burners]"])
    == "Step 1 needs \"burner\": it takes 3, and the kitchen has 2."
  expect why("Ana", ["[work: 1 min] [tool: oven at 180C]"], "1 burner")
    == "Step 1 needs an oven, and the kitchen has none."
}

test "a dish that's longer than the morning says by how much" {
  expect why("Ana", ["[work: 111 min] [tool: oven at 180C]"])
    == "It takes at least 2 h 1 min, and there's only 2 h from opening until the van."
  expect why("Ana", ["[work: 110 min] [tool: oven at 180C]"]) == ""
}

test "a recipe that can't meet its own holding time is blamed for it" {
  rest = "[work: 10 min] / Meanwhile [work: 4 min] / [work: 3 min] [uses: batter]"
  expect why("Ana, Ben", ["[work: 1 min] [makes: batter] [keeps: 10 min] / {rest}"]) == ""
  expect why("Ana, Ben", ["[work: 1 min] [makes: batter] [keeps: 9 min] / {rest}"])
    == "After step 1 it keeps only 9 min, but the steps between that and step 4 take 10 min."
      + " The recipe has to change."
  expect why("Ana", ["[work: 1 min] [keeps: 9 min] / [work: 4 min] / [work: 6 min]"])
    == "After step 1 it keeps only 9 min, but the steps between that and the van take 10 min."
      + " The recipe has to change."
}
