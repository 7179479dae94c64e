// Short ways for tests to write a kitchen and its recipes.
import ./kitchen { Kitchen }
import ./recipe { Recipe }

// When a kitchen opens and its van leaves, as they're written in its file.
pub data Hours { opens: Text, van: Text }

const first_two_hours = Hours { opens: "0:00", van: "2:00" }
pub const morning = Hours { opens: "9:00", van: "11:30" }

const usual_tools = "1 oven, 2 burners"

// It opens at minute 0, and the van leaves at minute 120.
pub fn small_kitchen(cooks: Str, tools: Str = usual_tools) -> Kitchen {
  kitchen_of(first_two_hours, ["cooks: {cooks}", "tools: {tools}"])
}

// The shifts are on line 4 of its file.
pub fn kitchen_with_shifts(cooks: Str, shifts: Str, hours: Hours = first_two_hours) -> Kitchen {
  kitchen_of(hours, ["cooks: {cooks}", "shifts: {shifts}", "tools: {usual_tools}"])
}

// Its ovens take 10 minutes to heat.
fn kitchen_of(hours: Hours, lines: [Text]) -> Kitchen {
  kitchen.parse("opens: {hours.opens}\nvan: {hours.van}\n{lines.join("\n")}\npreheat: 10 min")
}

// The steps have " / " between them.
pub fn recipe_of(steps: Str, title: Str = "Dish") -> Recipe {
  recipe.parse("{title}\n{steps.replace(" / ", "\n\n")}")
}

// They're titled "Dish 1", "Dish 2" and so on.
pub fn recipes_of(dishes: [Str]) -> List<Recipe> {
  var recipes = List<Recipe>()
  for steps in dishes { recipes.push(recipe_of(steps, "Dish {recipes.size + 1}")) }
  recipes
}
