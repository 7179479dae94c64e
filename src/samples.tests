// Short ways for tests to write a kitchen and its recipes.
import ./kitchen { Kitchen }
import ./recipe { Recipe }

// It opens at minute 0, and the van leaves at minute 120. Its ovens take 10 minutes to heat.
pub fn small_kitchen(cooks: Str, tools: Str = "1 oven, 2 burners") -> Kitchen {
  kitchen.parse("opens: 0:00\nvan: 2:00\ncooks: {cooks}\ntools: {tools}\npreheat: 10 min")
}

pub fn kitchen_with_shifts(cooks: Str, shifts: Str) -> Kitchen {
  small_kitchen("{cooks}\nshifts: {shifts}")
}

// The steps have " / " between them.
pub fn recipe_of(steps: Str, title: Str = "Dish") -> Recipe {
  recipe.parse("{title}\n{steps.replace(" / ", "\n\n")}")
}

// They're titled "Dish 1", "Dish 2" and so on.
pub fn recipes_of(dishes: [Str]) -> List<Recipe> {
  var recipes = List<Recipe>()
  for steps in dishes { recipes.push(recipe_of(steps, "Dish {recipes.size + 1}")) }
  recipes
}
