// Numbers and wraps generated recipes as people do, and checks that the same steps are read.
import random
import ./drawing { draw_dish, pick }
import ./menu_files { recipe_text, wording_of }
import ./menus { Draft }
import ./recipe
import ./source { Mistake }

// Ordinary prose, with words that mean something else at the start of a line.
const lookalikes: List<Text> = [
  "(gas mark 4) or so",
  "at mark 2. Go on",
  "until it reads 165.",
  "until it's >165°F",
  "to > 74 C",
  "with a #10 can",
  "with a # 16 scoop",
  "and 1.5 litres",
]

fn plain_steps(dish: [Draft]) -> List<Text> {
  recipe_text(dish).trim_end().split_text("\n\n").list()[1..].map(step => copy step)
}

// Breaks the prose anywhere but at the end of a sentence.
fn wrapped(edit rng: random.Rng, prose: Str, margin: Str) -> Text {
  var text = ""
  for word in prose.words() {
    if not text.is_empty() {
      text.add(if not text.ends_with(".") and rng.chance(0.4) { "\n{margin}" } else { " " })
    }

    text.add(word)
  }

  text
}

fn laid_out(edit rng: random.Rng, steps: [Text]) -> Text {
  margin = pick(edit rng, ["", " ", "    "])
  hanging = pick(edit rng, ["{margin}  ", "{margin}   ", "{margin}\t"])
  var text = "# Dish\n"
  for index, step in steps {
    between = pick(edit rng, ["", "", "\n", "> A note\n", "{hanging}> A note.\n"])
    number = if rng.chance(0.8) { index + 1 } else { rng.below(20) }
    opening = if between != "" and rng.chance(0.3) {
      ""
    } else {
      "{number}{pick(edit rng, [". ", ") ", ".) ", ".", ")", ".\n{hanging}"])}"
    }

    text.add("{between}{margin}{opening}{wrapped(edit rng, step, hanging)}\n")
  }

  text
}

test "any recipe has the same steps and words, however it's numbered and wrapped" (seed: Int) {
  var rng = random.new(seed)
  dish = draw_dish(edit rng)
  asides = dish.map(_ => pick(edit rng, lookalikes))
  plain = plain_steps(dish)
  steps = List.filled_by(dish.size, index => "{plain[index]} {asides[index]} and stop.")

  found = recipe.parse(laid_out(edit rng, steps)).steps
  expect found.map(step => step.wording) == List.filled_by(
    dish.size,
    index => "{wording_of(dish[index], index)} {asides[index]} and stop.",
  )
  expect found == recipe.parse("Dish\n{steps.join("\n\n")}").steps
}

test "no recipe is taken for more steps of the one before it in the file" (seed: Int) {
  var rng = random.new(seed)
  first = laid_out(edit rng, plain_steps(draw_dish(edit rng))) + pick(edit rng, ["", "\n"])
  title = pick(edit rng, ["# Soup", "#Soup", "## 3 bean soup", "\u{feff}# Soup"])
  second = laid_out(edit rng, ["Stir for [work: 5 min]."]).replace("# Dish", title)
  expect recipe.parse(second).steps.size == 1
  expect recipe.parse(first + second) fails Mistake { line: some(line), .. }
    and line == first.count("\n") + 1
}
