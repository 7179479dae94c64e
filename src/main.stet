// onekitchen KITCHEN RECIPE...
//
// Exits with 0 if every dish is planned, 1 if any is left out, 2 if an input is wrong, and 3 if the
// plan couldn't be written.
import cli
import io
import ./kitchen
import ./recipe { Recipe }
import ./report
import ./schedule
import ./source { Mistake }

// Plans several recipes together, backward from when the van leaves, and prints what each cook
// does.
data Options {
  kitchen: cli.File,     // the hours, the cooks and the tools
  recipes: RecipeFiles,  // one file for each dish
}

type RecipeFiles = List<cli.File> where it.size > 0

Options is cli.Cli { kitchen as "KITCHEN", recipes as "RECIPE" }

// Returns none after it has reported what's wrong with the file.
fn load<T: Owned>(file: cli.File, parse: fn(Str) -> T fails Mistake) -> T? {
  text = io.read_text(file.path()) catch e {
    io.print_error("onekitchen: {e.unquoted()}")
    return none
  }

  parse(text) catch mistake {
    place = if mistake.line is some(line) { "{file.text()}:{line}" } else { "{file.text()}" }
    io.print_error("onekitchen: {place}: {mistake.message}")
    return none
  }
}

fn main() -> u8 {
  options = cli.read<Options>("onekitchen") catch e { return cli.report(e) }

  // Every file is read before giving up, so that one run shows a mistake in each.
  loaded = load(options.kitchen, text => kitchen.parse(text))
  var recipes = options.recipes.filter_map(file => load(file, text => recipe.parse(text)))
  if loaded is not some(room) or recipes.size < options.recipes.size { return 2 }
  recipe.number_repeats(edit recipes)

  made = schedule.make(room, recipes)
  io.with_stdout(add => add(report.text(made))) catch e {
    return io.report(3, "onekitchen: the plan is incomplete: {e}")
  }

  if made.left_out.is_empty() { 0 } else { 1 }
}
