import random
import ./samples { recipes_of, small_kitchen }

fn schedule_of(cooks: Str, dishes: [Str]) -> Schedule {
  make(small_kitchen(cooks), recipes_of(dishes))
}

// When each step of each dish starts. A dish that's left out has no steps.
fn starts(cooks: Str, dishes: [Str]) -> List<List<Int>> {
  tasks = schedule_of(cooks, dishes).plan.tasks
  List.filled_by(
    dishes.size,
    dish => tasks.filter(task => task.dish == dish).map(task => Int(task.start)),
  )
}

test "a dish ends just as the van leaves" {
  expect starts("Ana", ["[work: 10 min] / [work: 20 min]"]) == [[90, 100]]
  expect starts("Ana", ["[work: 120 min]"]) == [[0]]
}

test "with meanwhile, one cook works while something bakes" {
  bake = "[wait: 38 min] [tool: oven at 350F]"
  expect starts("Ana", ["{bake} / Meanwhile [work: 10 min]"]) == [[80, 109]]
  expect starts("Ana", ["{bake} / Then [work: 10 min]"]) == [[70, 110]]
}

test "one dish's work fills another's waiting" {
  expect starts("Ana", ["[wait: 58 min] [tool: burner]", "[work: 20 min] / [work: 20 min]"])
    == [[60], [79, 99]]
}

test "the dish that keeps least goes nearest the van, then the longer, then the first named" {
  dishes = [
    "[work: 10 min]",
    "[work: 10 min]",
    "[work: 20 min]",
    "[work: 5 min] [keeps: 1 hour]",
    "[work: 5 min] [keeps: 30 min]",
  ]
  expect starts("Ana", dishes) == [[80], [70], [90], [110], [115]]
}

test "a dish that would be held too long is left out" {
  hot = "[work: 30 min] [keeps: 10 min]"
  expect starts("Ana", [hot, "[work: 5 min] [keeps: 30 min]"]) == [[90], [85]]
  expect starts("Ana", [hot, "[work: 5 min] [keeps: 29 min]"]) == [[90], []]
}

test "a dish that's left out gives back what it took" {
  dishes = ["[work: 100 min] / [work: 20 min]", "[work: 5 min] [keeps: 0 min]", "[work: 10 min]"]
  expect starts("Ana", dishes) == [[], [115], [105]]
  expect schedule_of("Ana", dishes).left_out.keys() == [0]
}

test "a step is brought forward to use a result while it's good" {
  roast = "[wait: 28 min] [tool: 2 burners] [keeps: 0 min]"
  sauce = "[work: 10 min] [tool: burner] [makes: roux] [keeps: 5 min] / [uses: roux] [work: 4 min]"
  expect starts("Ana, Ben", [roast, sauce]) == [[90], [80, 95]]
}

test "a step is brought forward by the time before its mark too" {
  roast = "[wait: 28 min] [tool: 2 burners] [keeps: 0 min]"
  roux = "[work: 10 min] [tool: burner] [makes: roux] [keeps: 5 min]"
  expect starts("Ana, Ben", [roast, "{roux} / [work: 3 min] [uses: roux] [work: 1 min]"])
    == [[90], [80, 92]]
}

test "a dish is left out if its result and the van can't both be met in time" {
  roast = "[wait: 28 min] [tool: 2 burners] [keeps: 0 min]"
  roux = "[work: 10 min] [tool: burner] [makes: roux] [keeps: 5 min]"
  expect starts("Ana, Ben", [roast, "{roux} / [uses: roux] [work: 4 min] [keeps: 21 min]"])[1]
    == [80, 95]
  expect starts("Ana, Ben", [roast, "{roux} / [uses: roux] [work: 4 min] [keeps: 20 min]"])[1] == []
}

test "splitting a step lets a result be made during the wait that came before its mark" {
  fish = "[wait: 10 min] [makes: fish] [keeps: 15 min]"
  (simmer, fold) = ("[wait: 30 min]", "[uses: fish] [work: 2 min]")
  expect starts("Ana", ["{fish} / {simmer} {fold}"]) == [[]]
  expect starts("Ana", ["{fish} / Meanwhile {simmer} / {fold}"]) == [[107, 87, 118]]
}

test "a result that goes in late is made last, though it keeps longer" {
  cream = "[work: 5 min] [makes: cream] [keeps: 20 min]"
  fruit = "Meanwhile [work: 5 min] [makes: fruit] [keeps: 10 min]"
  layer = "[uses: fruit] [work: 18 min] [uses: cream] [work: 1 min]"
  expect starts("Ana", ["{cream} / {fruit} / {layer}"]) == [[96, 91, 101]]
}

test "a quick result that keeps least is still made last, if one that goes in late can bear it" {
  cream = "[work: 10 min] [makes: cream] [keeps: 20 min]"
  fruit = "Meanwhile [work: 1 min] [makes: fruit] [keeps: 3 min]"
  layer = "[uses: fruit] [work: 18 min] [uses: cream] [work: 1 min]"
  expect starts("Ana", ["{cream} / {fruit} / {layer}"]) == [[90, 100, 101]]
}

test "a long job doesn't crowd out a perishable one in its own dish" {
  both = "[work: 40 min] / Meanwhile [work: 5 min] [makes: dressing] [keeps: 10 min]"
  expect starts("Ana", [both]) == [[75, 115]]
  expect starts("Ana", ["{both} / [work: 5 min] [uses: dressing]"]) == [[70, 110, 115]]
}

test "of two results that keep as long, the quick one is made last" {
  cream = "[work: 5 min] [makes: cream] [keeps: 10 min]"
  fruit = "Meanwhile [work: 15 min] [makes: fruit] [keeps: 10 min]"
  expect starts("Ana", ["{cream} / {fruit} / [uses: cream] [uses: fruit] [work: 3 min]"])
    == [[112, 97, 117]]
}

// Hands-on work on a result, which goes in after `delay` minutes of the dish's last step.
data Job { minutes: Int, keeps: Int, delay: Int }

// Whether some order of the jobs, ending `gap` minutes before the last step, lets each one keep.
fn has_order(jobs: [Job], gap: Int) -> Bool {
  for index, job in jobs {
    others = jobs[..index] + jobs[index + 1..]
    if gap + job.delay <= job.keeps and has_order(others, gap + job.minutes) { return true }
  }

  jobs.is_empty()
}

test "one cook's jobs for a last step are planned just if some order of them keeps" (seed: Int) {
  var rng = random.new(seed)
  count = 2 + rng.below(4)
  jobs = List.filled_by(count, _ => {
    Job { minutes: 1 + rng.below(20), keeps: rng.below(count * 15), delay: rng.below(6) }
  })

  var dish = "", marks: List<Text> = List.filled(6, "")
  for index, job in jobs {
    dish.add("Meanwhile [work: {job.minutes} min] [makes: {index}] [keeps: {job.keeps} min] / ")
    marks[job.delay].add("[uses: {index}]")
  }

  dish.add(marks.join(" [work: 1 min] "))
  expect schedule_of("Ana", [dish]).left_out.is_empty() == has_order(jobs, 0)
}

const stew_on_both = "[work: 10 min] [tool: 2 burners]"

test "a step that needs a kept tool goes before the step that keeps it, however long it is" {
  minutes = each(5, 20)
  beside = "Meanwhile [work: {minutes} min] [tool: burner]"
  expect starts("Ana, Ben", ["{stew_on_both} / {beside} / {stew_on_both}"])
    == [[100, 100 - minutes, 110]]
}

test "a step beside the one that a tool is kept for gets the tool after it" {
  beside = "Meanwhile [work: 4 min] [tool: burner]"
  expect starts("Ana, Ben", ["{stew_on_both} / {stew_on_both} / {beside}"]) == [[96, 106, 116]]
}
