import ./samples { kitchen_with_shifts, recipe_of, small_kitchen }

fn Board.add(edit self, step: Str, deadline: Int = 120, usual_cook: Size? = none) -> Task? {
  task = try @latest_task(0, recipe_of(step).steps[0], deadline, usual_cook)
  @book(task)
  task
}

test "work fits into another step's waiting" {
  var board = Board.new(small_kitchen("Ana"))
  expect board.add("[work: 5 min] [wait: 20 min] [work: 5 min]")?.start == 90
  expect board.add("[work: 20 min]")?.start == 95
  expect board.add("[work: 90 min]")?.start == 0
  expect board.add("[work: 1 min]") is none
}

test "a step goes to its usual cook, or else to the one with least to do" {
  var board = Board.new(small_kitchen("Ana, Ben, Cy"))
  expect board.add("[work: 10 min]")?.cook == 0
  expect board.add("[work: 10 min]", 110, 0)?.cook == 0
  expect board.add("[work: 5 min]", 110, 0)?.cook == 1
  expect board.add("[work: 5 min]", 50)?.cook == 2
}

test "a step waits its turn for a tool" {
  var board = Board.new(small_kitchen("Ana, Ben, Cy"))
  expect board.add("[work: 10 min] [tool: burner]")?.start == 110
  expect board.add("[work: 10 min] [tool: 2 burners]")?.start == 100
  expect board.add("[work: 10 min] [tool: burner]")?.start == 110
  expect board.add("[work: 10 min] [tool: {each("wok", "3 burners")}]") is none
}

test "an oven is shared at one temperature, up to its racks" {
  var board = Board.new(small_kitchen("Ana, Ben, Cy"))
  starts = ["350F", "350F", "350F", "425F"].map(heat => {
    board.add("[work: 20 min] [tool: oven at {heat}]")?.start
  })

  expect starts == [100, 100, 80, 50]
  expect board.add("[work: 31 min] [tool: oven at 200F]") is none
}

test "a second oven is used when the first is at another temperature" {
  var board = Board.new(small_kitchen("Ana, Ben, Cy", "4000000000 ovens"))
  ovens =
    ["350F", "425F", "425F"].map(heat => board.add("[work: 20 min] [tool: oven at {heat}]")?.oven)
  expect ovens == [0, 1, 1]
}

test "releasing a task frees all that it took" {
  var board = Board.new(small_kitchen("Ana"))
  task = board.add("[work: 110 min] [tool: oven at 350F] [tool: 2 burners]") else panic("it fits")
  board.release(task)
  expect board.add("[work: 110 min] [tool: oven at 200F] [tool: 2 burners]")?.start == 10
}

test "an oven takes as many dishes as it has racks" {
  var board = Board.new(Kitchen { ..small_kitchen("Ana, Ben, Cy, Di"), racks: 3 })
  starts = List.filled_by(4, _ => board.add("[work: 20 min] [tool: oven at 350F]")?.start)
  expect starts == [100, 100, 100, 80]
}

test "a dish joins the oven that's already at its temperature, and leaves an idle one free" {
  var board = Board.new(small_kitchen("Ana, Ben, Cy", "2 ovens"))
  expect board.add("[work: 20 min] [tool: oven at 425F]")?.oven == 0
  expect board.add("[work: 90 min] [tool: oven at 350F]")?.oven == 1
  expect board.add("[work: 20 min] [tool: oven at 350F]", 60)?.oven == 1
}

test "a task that's released no longer counts as its cook's work" {
  var board = Board.new(small_kitchen("Ana, Ben"))
  task = board.add("[work: 30 min]") else panic("it fits")
  board.release(task)
  expect board.add("[work: 1 min]")?.cook == task.cook
}

test "a stretch of work lies wholly within a shift" {
  var board = Board.new(kitchen_with_shifts("Ana, Ben", "Ana until 1:30, Ben from 1:30"))
  tasks = [31, 30, 60].map(minutes => board.add("[work: {minutes} min]", usual_cook: 1))
  expect tasks.map(task => (task?.start, task?.cook)) == [(59, 0), (90, 1), (none, none)]
}
