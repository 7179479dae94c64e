// Writes a generated menu's files, and has the program plan them.
import ./kitchen
import ./menus { Draft, Menu, Room, Shift, Tool }
import ./pages { clock }
import ./recipe
import ./report
import ./schedule { Schedule }

fn Shift.text(self) -> Text {
  from = @from.map(time => " From {twelve_hour_clock(time)}") else ""
  until = @until.map(time => " until {clock(time)}") else ""
  "cook {@cook}{from}{until}"
}

fn Draft.marks_at(self, place: Int) -> Text {
  var marks =
    @uses.filter(use => use.place == place).map(use => " [uses: Part {use.step}.{use.part}]")
  if @turn is some(turn) and turn.place == place {
    marks.insert(marks.size / 2, " [heat: {turn.heat.words}]")
  }

  marks.join("")
}

fn Draft.text(self, index: Int) -> Text {
  var text = "{@opening.words}{@marks_at(0)}"
  for place, time in @times {
    label = if time.is_work { "work" } else { "wait" }
    text.add(" [{label}: {time.words}]{@marks_at(place + 1)}")
  }

  for need in @needs {
    text.add(if need.count == 1 { " [tool: {need.name}]" } else { " [tool: 2 {need.name}]" })
  }

  if @heat is some(heat) { text.add(" [tool: oven at {heat.words}]") }
  for part in 0..@results { text.add(" [makes: part {index}.{part}]") }
  if @keeps is some(keeps) { text.add(" [keeps: {keeps.words}]") }
  text
}

// What a cook should see of the step.
pub fn wording_of(step: Draft, index: Int) -> Text {
  var wording = step.text(index).replace("]", "")
  for label in ["work", "wait", "tool", "makes", "uses", "keeps", "meanwhile", "heat"] {
    wording = wording.replace("[{label}: ", "")
  }

  wording
}

pub fn recipe_text(dish: [Draft], title: Str = "Dish") -> Text {
  var text = "{title}\n"
  for index, step in dish { text.add("\n{step.text(index)}\n") }
  text
}

fn twelve_hour_clock(minute: Int) -> Text {
  hour = minute / 60
  "{(hour + 11) % 12 + 1}:{(minute % 60).zero_pad(2)} {if hour < 12 { "am" } else { "pm" }}"
}

pub fn kitchen_text(room: Room) -> Text {
  cooks = List.filled_by(room.cooks, number => "Cook {number}").join(", ")
  owned = Tool.all.filter(tool => room.count_of(tool) > 0)
  tools = owned.map(tool => ", {room.count_of(tool)} {tool.several}").join("")
  entries = room.shifts.map(shift => shift.text()).join(", ")
  shifts = if entries.is_empty() { "" } else { "\nshifts: {entries}" }
  "opens: {clock(room.opens)}\nvan: {twelve_hour_clock(room.van)}\ncooks: {cooks}\nracks: {room.racks}\n"
    + "preheat: {room.preheat} min\ntools: {room.ovens} ovens{tools}{shifts}"
}

// Has the program read the menu's files and plan them. The titles are "Dish 0" and so on.
pub fn schedule_of(menu: Menu) -> Schedule {
  recipes = List.filled_by(
    menu.dishes.size,
    dish => recipe.parse(recipe_text(menu.dishes[dish], "Dish {dish}")),
  )
  schedule.make(kitchen.parse(kitchen_text(menu.room)), recipes)
}

pub fn page_text(menu: Menu) -> Text { report.text(schedule_of(menu)) }
