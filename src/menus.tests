// What a generated menu's kitchen and dishes are meant to be. What tests expect comes from these
// values, and not from what the program read, so a misread mark shows up too.
//
// drawing.tests makes the values, menu_files.tests writes their files, and plain_menu.tests and
// plain_rule.tests model the rules on them.

// A mark for one of an earlier step's results. It's written after `place` of its own step's times.
pub data Use { step: Int, part: Int, place: Int }

// A work or a wait. `words` is one of the ways to write a length that's planned as `minutes`.
pub data TimeMark { is_work: Bool, minutes: Int, words: Text }

pub data Keeps { minutes: Int, words: Text }

// One mark for a tool.
pub data Need { tool: Tool, count: Int, name: Text }

pub table Tool | one: Str      | several: Str {
  burner       | "burner"      | "burners"
  knife        | "Bread Knife" | "bread knives"
  dish         | "baking dish" | "Baking Dishes"
}

pub table Heat | words: Str               | printed: Str | fahrenheit: Int {
  hot          | "400F"                   | "400°F"      | 400
  metric       | "200C"                   | "200°C"      | 392
  converted    | "392 degrees Fahrenheit" | "392°F"      | 392
  low          | "200 °F"                 | "200°F"      | 200
}

pub table Opening | words: Str              | overlaps: Bool {
  next            | "Next"                  | false
  still_hot       | "While still hot"       | false
  midway          | "Cut, and meanwhile"    | false
  meanwhile       | "Meanwhile"             | true
  meantime        | "In the meantime"       | true
  same_time       | "At the same time"      | true
  marked          | "[meanwhile: As it is]" | true
}

// A heat mark. It's written after `place` of its step's times.
pub data Turn { heat: Heat, place: Int }

// A step is work and waits in any order. Step i's results are "part i.0" and so on.
pub data Draft {
  opening: Opening,
  times: List<TimeMark>,
  needs: List<Need>,
  heat: Heat?,
  results: Int,
  uses: List<Use>,
  keeps: Keeps?,
  turn: Turn? = none,
}

// An entry on the shifts line, as it's written.
pub data Shift { cook: Int, from: Int?, until: Int? }

// `tools` has a count for each Tool.
pub data Room {
  opens: Int,
  van: Int,
  cooks: Int,
  ovens: Int,
  racks: Int,
  tools: List<Int>,
  preheat: Int,
  shifts: List<Shift> = [],
}

pub data Menu { room: Room, dishes: List<List<Draft>> }

pub fn Room.count_of(self, tool: Tool) -> Int { @tools[Int(tool)] }

pub fn Draft.count_of(self, tool: Tool) -> Int {
  @needs.sum(need => if need.tool == tool { need.count } else { 0 })
}
