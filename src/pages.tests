// Reads a generated menu's printed plan back, as a cook would. It uses none of the program's code.

// Wrapped lines are joined again. An entry with only one time ends when it starts.
pub data Entry { start: Int, end: Int, heading: Text, details: Text = "" }

pub data CookList { heading: Text, entries: List<Entry> }

pub data LeftOut { title: Text, explanation: Text = "" }

pub data Page {
  headline: Text,
  left_out: List<LeftOut> = [],
  dishes: List<Entry> = [],
  cooks: List<CookList> = [],
}

// An entry for some of a step's work, and whose list it's on.
pub data Visit { cook: Int, entry: Entry }

// Where the page puts a step, and who begins it. All of these count from 0.
pub data Placed {
  dish: Int,
  step: Int,
  start: Int,
  cook: Int,
  oven: Int?,
  visits: List<Visit> = [],
}

pub fn Placed.cook_at(self, minute: Int) -> Int {
  @visits.last_where(visit => visit.entry.start <= minute)?.cook else @cook
}

pub fn clock(minute: Int) -> Text { "{(minute / 60).zero_pad(2)}:{(minute % 60).zero_pad(2)}" }

pub fn length(minutes: Int) -> Text {
  match (minutes / 60, minutes % 60) {
    (0, rest) => "{rest} min"
    (hours, 0) => "{hours} h"
    (hours, rest) => "{hours} h {rest} min"
  }
}

pub fn minute_of(time: Str) -> Int {
  minute = number(time[..2]) * 60 + number(time[3..])
  expect clock(minute) == time
  minute
}

pub fn number(digits: Str) -> Int { digits.to_int() else panic("{digits} isn't a number") }

// Reads a length such as "1 h 5 min".
pub fn minutes_of(text: Str) -> Int {
  minutes = text.words()
    .list()
    .chunks(2)
    .list()
    .sum(pair => number(pair[0]) * if pair[1] == "h" { 60 } else { 1 })
  expect length(minutes) == text
  minutes
}

fn add_row(edit prose: Text, row: Str) {
  if not prose.is_empty() { prose.add(" ") }
  prose.add(row.trim())
}

fn read_entries(rows: [Str]) -> List<Entry> {
  var entries = List<Entry>()
  for row in rows {
    if row.starts_with(" ".repeat(17)) {
      add_row(edit entries[entries.size - 1].details, row)
    } else {
      (start, end) = row[..15].trim().cut('-')
      expect end != start
      entries.push(Entry {
        start: minute_of(start),
        end: minute_of(end else start),
        heading: row[15..],
      })
    }
  }

  entries
}

fn read_left_out(rows: [Str]) -> List<LeftOut> {
  var dishes = List<LeftOut>()
  for row in rows {
    if row.starts_with("    ") {
      add_row(edit dishes[dishes.size - 1].explanation, row)
    } else {
      dishes.push(LeftOut { title: row.trim() })
    }
  }

  dishes
}

// A cook's heading is never wrapped, however many shifts it has.
fn without_shifts(row: Str) -> Text {
  (name, some(rest)) = row.cut_text(" (") else return row
  if name.starts_with("FOR ") { "{name}{rest.cut(')').1 else rest}" } else { row }
}

pub fn read_page(text: Str) -> Page {
  expect text.ends_with("\n") and text.lines().all(row => without_shifts(row).char_count() <= 80)

  sections = text.trim_end().split_text("\n\n").list()
  var page = Page { headline: sections[0] }
  for index, section in sections[1..] {
    rows = section.lines()
    match rows[0] {
      "LEFT OUT" if index == 0 => page.left_out = read_left_out(rows[1..])
      "DISHES" if page.dishes.is_empty() => page.dishes = read_entries(rows[1..])
      else => page.cooks.push(CookList { heading: rows[0], entries: read_entries(rows[1..]) })
    }
  }

  page
}

// Each step that a cook is told to begin, by a heading such as "Dish 0, step 1, in oven 1". They're
// in the order of the dishes and their steps.
pub fn Page.placed(self) -> List<Placed> {
  var visits = Map<Text, List<Visit>>()
  for cook, list in @cooks {
    for entry in list.entries {
      words = (entry.heading.cut_text("Dish ").1 else continue).replace(",", "")
        .words()
        .map(word => copy word)
      visits.get_or_insert("{words[0]}.{words[2]}", []).push(Visit { cook, entry })
    }
  }

  var found = List<Placed>()
  for cook, list in @cooks {
    for entry in list.entries {
      parts = (entry.heading.strip_prefix("Dish ") else continue).split_text(", ").list()
      found.push(Placed {
        dish: number(parts[0]),
        step: number(parts[1].trim_prefix("step ")) - 1,
        start: entry.start,
        cook,
        oven: parts.get(2).map(oven => number(oven.trim_prefix("in oven ")) - 1),
        visits: visits["{parts[0]}.{parts[1].trim_prefix("step ")}"].sorted_by(
          visit => visit.entry.start
        ),
      })
    }
  }

  found.sorted_by(placed => (placed.dish, placed.step))
}
