// Writes a kitchen file's times and cooks as people do, and checks that what they mean is read.
import random
import ./drawing { pick }
import ./kitchen
import ./pages { clock }
import ./source { Mistake }

// A way to write a time of day, and every time that a person might mean by it.
data Spelling { text: Text, meanings: List<Int> }

fn spellings(time: Int) -> List<Spelling> {
  (hour, past) = (time / 60, (time % 60).zero_pad(2))
  dial = (hour + 11) % 12 + 1
  var found: List<Spelling> = [
    Spelling { text: clock(time), meanings: [time] },
    Spelling { text: "{dial}:{past} {if hour < 12 { "am" } else { "PM" }}", meanings: [time] },
  ]
  if hour < 10 {
    found.push(Spelling {
      text: "{hour}:{past}",
      meanings: if hour == 0 { [time] } else { [time, time + 720] },
    })
  }

  found
}

table Place | lines: Str {
  opening   | "opens: TIME"
  coming    | "opens: 00:00\nshifts: Ben from TIME"
  leaving   | "opens: 00:00\nshifts: Ben until TIME"
  both      | "opens: 00:00\nshifts: Ana until 11:59 pm, Ben from 12am until TIME"
}

fn time_read(place: Place, text: Str, van: Int) -> Int {
  room = kitchen.parse("van: {clock(van)}\ncooks: Ana, Ben\n{place.lines.replace("TIME", text)}")
  match place {
    :opening => room.opens
    :coming => room.cooks[1].shifts[0].from
    :leaving | :both => room.cooks[1].shifts[0].until
  }
}

// The ways to write a time that a message offers.
fn advised(message: Str) -> List<Text> {
  advice = message.cut_text(" so write ").1 else return []
  advice.split_text(" or ").map(text => text.replace("\"", ""))
}

test "any opening or shift time is read as the one time it can mean by the van, or is refused" {
  place = each(Place.all)
  for time in 1..1439 by 7 {
    for van in [time + 1, time + 719, time + 720, 1439].filter(van => van < 1440) {
      for spelling in spellings(time) {
        meanings = spelling.meanings.filter(meaning => meaning <= van)
        if meanings.size == 1 {
          expect time_read(place, spelling.text, van) == time
          continue
        }

        expect time_read(place, spelling.text, van) fails Mistake { line, message }
          and line == (if place == :opening { 3 } else { 4 })
          and advised(message).map(text => time_read(place, text, 1439)) == meanings
      }
    }
  }
}

// Some have the words of a shift in them, or a number.
const names: List<Text> = [
  "Ana", "Ana from Leeds", "Émile Li", "Jo until", "Cook 10", "Bo from 7", "Pam",
]

// Words that say when a cook is there.
fn draw_hours(edit rng: random.Rng) -> Text {
  ends = List.filled_by(1 + rng.below(2), _ => {
    time = if rng.chance(0.3) {
      "{1 + rng.below(12)}{pick(edit rng, ["am", " PM"])}"
    } else {
      pick(edit rng, spellings(rng.below(1440))).text
    }

    " {pick(edit rng, ["from", "until", "FROM", "Until"])} {time}"
  })

  ends.join("")
}

// Something that people write after a name, and that isn't part of it.
fn draw_aside(edit rng: random.Rng) -> Text {
  if rng.chance(0.6) { return draw_hours(edit rng) }
  pick(edit rng, [
    "  # Cy is sick, sorry",
    "#late",
    ", # Cy, Di",
    " 9:00-10:00",
    " (leaves at 10:30)",
    " shifts: Ana",
  ])
}

fn cooks_read(line: Str, shifts: Str = "") -> List<Text> {
  kitchen.parse("opens: 8:00\nvan: 11:30\ncooks: {line}\n{shifts}").cooks.map(cook => cook.name)
}

test "any names are read as they are, and no comment or hours are read as one" (seed: Int) {
  var rng = random.new(seed), written = copy names
  rng.shuffle(edit written)
  written.truncate(1 + rng.below(4))
  expect cooks_read(written.join(", ")) == written

  written[rng.below(written.size)].add(draw_aside(edit rng))
  expect cooks_read(written.join(", ")) fails Mistake { line: some(3), message }
    and message.ends_with("comments take their own line, and hours go on the \"shifts:\" line")
}

test "no part of a shift is said not to be a cook" (seed: Int) {
  var rng = random.new(seed)
  entry = "{pick(edit rng, names)}{draw_hours(edit rng)}{draw_hours(edit rng)}"
  _ = cooks_read(names.join(", "), "shifts: {entry}") catch mistake {
    expect not mistake.message.contains("isn't one of the cooks")
    return
  }
}
