// Tools and oven temperatures, as kitchen files and recipes write them.
import unicode

// A number of one kind of tool. `name` is as it was written, and `kind` is for comparing.
pub data Tools { kind: Text, name: Text, count: u32 }

pub fn count_of(all: [Tools], kind: Str) -> Int {
  all.sum(tools => if tools.kind == kind { Int(tools.count) } else { 0 })
}

// Returns a key that's the same for "Burner" and "burners", "dish" and "dishes", "knife" and
// "knives", and "caddy" and "caddies".
pub fn kind_of(name: Str) -> Text {
  key = unicode.name_key(name)
  var stem = key.trim_end_chars("s")
  while stem.strip_suffix("e") is some(start) and before_es.any(ending => start.ends_with(ending)) {
    stem = start.trim_end_chars("s")
  }

  if stem.strip_suffix("v") is some(start) { return "{start}f" }
  if stem.strip_suffix("i") is some(start) { "{start}y" } else { stem }
}

// After these an "e" may belong to the plural. Any other is part of the word, as in "tube".
const before_es: List<Text> = ["s", "x", "z", "ch", "sh", "o", "i", "f", "v"]

// A tool's size stands where it would be read as its count, as in "12 quart pot".
pub data SizeAsCount { message: Text }

const size_units: List<Text> = ["quart", "qt", "gallon", "litre", "liter", "inch", "cm"]

// Reads "mixer" or "4 burners".
pub fn parse_tools(text: Str) -> Tools? {
  (first, after) = text.trim().cut(' ')
  has_count = first.bytes.all(byte => byte.is_digit())
  count = if has_count { try u32.of(try first.to_int()) } else { 1 }
  name = if has_count { try after } else { text.trim() }
  if has_count and size_units.has(name.cut(' ').0.trim_suffix(".").lower_ascii()) {
    fail SizeAsCount {
      message: "\"{first} {name}\" would be {count} of them, so write its size with a hyphen:"
        + " \"{first}-{name}\"",
    }
  }

  Tools { kind: kind_of(name), name, count }
}

// Ovens are planned apart from other tools, because dishes can share them.
pub fn Tools.is_oven(self) -> Bool { @kind == "oven" }

pub table Scale | letter: Str {
  fahrenheit    | "F"
  celsius       | "C"
}

pub data Temperature { degrees: u16, scale: Scale }

// Reads "375F", "190 °C" or "375 degrees Fahrenheit".
pub fn parse_temperature(text: Str) -> Temperature? {
  plain = text.lower_ascii().replace("°", "").replace("degrees", "")
  for scale in Scale.all {
    number = plain.strip_suffix(scale.name) else plain.strip_suffix(scale.letter.lower_ascii())
    if number is some(digits) {
      return Temperature { degrees: try u16.of(try digits.trim().parse_digits(10)), scale }
    }
  }

  none
}

// This takes more than parse_temperature can read, such as "400 degrees" and "(400F)", since a cook
// would still expect the heat.
pub fn ends_in_temperature(text: Str) -> Bool {
  last_digit = text.bytes.find_last_where(byte => byte.is_digit()) else return false
  unit = text[last_digit + 1..].lower_ascii().replace(" ", "").replace(".", "").trim_suffix(")")
  var scale = copy unit
  for sign in degree_signs { scale = scale.replace(sign, "") }
  if scale.is_empty() { return not unit.is_empty() }
  Scale.all.any(known => scale == known.name or scale == known.letter.lower_ascii())
}

const degree_signs: List<Text> = ["degrees", "degree", "deg", "°", "º", "℉", "℃"]

// Both scales convert to this exactly, so it's what temperatures are compared by.
pub fn Temperature.tenths_of_fahrenheit(self) -> Int {
  match @scale {
    :fahrenheit => Int(@degrees) * 10
    :celsius => Int(@degrees) * 18 + 320
  }
}

pub Temperature is Shown {
  fn text(self) -> Text { "{@degrees}°{@scale.letter}" }
}
