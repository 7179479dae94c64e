// Recipes: a title, and steps whose prose has marks such as [work: 10 minutes] in it.
import unicode
import ./equipment { Temperature, Tools }
import ./minutes { Length, Minutes }
import ./source { Line, Mistake }
import ./step_rules
import ./timing { Lasting, Part, Span, Timing, Turn }

pub data Recipe { title: Text, steps: List<Step> } where steps.size > 0

pub type Step {
  pub number: Int,
  pub wording: Text,
  pub stage: Int,  // A step follows every step of an earlier stage, and may overlap its own.
  pub makes: List<Text>,
  pub keeps: Minutes?,
  pub readonly tools: List<Tools>,
  pub readonly oven: Temperature?,   // What it's at when the step starts.
  pub readonly written: List<Part>,  // The marks that the next four fields come from.
  pub readonly minutes: Minutes,
  pub readonly work: List<Span>,          // When its cook is busy. The rest of the step is waiting.
  pub readonly uses: Map<Text, Minutes>,  // How long after the step's start each result goes in.
  pub readonly turn: Turn?,
}
  claim @minutes > 0
  claim step_rules.is_timed_as_written(
    @written,
    @oven is not none or @tools.size > 0,
    @minutes,
    @work,
    @uses,
  )
  claim step_rules.turns_at_its_mark(@written, @written.size, @turn)

  // The dial is turned while the dish is in an oven, and its cook is there.
  claim if @turn is some(turn) {
    @oven is not none
      and 0 < turn.minute < @minutes
      and any span in @work { span.start <= turn.minute <= span.end }
  }

// What a step's marks have said so far.
data Reading {
  written: List<Part> = [],
  tools: List<Tools> = [],
  oven: Temperature? = none,
  makes: List<Text> = [],
  keeps: Minutes? = none,
}

type Label = work | wait | tool | makes | uses | keeps | meanwhile | heat
data Mark { label: Label, text: Text }

// "While" isn't here, because "While still hot, glaze it" means the opposite.
const overlap_words: List<Text> = ["meanwhile", "in the meantime", "at the same time"]

pub fn parse(file: Str) -> Recipe {
  lines = source.lines(file)
  first = lines.find_where(line => not line.text.is_empty())
    else fail Mistake { line: none, message: "this recipe is empty" }
  title = lines[first].text.trim_start_chars("#").trim()
  if title.is_empty() or has_marks(title) {
    fail lines[first].mistake("a recipe begins with its title, on a line without marks")
  }

  var steps = List<Step>()
  for paragraph in paragraphs(lines[first + 1..]) { steps.push(parse_step(paragraph, steps)) }
  if steps.is_empty() {
    fail Mistake { line: none, message: "this recipe has no steps" }
  }

  Recipe { title, steps }
}

// Gives a second batch of "Rice" the title "Rice (2)", so that cooks can tell them apart.
pub fn number_repeats(edit recipes: List<Recipe>) {
  var taken = Set<Text>()
  for edit recipe in recipes {
    title = copy recipe.title
    var batch = 1
    while taken.has(recipe.title) {
      batch += 1
      recipe.title = "{title} ({batch})"
    }

    taken.add(recipe.title)
  }
}

fn has_marks(text: Str) -> Bool { text.has('[') or text.has(']') }

// Joins each step's lines into one, which keeps the number and the indent of the first.
fn paragraphs(lines: [Line]) -> List<Line> {
  var found = List<Line>(), is_open = false
  for line in lines {
    if is_open and is_wrapped(line, found[found.size - 1]) {
      found[found.size - 1].text.add(" {line.text}")
    } else if line.text.is_empty() or line.text.starts_with(">") {
      if has_marks(line.text) {
        fail line.mistake("a note isn't planned, so it can't have marks")
      }

      is_open = false
    } else if is_heading(line.text) {
      fail line.mistake("a file has one recipe and one title (if this is a note, begin it with >)")
    } else if after_step_number(line.text) is some(text) {
      found.push(Line { ..line, text })
      is_open = true
    } else if is_open {
      found[found.size - 1].text.add(" {line.text}")
    } else {
      found.push(line)
      is_open = true
    }
  }

  found
}

// Whether the line is plainly the rest of a sentence in `step`. Then it's prose even if it begins
// like a step or a note, as "4) for 40 minutes" does after "(gas mark".
fn is_wrapped(line: Line, step: Line) -> Bool {
  if line.text.is_empty() or step.text.bytes.last() is some('.' | '!' | '?') { return false }
  line.indent >= step.indent + hanging_indent
    or (left_open(step.text) > 0 and left_open(line.text) < 0)
    or after_step_number(line.text) == ""
}

// One space could be a slip.
const hanging_indent = 2

fn left_open(text: Str) -> Int { text.count("(") - text.count(")") }

// "# Soup" is one, and "#10 can" isn't.
fn is_heading(text: Str) -> Bool {
  text.strip_prefix("#") is some(rest) and not has_digit_first(rest)
}

fn has_digit_first(text: Str) -> Bool { text.bytes.first() is some('0'..='9') }

// Reads "2. Chop", "2)Chop" or "2.", but not "1.5 litres".
fn after_step_number(text: Str) -> Str? {
  after_digits = text.trim_start_chars(digits)
  rest = after_digits.trim_start_chars(number_endings)
  is_numbered = rest.size < after_digits.size < text.size
  if is_numbered and not has_digit_first(rest) { rest.trim_start() } else { none }
}

const digits = ascii_set("0123456789")
const number_endings = ascii_set(".)")

fn parse_step(paragraph: Line, earlier: [Step]) -> Step {
  (wording, marks) = split_marks(paragraph)
  opening = wording.lower_ascii()
  may_overlap = overlap_words.any(words => opening.starts_with(words))
    or marks.any(mark => mark.label == :meanwhile)
  stage = match earlier.last() {
    some(previous) => if may_overlap { previous.stage } else { previous.stage + 1 }
    none => 0
  }

  var reading = Reading {}
  for mark in marks { reading.add_mark(mark, earlier, paragraph) }

  if not reading.written.any(part => part.takes_time()) {
    fail paragraph.mistake(
      "this step needs a [work: ...] or a [wait: ...] (if it's only a note, begin it with >)"
    )
  }

  reading.check_heat_mark(paragraph)
  Reading { written, tools, oven, makes, keeps } = take reading
  Timing { minutes, work, uses, turn } = timing.of(
    written,
    holds_tool: oven is not none or not tools.is_empty(),
  ) catch _ {
    fail paragraph.mistake("this step is too long to count")
  }

  Step {
    number: earlier.size + 1,
    wording,
    stage,
    makes,
    keeps,
    tools,
    oven,
    written,
    minutes,
    work,
    uses,
    turn,
  }
}

// Returns the prose as it reads without the brackets and labels, and the marks in their order.
fn split_marks(paragraph: Line) -> (Text, List<Mark>) {
  pieces = paragraph.text.trim().split('[').list()
  var wording: Text = pieces[0], marks = List<Mark>()
  for piece in pieces[1..] {
    (inside, some(after)) = piece.cut(']') else fail paragraph.mistake("a [ has no ]")
    (name, value) = inside.cut(':')
    text = (value else "").trim()
    label = Label.from_name(name.trim().lower_ascii())
    if label is not some(known) or text.is_empty() {
      labels = Label.all.map(each => each.name).join(", ")
      fail paragraph.mistake("[{inside}] isn't a mark: write [label: words], with one of {labels}")
    }

    marks.push(Mark { label: known, text })
    wording.add("{text}{after}")
  }

  if wording.has(']') { fail paragraph.mistake("a ] has no [") }
  (wording, marks)
}

fn Reading.add_mark(edit self, mark: Mark, earlier: [Step], at: Line) {
  // Otherwise the food would be held through this time too, without the plan counting it.
  if @keeps is not none and mark.label is :work | :wait {
    fail at.mistake("a holding time counts from its step's end, so put it after the step's times")
  }

  match mark.label {
    :work => @written.push(:work(parse_duration(mark, at)))
    :wait => @written.push(:wait(parse_duration(mark, at)))
    :tool => @add_tool(mark.text, at)
    :makes => {
      name = unicode.name_key(mark.text)
      if earlier.first_where(step => step.makes.has(name)) is some(maker) {
        fail at.mistake("step {maker.number} already makes \"{mark.text}\", so choose another name")
      }

      @makes.push_unique(name)
    }
    :uses => {
      name = unicode.name_key(mark.text)
      if not earlier.any(step => step.makes.has(name)) {
        fail at.mistake("no earlier step has [makes: {mark.text}]")
      }

      @written.push(:uses(name))
    }
    :keeps => {
      if @keeps is not none { fail at.mistake("a step can state only one holding time") }
      @keeps = parse_length(mark, at).shortest
    }
    :meanwhile => {}
    :heat => {
      temperature = equipment.parse_temperature(mark.text)
        else fail at.mistake("\"{mark.text}\" isn't a temperature such as 350F or 180C")
      @written.push(:heat(temperature))
    }
  }
}

// This waits for the whole step, since its oven may be named after the heat mark.
fn Reading.check_heat_mark(self, at: Line) {
  claim succeeds
    == (step_rules.has_heat_in_place(@written)
      and (@oven is not none or every part in @written { part is not :heat(_) }))

  place = @written.find_where(part => part is :heat(_)) else return
  (before, after) = (@written[..place], @written[place + 1..])
  if @oven is none {
    fail at.mistake("[heat: ...] turns an oven's dial, so its step needs a [tool: oven at 425F]")
  }

  if after.any(part => part is :heat(_)) {
    fail at.mistake("a step can have only one [heat: ...], so split this one")
  }

  if not (before.any(part => part.takes_time()) and after.any(part => part.takes_time())) {
    fail at.mistake(
      "[heat: ...] needs a work or a wait before it in its step, and another after it"
    )
  }
}

fn parse_length(mark: Mark, at: Line) -> Length {
  minutes.parse_length(mark.text) else fail at.mistake(
    "\"{mark.text}\" isn't a length such as 20-25 minutes or 1 hour 30 minutes"
  )
}

fn parse_duration(mark: Mark, at: Line) -> Lasting {
  longest = parse_length(mark, at).longest
  if longest == 0 {
    fail at.mistake("[{mark.label.name}: {mark.text}] has to take some time")
  }

  longest
}

fn Reading.add_tool(edit self, text: Str, at: Line) {
  (name, setting) = text.cut_text(" at ")
  tools = equipment.parse_tools(name) catch size { fail at.mistake(size.message) }
  if tools is not some(needed) or needed.count == 0 {
    fail at.mistake("\"{text}\" isn't a tool such as mixer or 2 burners")
  }

  if not needed.is_oven() {
    // Otherwise it would be planned with nobody to heat it.
    if equipment.ends_in_temperature(text) {
      fail at.mistake(
        "\"{text}\" ends in a temperature, which only an oven can have: write it as in"
          + " [tool: oven at 375F], or else put the temperature outside the mark"
      )
    }

    @tools.push(needed)
    return
  }

  if @oven is not none or needed.count > 1 {
    fail at.mistake(
      "a step can use only one oven at one temperature, so split this one"
        + " (or to turn the dial partway, write [heat: 350F] there)"
    )
  }

  @oven = equipment.parse_temperature(setting else "")
    else fail at.mistake("an oven needs its temperature, as in [tool: oven at 375F] or 190C")
}

// What the step has its oven set to, this long after it starts. It's the first temperature while
// the oven heats up for it, and it leaves the oven at the last.
pub fn Step.heat_at(self, elapsed: Int) -> Temperature? {
  if @turn is some(turn) and turn.minute <= elapsed { turn.temperature } else { @oven }
}

// How long after its start the step stays at its first temperature.
pub fn Step.first_heat_minutes(self) -> Minutes { @turn?.minute else @minutes }
