// Puts the reason that a dish was left out into words.
import ./board { Board, Obstacle }
import ./equipment { count_of }
import ./minutes { length_text, span_text, time_text }
import ./misfit { Clash, Holdup, Misfit, Overstay }
import ./plan { Task }
import ./recipe { Recipe, Step }

// The dish that didn't fit, and the board and tasks of the dishes that were planned before it.
pub data Scene { board: read Board, recipes: [Recipe], booked: [Task], dish: Size }

const not_every_way =
  "That's with its steps placed by the priority rule, which doesn't try every way."

// If the dish is in its own way, what went wrong is true only of the way that was tried.
pub fn sentences(misfit: Misfit, scene: Scene, is_in_own_way: Bool) -> List<Text> {
  claim result.size > 0

  var found = what_went_wrong(misfit, scene)
  if is_in_own_way { found.push(not_every_way) }
  found
}

fn what_went_wrong(misfit: Misfit, scene: Scene) -> List<Text> {
  kitchen = scene.board.kitchen
  match misfit {
    :lacks_oven(step) => ["Step {step + 1} needs an oven, and the kitchen has none."]
    :lacks_tool(step, name, needed, owned) => [
      "Step {step + 1} needs \"{name}\": it takes {needed}, and the kitchen has {owned}.",
    ]
    :too_long(minutes) => [
      "It takes at least {length_text(minutes)}, and there's only"
        + " {length_text(kitchen.van - kitchen.opens)} from opening until the van.",
    ]
    :cannot_keep(overstay) => [
      "After step {overstay.step + 1} it keeps only {length_text(overstay.keeps)}, but the steps"
        + " between that and {awaited(overstay)} take {length_text(overstay.waits)}."
        + " The recipe has to change.",
    ]
    :used_too_late(overstay) => [
      "After step {overstay.step + 1} it keeps only {length_text(overstay.keeps)}, but"
        + " {awaited(overstay)} can't use it until {length_text(overstay.waits)} later."
        + " The recipe has to change.",
    ]
    :no_room(step, worst) => {
      var found = scene.holdup_sentences(worst)
      opens = time_text(kitchen.opens)
      found.insert(0, "There's no time for step {step + 1} after the kitchen opens at {opens}.")
      found
    }
    :overstay(overstay, worst) => {
      var found = scene.holdup_sentences(worst)
      found.insert(0, "{overstay_clause(overstay)}.")
      found
    }
  }
}

fn overstay_clause(overstay: Overstay) -> Text {
  "After step {overstay.step + 1} it would wait {length_text(overstay.waits)} for"
    + " {awaited(overstay)}, and it keeps only {length_text(overstay.keeps)}"
}

fn awaited(overstay: Overstay) -> Text {
  if overstay.user is some(user) { "step {user + 1}" } else { "the van" }
}

fn Scene.holdup_sentences(self, worst: Holdup?) -> List<Text> {
  var found = List<Text>()
  if worst?.cause.spoiling is some(overstay) {
    found.push("{overstay_clause(overstay)}, so {awaited(overstay)} had to move earlier.")
  }

  if worst?.cause.clash is some(clash) {
    end = clash.start + @recipes[@dish].steps[clash.step].minutes
    reasons = clash.obstacles.map(obstacle => @obstacle_clause(obstacle, clash)).join("; and ")
    found.push(
      "Step {clash.step + 1} can't be done at {span_text(clash.start, end)}, because {reasons}."
    )
  }

  found
}

fn Scene.obstacle_clause(self, obstacle: Obstacle, clash: Clash) -> Text {
  step = @recipes[@dish].steps[clash.step]
  (start, end) = (clash.start, clash.start + step.minutes)
  preheat = @board.kitchen.preheat

  // If the other dishes aren't enough to stop the step, the dish is in its own way too.
  is_own_doing = if obstacle is :kept(kept) {
    @board.first_shortage(kept) is none
  } else {
    not @board.obstacles(step, clash.start).has(obstacle)
  }

  match obstacle {
    :cooks => {
      rivals = @booked.filter(task => step.work.any(span => {
        task.step.work.any(other => {
          task.start + other.start < start + span.end
            and start + span.start < task.start + other.end
        })
      }))

      busy = listed(rivals.map(task => @title(task)), is_own_doing)
      away = @board.kitchen.cooks.filter(cook => {
        not step.work.all(span => cook.is_there(start + span.start, start + span.end))
      })

      var parts = List<Text>()
      if not busy.is_empty() { parts.push("busy with {busy}") }
      if not away.is_empty() { parts.push("away: {away.map(cook => cook.name).join(", ")}") }
      "no cook is free ({parts.join("; ")})"
    }
    :tool(needed) => {
      rivals = @holders(needed.kind, start, end)
      "it can't get the {needed.name} (in use for {listed(rivals, is_own_doing)})"
    }
    :kept(kept) => {
      rivals = listed(@holders(kept.tools.kind, kept.start, kept.end), is_own_doing)
      "it can't keep the {kept.tools.name} from {time_text(kept.start)} until then (in use for {rivals})"
    }
    :oven => {
      wanted = temperatures(step) else panic("only a step that bakes lacks an oven")
      rivals = @booked.filter_map(task => {
        heat = try temperatures(task.step)
        is_near = task.start - preheat < end and start - preheat < task.end()
        if is_near { "{@title(task)} at {heat}" } else { none }
      })

      "no oven has a rack free at {wanted} (in use for {listed(rivals, is_own_doing)})"
    }
  }
}

fn temperatures(step: Step) -> Text? {
  first = try step.oven
  if step.turn is some(turn) { "{first} then {turn.temperature}" } else { "{first}" }
}

// The titles of the dishes that use or keep this kind of tool at some time from `start` to `end`.
fn Scene.holders(self, kind: Str, start: Int, end: Int) -> List<Text> {
  keepers = Set.of(@board.kept.filter_map(kept => {
    if kept.tools.kind == kind and kept.start < end and start < kept.end { kept.dish } else { none }
  }))

  @booked.filter_map(task => {
    is_using = count_of(task.step.tools, kind) > 0 and task.start < end and start < task.end()
    if is_using or keepers.has(task.dish) { @title(task) } else { none }
  })
}

fn Scene.title(self, task: Task) -> Text { @recipes[task.dish].title }

fn listed(rivals: [Text], with_own_steps: Bool) -> Text {
  var names = Set.of(rivals).keys()
  if with_own_steps { names.push("its other steps") }
  names.join(", ")
}
