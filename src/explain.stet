// Puts the reason that a dish was left out into words.
import ./kitchen { Kitchen }
import ./minutes { length_text, time_text }
import ./misfit { Misfit, Overstay }

pub fn sentences(misfit: Misfit, kitchen: Kitchen) -> List<Text> {
  match misfit {
    :lacks_oven(step) => ["Step {step + 1} needs an oven, and the kitchen has none."]
    :lacks_tool(step, name, needed, owned) => [
      "Step {step + 1} needs \"{name}\": it takes {needed}, and the kitchen has {owned}.",
    ]
    :too_long(minutes) => [
      "It takes at least {length_text(minutes)}, and there's only"
        + " {length_text(kitchen.van - kitchen.opens)} from opening until the van.",
    ]
    :cannot_keep(overstay) => [
      "After step {overstay.step + 1} it keeps only {length_text(overstay.keeps)}, but the steps"
        + " between that and {awaited(overstay)} take {length_text(overstay.waits)}."
        + " The recipe has to change.",
    ]
    :no_room(step) => [
      "There's no time left for step {step + 1} after the kitchen opens at {time_text(kitchen.opens)}.",
    ]
    :overstay(overstay) => [
      "After step {overstay.step + 1} it would wait {length_text(overstay.waits)} for"
        + " {awaited(overstay)}, and it keeps only {length_text(overstay.keeps)}.",
    ]
  }
}

fn awaited(overstay: Overstay) -> Text {
  if overstay.user is some(user) { "step {user + 1}" } else { "the van" }
}
