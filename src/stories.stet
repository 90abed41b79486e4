// Tells when and why blocks landed where they did, as it looks from a scene.
part of explain

// Each of these requests must have been granted.
fn Scene.stories(self, ids: [RequestId]) -> Text {
  proved require landings.can_be_told_together(@trace, @heap, ids)

  landed = landings.of(@trace, @heap, ids)
  neighbors =
    landed.filter_map(landing => landing.below) + landed.filter_map(landing => landing.widened_by)
  freeing_steps = @trace.freeing_steps(neighbors)

  var text = ""
  for index, id in ids { text.add(@story(id, landed[index], freeing_steps)) }
  text
}

fn Scene.story(self, id: RequestId, landing: Landing, freeing_steps: Map<RequestId, Step>) -> Text {
  // A story is only ever told from what happened.
  proved require landing.is_true_of(@trace, @heap, id)
  proved require if landing.below is some(below) { @knows_fate(freeing_steps, below) }
  proved require if landing.widened_by is some(freed) { @knows_fate(freeing_steps, freed) }

  var text = "{block_text(@trace, id)} landed at {sizes.text(landing.start)} in "
    + "{step_text(@trace.asked_at(id))}, "

  if landing.below is some(below) {
    text.add("right after {@trace.name_of(below)}, {@fate(below, freeing_steps)}.\n")
  } else {
    text.add("at the very bottom.\n")
  }

  text.add("  The lowest hole that fit was {sizes.text(landing.hole_size)}")
  if landing.widened_by is some(freed) {
    text.add(", last widened by {@trace.name_of(freed)}, {@fate(freed, freeing_steps)}.\n")
  } else {
    text.add(" of memory that had never been used.\n")
  }

  if landing.widest_skipped > 0 {
    text.add("  The holes below it were too small: ")
    text.add("the widest was {sizes.text(landing.widest_skipped)}.\n")
  }

  text
}

fn Scene.fate(self, id: RequestId, freeing_steps: Map<RequestId, Step>) -> Text {
  proved require @knows_fate(freeing_steps, id)

  // A block is said to be there until the step that freed it, and that step is the one named.
  claim if is_freed(@trace.steps()[..@step], id) {
    any step: Step {
      @trace.steps().get(step - 1) == @trace.act(id, true)
        and result == "freed in {step_text(step)}"
    }
  } else {
    result == "still there"
  }

  proof @trace.is_history()
  if freeing_steps.get(id) is some(step) and step <= @step {
    "freed in {step_text(step)}"
  } else {
    "still there"
  }
}

// The map has the step that freed a request, if any has.
spec fn Scene.knows_fate(self, freeing_steps: Map<RequestId, Step>, id: RequestId) -> Bool {
  if freeing_steps.get(id) is some(step) {
    @trace.steps().get(step - 1) == @trace.act(id, true)
  } else {
    not is_freed(@trace.steps(), id)
  }
}
