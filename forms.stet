// What a developer declares, and the checks that make it a Form.

// One page of the form. `A` is the app's own type for an answer.
pub data Step<A: Owned + Copy + Equal> { id: Text }

pub type Part<A: Owned + Copy + Equal> = step(Step<A>)

// A mistake in a form's declaration.
pub type FormError = duplicate_step(Text)

pub FormError is Shown {
  fn text(self) -> Text {
    match self {
      :duplicate_step(id) => "the step \"{id}\" is declared twice"
    }
  }
}

// A declaration that has been checked.
pub type Form<A: Owned + Copy + Equal> { internal parts: List<Part<A>> }

// The parts are in the order in which they're asked.
pub fn Form.new(take parts: List<Part<A>>) -> Form<A> fails FormError {
  var ids = Set<Text>()
  for part in parts {
    match part {
      :step(step) => {
        if ids.has(step.id) { fail :duplicate_step(step.id) }
        ids.add(step.id)
      }
    }
  }

  Form { parts }
}
