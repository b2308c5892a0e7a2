// What a developer declares, and the checks that make it a Form.
import ./conditions { Condition }

// One page of the form. `A` is the app's own type for an answer.
pub data Step<A: Owned + Copy + Equal> {
  id: Text,
  when: Condition<A> = :always,
  // The earlier steps that the answer is based on. It has to be confirmed if their answers change.
  depends_on: List<Text> = [],
}

// Parts that share a condition.
pub data Section<A: Owned + Copy + Equal> { when: Condition<A> = :always, parts: List<Part<A>> }

pub type Part<A: Owned + Copy + Equal> = step(Step<A>) | section(Section<A>)

// A mistake in a form's declaration.
pub type FormError =
  | duplicate_step(Text)
  // Something refers to this step, which doesn't come before it.
  | not_declared_earlier(Text)

pub FormError is Shown {
  fn text(self) -> Text {
    match self {
      :duplicate_step(id) => "the step \"{id}\" is declared twice"
      :not_declared_earlier(id) =>
        "the step \"{id}\" isn't declared before the part that refers to it"
    }
  }
}

// A declaration that has been checked.
pub type Form<A: Owned + Copy + Equal> { internal parts: List<Part<A>> }

// The parts are in the order in which they're asked. Each may only refer to earlier steps, which
// rules out cycles, and means that an answer never changes the route before it.
pub fn Form.new(take parts: List<Part<A>>) -> Form<A> fails FormError {
  var declared = Set<Text>()
  declare(parts, edit declared)
  Form { parts }
}

fn declare<A: Owned + Copy + Equal>(parts: [Part<A>], edit declared: Set<Text>) fails FormError {
  for part in parts {
    match part {
      :step(step) => {
        if declared.has(step.id) { fail :duplicate_step(step.id) }
        check_declared(step.when.reads() + step.depends_on, declared)
        declared.add(step.id)
      }
      :section(section) => {
        check_declared(section.when.reads(), declared)
        declare(section.parts, edit declared)
      }
    }
  }
}

fn check_declared(ids: [Text], declared: Set<Text>) fails FormError {
  for id in ids {
    if not declared.has(id) { fail :not_declared_earlier(id) }
  }
}
