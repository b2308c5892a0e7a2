// What a developer declares, and the checks that make it a Form.
import ./answers { Answers }
import ./conditions { Condition }

// One page of the form. `A` is the app's own type for an answer.
pub data Step<A: Owned + Copy + Equal> {
  id: Text,
  when: Condition<A> = :always,
  // The earlier steps that the answer is based on. It has to be confirmed if their answers change.
  depends_on: List<Text> = [],
  is_required: Bool = true,
  // Says what's wrong with an answer, or returns none. It's also given the dependencies' answers.
  validate: (fn(A, Answers<A>) -> Text?)? = none,
}

// Why the step can't take this answer, if it can't.
internal fn Step.objection(self, answer: A, dependencies: Answers<A>) -> Text? {
  if @validate is some(validate) and validate(answer, dependencies) is some(reason) {
    return reason
  }

  // It would always seem to have changed, so what depends on it could never be confirmed.
  if answer != answer { return "it has a value that isn't a number" }

  none
}

// Parts that share a condition.
pub data Section<A: Owned + Copy + Equal> { when: Condition<A> = :always, parts: List<Part<A>> }

pub type Part<A: Owned + Copy + Equal> = step(Step<A>) | section(Section<A>)

// A mistake in a form's declaration.
pub type FormError =
  | duplicate_step(Text)
  // Something refers to this step, which doesn't come before it.
  | not_declared_earlier(Text)

pub FormError is Shown {
  fn text(self) -> Text {
    match self {
      :duplicate_step(id) => "the step \"{id}\" is declared twice"
      :not_declared_earlier(id) =>
        "the step \"{id}\" isn't declared before the part that refers to it"
    }
  }
}

// A declaration that has been checked.
pub type Form<A: Owned + Copy + Equal> {
  internal parts: List<Part<A>>,
  internal steps: Map<Text, Step<A>> = Map(),
}

// The parts are in the order in which they're asked. Each may only refer to earlier steps, which
// rules out cycles, and means that an answer never changes the route before it.
pub fn Form.new(take parts: List<Part<A>>) -> Form<A> fails FormError {
  var form = Form<A> { parts }
  form.declare(parts)
  form
}

fn Form.declare(edit self, parts: [Part<A>]) fails FormError {
  for part in parts {
    match part {
      :step(step) => {
        if @steps.has(step.id) { fail :duplicate_step(step.id) }
        @check_declared(step.when.reads() + step.depends_on)
        @steps[step.id] = step
      }
      :section(section) => {
        @check_declared(section.when.reads())
        @declare(section.parts)
      }
    }
  }
}

fn Form.check_declared(self, ids: [Text]) fails FormError {
  for id in ids {
    if not @steps.has(id) { fail :not_declared_earlier(id) }
  }
}
