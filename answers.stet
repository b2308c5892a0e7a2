// Names the pages of a form, and holds answers under those names.

// Names one page of a form.
pub data StepKey { step: Text }

pub fn StepKey.new(step: Str) -> StepKey { StepKey { step } }

pub StepKey is Shown {
  fn text(self) -> Text { @step }
}

// Some answers, in the order of the route.
pub data Answers<A: Owned + Copy + Equal> { by_key: Map<StepKey, A> = Map() }

pub fn Answers.get(self, step: Str) -> A? { @by_key.get(StepKey(step)) }
