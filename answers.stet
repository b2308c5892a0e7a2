// Names the pages of a form, and holds answers under those names.

// Names one page of a form.
pub data StepKey { step: Text }

pub fn StepKey.new(step: Str) -> StepKey { StepKey { step } }

pub StepKey is Shown {
  fn text(self) -> Text { @step }
}

// Some answers, in the order of the route.
pub data Answers<A: Owned + Copy + Equal> { by_key: Map<StepKey, A> = Map() }

pub fn Answers.get(self, step: Str) -> A? { @by_key.get(StepKey(step)) }

// The keys whose answers were changed, added or removed.
internal fn Answers.changes_since(self, before: Answers<A>) -> List<StepKey> {
  changed_or_added = @by_key.keys().filter(key => @by_key.get(key) != before.by_key.get(key))
  removed = before.by_key.keys().filter(key => not @by_key.has(key))
  changed_or_added + removed
}
