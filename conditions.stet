// The conditions that decide whether a step is on the route.
import ./answers { Answers }

// A test of earlier steps' answers, which it names by their ids. It only sees answers on the live
// route, so a step whose answer is set aside counts as having none.
//
// Inside a section that repeats over the same list, a repeated step's id means this item's answer.
// Elsewhere it means every item's, and `answered`, `equals` and `matches` hold if any of them fits.
pub type Condition<A: Owned + Copy + Equal> =
  | always
  | answered(Text)
  | equals(Text, A)
  | matches(Text, fn(A) -> Bool)
  // The function is given the answers to just these steps.
  | computed(List<Text>, fn(Answers<A>) -> Bool)
  | all_of(List<Condition<A>>)
  | any_of(List<Condition<A>>)
  | none_of(List<Condition<A>>)

// The ids of the steps that it tests.
internal fn Condition.reads(self) -> List<Text> {
  match self {
    :always => []
    :answered(id) | :equals(id, _) | :matches(id, _) => [id]
    :computed(ids, _) => ids
    :all_of(parts) | :any_of(parts) | :none_of(parts) => parts.flat_map(part => part.reads())
  }
}

internal fn Condition.holds(self, given: Answers<A>) -> Bool {
  match self {
    :always => true
    :answered(id) => given.by_key.any((key, _) => key.step == id)
    :equals(id, wanted) => given.by_key.any((key, answer) => key.step == id and answer == wanted)
    :matches(id, passes) => given.by_key.any((key, answer) => key.step == id and passes(answer))
    :computed(ids, passes) =>
      passes(Answers { by_key: given.by_key.filter((key, _) => ids.has(key.step)) })
    :all_of(parts) => parts.all(part => part.holds(given))
    :any_of(parts) => parts.any(part => part.holds(given))
    :none_of(parts) => not parts.any(part => part.holds(given))
  }
}
