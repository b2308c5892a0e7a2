// The conditions that decide whether a step is on the route.
import ./answers { Answers }

// A test of earlier steps' answers, which it names by their ids. It only sees answers on the live
// route, so a step whose answer is set aside counts as having none.
//
// Inside a section that repeats over the same list, a repeated step's id means this item's answer.
// Elsewhere it means every item's, and `answered`, `equals` and `matches` hold if any of them fits.
pub type Condition<A: Owned + Copy + Equal> =
  | always
  | answered(Text)
  | equals(Text, A)
  | matches(Text, fn(A) -> Bool)
  // The function is given the answers to just these steps.
  | computed(List<Text>, fn(Answers<A>) -> Bool)
  | all_of(List<Condition<A>>)
  | any_of(List<Condition<A>>)
  | none_of(List<Condition<A>>)

// The ids of the steps that it tests.
internal fn Condition.reads(self) -> List<Text> {
  match self {
    :always => []
    :answered(id) | :equals(id, _) | :matches(id, _) => [id]
    :computed(ids, _) => ids
    :all_of(parts) | :any_of(parts) | :none_of(parts) => parts.flat_map(part => part.reads())
  }
}

// Whether a condition holds now, and whether the steps that remain can't change that.
internal data Verdict { holds: Bool, is_settled: Bool }

internal const certain = Verdict { holds: true, is_settled: true }

internal fn Verdict.is_ruled_out(self) -> Bool { @is_settled and not @holds }

fn Verdict.negated(self) -> Verdict { Verdict { ..self, holds: not @holds } }

internal fn all_of(verdicts: [Verdict]) -> Verdict {
  Verdict {
    holds: verdicts.all(verdict => verdict.holds),
    is_settled: verdicts.all(verdict => verdict.is_settled)
      or verdicts.any(verdict => verdict.is_ruled_out()),
  }
}

fn none_of(verdicts: [Verdict]) -> Verdict { all_of(verdicts.map(verdict => verdict.negated())) }

// `open` has the ids of the steps whose answers are still to come or may still change.
internal fn Condition.judge(self, given: Answers<A>, open: [Text]) -> Verdict {
  holds = match self {
    :always => true
    :answered(id) => given.by_key.any((key, _) => key.step == id)
    :equals(id, wanted) => given.by_key.any((key, answer) => key.step == id and answer == wanted)
    :matches(id, passes) => given.by_key.any((key, answer) => key.step == id and passes(answer))
    :computed(ids, passes) =>
      passes(Answers { by_key: given.by_key.filter((key, _) => ids.has(key.step)) })
    :all_of(parts) => return all_of(parts.map(part => part.judge(given, open)))
    :any_of(parts) => return none_of(parts.map(part => part.judge(given, open))).negated()
    :none_of(parts) => return none_of(parts.map(part => part.judge(given, open)))
  }

  Verdict { holds, is_settled: not @reads().any(id => open.has(id)) }
}
