// The conditions that decide whether a step is on the route.
import ./answers { Answers, Given, answers_among, as_answers }

// A test of earlier steps' answers, which it names by their ids. It only sees answers on the live
// route, so a step whose answer is set aside counts as having none.
//
// Inside a section that repeats over the same list, a repeated step's id means this item's answer.
// Elsewhere it means every item's, and `answered`, `equals` and `matches` hold if any of them fits.
pub type Condition<A: Owned + Copy + Equal> =
  | always
  | answered(Text)
  | equals(Text, A)
  | matches(Text, fn(A) -> Bool)
  // The function is given the answers to just these steps.
  | computed(List<Text>, fn(Answers<A>) -> Bool)
  | all_of(List<Condition<A>>)
  | any_of(List<Condition<A>>)
  | none_of(List<Condition<A>>)

// What a condition means, given the answers that it can see.
internal spec fn Condition.is_met(self, given: [Given<A>]) -> Bool {
  match self {
    :always => true
    :answered(id) => any each in given { each.key.step == id }
    :equals(id, wanted) => any each in given { each.key.step == id and each.answer == wanted }
    :matches(id, passes) => any each in given { each.key.step == id and passes(each.answer) }
    :computed(ids, passes) => passes(as_answers(answers_among(given, ids)))
    :all_of(parts) => every part in parts { part.is_met(given) }
    :any_of(parts) => any part in parts { part.is_met(given) }
    :none_of(parts) => every part in parts { not part.is_met(given) }
  }
}

internal spec fn Condition.mentions(self, id: Text) -> Bool {
  match self {
    :always => false
    :answered(named) | :equals(named, _) | :matches(named, _) => named == id
    :computed(ids, _) => ids.has(id)
    :all_of(parts) | :any_of(parts) | :none_of(parts) => any part in parts { part.mentions(id) }
  }
}

// The ids of the steps that it tests.
internal fn Condition.reads(self) -> List<Text> {
  claim every id: Text { result.has(id) == @mentions(id) }

  match self {
    :always => []
    :answered(id) | :equals(id, _) | :matches(id, _) => [id]
    :computed(ids, _) => ids
    :all_of(parts) | :any_of(parts) | :none_of(parts) => parts.flat_map(part => part.reads())
  }
}

// Whether a condition holds now, and whether the steps that remain can't change that.
internal data Verdict { holds: Bool, is_settled: Bool }

internal const certain = Verdict { holds: true, is_settled: true }

internal fn Verdict.is_ruled_out(self) -> Bool { @is_settled and not @holds }

fn Verdict.negated(self) -> Verdict { Verdict { ..self, holds: not @holds } }

internal fn all_of(verdicts: [Verdict]) -> Verdict {
  Verdict {
    holds: verdicts.all(verdict => verdict.holds),
    is_settled: verdicts.all(verdict => verdict.is_settled)
      or verdicts.any(verdict => verdict.is_ruled_out()),
  }
}

fn none_of(verdicts: [Verdict]) -> Verdict { all_of(verdicts.map(verdict => verdict.negated())) }

// `open` has the ids of the steps whose answers are still to come or may still change.
internal fn Condition.judge(self, given: [Given<A>], open: [Text]) -> Verdict {
  claim result.holds == @is_met(given)

  holds = match self {
    :always => true
    :answered(id) => given.any(each => each.key.step == id)
    :equals(id, wanted) => given.any(each => each.key.step == id and each.answer == wanted)
    :matches(id, passes) => given.any(each => each.key.step == id and passes(each.answer))
    :computed(ids, passes) => passes(Answers<A>.of(given.filter(each => ids.has(each.key.step))))
    :all_of(parts) => return all_of(parts.map(part => part.judge(given, open)))
    :any_of(parts) => return none_of(parts.map(part => part.judge(given, open))).negated()
    :none_of(parts) => return none_of(parts.map(part => part.judge(given, open)))
  }

  Verdict { holds, is_settled: not @reads().any(id => open.has(id)) }
}

// A condition only needs the answers to the steps that it mentions.
internal proof fn ignores_other_steps<A: Owned + Copy + Equal>(
  condition: Condition<A>,
  given: [Given<A>],
  ids: [Text],
) {
  require every id: Text {
    if condition.mentions(id) { ids.has(id) }
  }

  claim condition.is_met(answers_among(given, ids)) == condition.is_met(given)

  match condition {
    :computed(named, _) => narrow_twice(given, ids, named)
    :all_of(parts) | :any_of(parts) | :none_of(parts) => {
      prove every part in parts {
        part.is_met(answers_among(given, ids)) == part.is_met(given)
      } by {
        ignores_other_steps(part, given, ids)
      }
    }
    else => {}
  }
}

proof fn narrow_twice<A: Owned + Copy + Equal>(given: [Given<A>], wide: [Text], narrow: [Text]) {
  require every id in narrow { wide.has(id) }
  claim identical(answers_among(answers_among(given, wide), narrow), answers_among(given, narrow))
}
