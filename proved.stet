// This file is only here for the proofs, and the package's users can't import it.
//
// A claim is proved for the functions that the package stores in a form. These look up all of their
// input in a table, so they can return anything, and the claims can't rely on how an app's
// validators, lists or conditions come out.
import ./answers { Answers, StepKey }
import ./forms { Step }

// What a function can see of some answers, which includes their order.
pub type Seen = List<MapEntry<StepKey, Int>>

pub fn arbitrary_step(
  objections: Map<Int, Map<Seen, Text>>,
  lists: Map<Int, List<Text>>,
  matching: Set<Int>,
  passing: Set<Seen>,
) -> Step<Int> {
  Step {
    id: "step",
    when: :any_of([
      :matches("earlier", is_among(_, matching)),
      :computed(["earlier"], are_among(_, passing)),
    ]),
    validate: objection_in(_, _, objections),
    items: items_in(_, lists),
  }
}

fn is_among(answer: Int, matching: Set<Int>) -> Bool { matching.has(answer) }

fn are_among(given: Answers<Int>, passing: Set<Seen>) -> Bool {
  passing.has(given.by_key.entry_list())
}

fn objection_in(answer: Int, given: Answers<Int>, objections: Map<Int, Map<Seen, Text>>) -> Text? {
  (try objections.get(answer)).get(given.by_key.entry_list())
}

fn items_in(answer: Int, lists: Map<Int, List<Text>>) -> List<Text> { lists.get(answer) else [] }
