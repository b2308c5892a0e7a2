// This file is only here for the proofs, and the package's users can't import it.
//
// A claim is proved for the functions that the package stores in a form. These can return anything,
// so the claims can't rely on how an app's validators, lists or conditions come out.
import ./answers { Answers }
import ./forms { Step }

pub fn arbitrary_step(
  objections: Map<Int, Text>,
  lists: Map<Int, List<Text>>,
  passing: Set<Int>,
) -> Step<Int> {
  Step {
    id: "step",
    when: :any_of([
      :matches("earlier", is_among(_, passing)),
      :computed(["earlier"], has_any(_, passing)),
    ]),
    validate: objection_in(_, _, objections),
    items: items_in(_, lists),
  }
}

fn is_among(answer: Int, passing: Set<Int>) -> Bool { passing.has(answer) }

fn has_any(given: Answers<Int>, passing: Set<Int>) -> Bool {
  given.by_key.any((_, answer) => passing.has(answer))
}

fn objection_in(answer: Int, _: Answers<Int>, objections: Map<Int, Text>) -> Text? {
  objections.get(answer)
}

fn items_in(answer: Int, lists: Map<Int, List<Text>>) -> List<Text> { lists.get(answer) else [] }
