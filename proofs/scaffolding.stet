// Has the package's claims proved for Int answers, with any validators, lists and conditions.
// Nothing here is a law, and nothing calls it.
part of proved

// What a function can see of some answers, which includes their order.
pub type Seen = List<MapEntry<StepKey, Int>>

// A claim is proved for the functions that the package stores in a form. These look up all of their
// input in a table, so they can return anything, and the claims can't rely on how an app's
// validators, lists or conditions come out.
pub fn arbitrary_step(
  objections: Map<Int, Map<Seen, Text>>,
  lists: Map<Int, List<Text>>,
  matching: Set<Int>,
  passing: Set<Seen>,
) -> Step<Int> {
  Step {
    id: "step",
    when: :any_of([
      :matches("earlier", is_among(_, matching)),
      :computed(["earlier"], are_among(_, passing)),
    ]),
    validate: objection_in(_, _, objections),
    items: items_in(_, lists),
  }
}

fn is_among(answer: Int, matching: Set<Int>) -> Bool { matching.has(answer) }

fn are_among(given: Answers<Int>, passing: Set<Seen>) -> Bool {
  passing.has(given.by_key.entry_list())
}

fn objection_in(answer: Int, given: Answers<Int>, objections: Map<Int, Map<Seen, Text>>) -> Text? {
  (try objections.get(answer)).get(given.by_key.entry_list())
}

fn items_in(answer: Int, lists: Map<Int, List<Text>>) -> List<Text> { lists.get(answer) else [] }

// A generic function is proved for the types that it's called with. This has each of them proved
// here, where the functions above are among those that a form may hold.
pub fn make_every_call(
  take parts: List<Part<Int>>,
  key: StepKey,
  answer: Int,
  shown: PageRecord<Int>?,
  list: List<Difference<Int>>?,
) -> Int? {
  form = Form.new(parts)
  var session = Wizard.resume(form, Wizard.new(form).draft())
  session.answer(key, answer, shown)
  session.confirm(key, shown)
  session.skip(key, shown)
  session.cancel(list)
  session.erase_taken_back()
  session.go_to(key)
  session.back()
  session.go_to_review()
  _ = (session.reachable(), session.set_aside(), session.progress(), session.can_finish())
  session.finish().get(key.step, key.items)
}
