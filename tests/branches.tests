import wizard { Answers, Condition, Section, Step, StepKey, Wizard }
import ./support/helpers { fill, finished, plain, route, set_aside, start }

fn employment() -> Wizard<Text> {
  start([
    plain("works"),
    :section(Section {
      when: :equals("works", "yes"),
      parts: [plain("employer"), plain("drives")],
    }),
    :step(Step { id: "car", when: :equals("drives", "yes") }),
    :step(Step { id: "benefits", when: :equals("works", "no") }),
  ])
}

test "answers decide which steps follow" {
  var session = employment()
  expect route(session) == "works"
  fill(edit session, ["yes"])
  expect route(session) == "works employer drives"
  expect session.answer(StepKey("benefits"), "none") fails :not_on_route(_)
}

test "a closed branch's answers are set aside, and so are those of the branches that they opened" {
  var session = employment()
  fill(edit session, ["yes", "Acme", "yes", "van"])
  session.answer(StepKey("works"), "no")
  fill(edit session, ["housing"])
  expect finished(session) == "works=no benefits=housing"
  expect set_aside(session) == "employer drives car"
}

test "answers come back when their branch does" {
  var session = employment()
  fill(edit session, ["yes", "Acme", "yes", "van"])
  session.answer(StepKey("works"), "no")
  fill(edit session, ["housing"])
  session.answer(StepKey("works"), "yes")
  expect finished(session) == "works=yes employer=Acme drives=yes car=van"
  expect set_aside(session) == "benefits"
}

fn is_longer(answer: Text, size: Int) -> Bool { answer.size > size }
fn has_count(given: Answers<Text>, count: Int) -> Bool { given.by_key.size == count }

// Tests a condition when a is "one", b is "three" and c has no answer.
fn holds(when: Condition<Text>) -> Bool {
  var session = start([plain("a"), plain("b"), plain("c"), :step(Step { id: "d", when })])
  fill(edit session, ["one", "three"])
  route(session) == "a b c d"
}

test "each kind of condition" {
  expect holds(:answered("a")) and not holds(:answered("c"))
  expect holds(:equals("a", "one")) and not holds(:equals("a", "three"))
  expect holds(:matches("b", is_longer(_, 3))) and not holds(:matches("a", is_longer(_, 3)))
  expect not holds(:matches("c", is_longer(_, -1)))
  expect holds(:computed(["a", "b", "c"], has_count(_, 2)))
  expect holds(:all_of([])) and not holds(:all_of([:answered("a"), :answered("c")]))
  expect holds(:any_of([:answered("c"), :answered("a")])) and not holds(:any_of([]))
  expect holds(:none_of([:answered("c")])) and not holds(:none_of([:answered("c"), :always]))
}

test "the parts of a condition don't see each other's steps" {
  expect holds(:all_of([:answered("a"), :computed(["b"], has_count(_, 1))]))
  expect not holds(:any_of([:equals("b", "one"), :matches("a", is_longer(_, 3))]))
}

test "a condition can only read earlier steps" {
  id = each("itself", "later", "misspelled")
  when: Condition<Text> = :none_of([:answered(id)])
  expect start([:step(Step { id: "itself", when }), plain("later")]) fails :not_declared_earlier(_)
  expect start([
    :section(Section { when, parts: [plain("itself")] }),
    plain("later"),
  ]) fails :not_declared_earlier(_)
}
