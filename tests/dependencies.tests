import wizard { Step, StepKey, Wizard }
import ./support/helpers { fill, finished, plain, reachable, start, status }

fn filled_in() -> Wizard<Text> {
  var session = start([
    plain("country"),
    plain("works"),
    :step(Step { id: "pay", when: :equals("works", "yes"), depends_on: ["country"] }),
    :step(Step { id: "savings", depends_on: ["pay"] }),
  ])
  fill(edit session, ["UK", "yes", "900", "50"])
  session
}

test "a changed dependency marks an answer, which is then in the way until it's confirmed" {
  var session = filled_in()
  session.answer(StepKey("country"), "Peru")
  expect status(session, "pay") == :needs_confirmation("900", [StepKey("country")])
  expect reachable(session) == "country works pay"
  expect session.finish() fails :unfinished(StepKey { step: "pay", .. })
  session.confirm(StepKey("pay"))
  expect finished(session) == "country=Peru works=yes pay=900 savings=50"
}

test "a change only spreads through answers that change" {
  var session = filled_in()
  session.answer(StepKey("country"), "Peru")
  expect status(session, "savings") == :answered("50")
  session.answer(StepKey("pay"), "4000")
  expect status(session, "savings") == :needs_confirmation("50", [StepKey("pay")])
}

test "repeating an answer, or undoing a change, marks nothing" {
  var session = filled_in()
  session.answer(StepKey("country"), each("UK", "Peru"))
  session.answer(StepKey("country"), "UK")
  expect session.can_finish()
}

test "an answer comes back marked if its dependency changed while it was set aside" {
  var session = filled_in()
  session.answer(StepKey("works"), "no")
  session.answer(StepKey("country"), "Peru")
  session.answer(StepKey("works"), "yes")
  expect status(session, "pay") == :needs_confirmation("900", [StepKey("country")])
}

test "a dependency changes when it leaves the route, and when it returns" {
  var session = filled_in()
  session.answer(StepKey("works"), "no")
  expect status(session, "savings") == :needs_confirmation("50", [StepKey("pay")])
  session.confirm(StepKey("savings"))
  session.answer(StepKey("works"), "yes")
  expect status(session, "pay") == :answered("900")
  expect status(session, "savings") == :needs_confirmation("50", [StepKey("pay")])
}

test "dependencies are in the order of the route, however they're declared" {
  var session =
    start([plain("a"), plain("b"), :step(Step { id: "c", depends_on: ["b", "a", "b"] })])
  fill(edit session, ["one", "two", "three"])
  expect session.route()[2].dependencies.by_key.values() == ["one", "two"]
}

test "a step with no answer can't be confirmed" {
  var session = start([plain("name")])
  expect session.confirm(StepKey("name")) fails :nothing_to_confirm(_)
}

test "a step can only depend on earlier ones" {
  step = Step<Text> { id: "itself", depends_on: [each("itself", "later", "misspelled")] }
  expect start([:step(step), plain("later")]) fails :not_declared_earlier(_)
}
