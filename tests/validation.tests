import wizard { Answers, Form, Step, StepKey, Wizard }

fn is_within_price(deposit: F64, dependencies: Answers<F64>) -> Text? {
  if dependencies.get("price") is some(price) and deposit > price {
    "it's over the price"
  } else {
    none
  }
}

fn purchase() -> Wizard<F64> {
  var session = Wizard.new(Form<F64>.new([
    :step(Step { id: "price" }),
    :step(Step { id: "deposit", depends_on: ["price"], validate: is_within_price }),
  ]))
  session.answer(StepKey("price"), 100.0)
  session.answer(StepKey("deposit"), 80.0)
  session
}

test "an invalid answer is refused, and the old one is kept" {
  var session = purchase()
  expect session.answer(StepKey("deposit"), 101.0) fails :invalid(_, "it's over the price")
  expect session.finish().get("deposit") == 80.0
}

test "an answer that a change made invalid can't be confirmed" {
  var session = purchase()
  session.answer(StepKey("price"), 50.0)
  expect session.confirm(StepKey("deposit")) fails :invalid(_, "it's over the price")
  expect not session.can_finish()
  session.answer(StepKey("deposit"), 50.0)
  expect session.can_finish()
}

test "a NaN is refused, so it can't leave a step that's impossible to confirm" {
  var session = purchase()
  expect session.answer(StepKey("price"), 0.0 / 0.0) fails :invalid(_, _)
  expect session.can_finish()
}
