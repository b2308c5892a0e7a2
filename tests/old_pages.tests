// Replies that come from a page that was drawn earlier, as in an old tab.
import wizard { Step, StepKey }
import ./helpers { fill, plain, start }

test "an amount that was typed in pounds isn't sent in as euros" {
  var session = start([plain("currency"), :step(Step { id: "pay", depends_on: ["currency"] })])
  fill(edit session, ["GBP"])
  in_pounds = session.route()[1]
  session.answer(StepKey("currency"), "EUR")
  expect session.answer(in_pounds.key, "900", in_pounds.dependencies) fails :out_of_date(_, _)
  expect not session.can_finish()
}
