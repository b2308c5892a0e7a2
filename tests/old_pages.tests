// Replies that come from a page that was drawn earlier, as in an old tab.
import wizard { Page, Step, StepKey, Wizard }
import ./helpers { fill, plain, start }

// The most that an app can tell a wizard about a reply.
fn submit(edit session: Wizard<Text>, page: Page<Text>, answer: Str) {
  session.answer(page.key, answer)
}

test "an amount that was typed in pounds isn't sent in as euros" {
  var session = start([plain("currency"), :step(Step { id: "pay", depends_on: ["currency"] })])
  fill(edit session, ["GBP"])
  in_pounds = session.route()[1]
  session.answer(StepKey("currency"), "EUR")
  submit(edit session, in_pounds, "900") catch _ {}
  expect not session.can_finish()
}
